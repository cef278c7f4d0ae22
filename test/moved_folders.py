#!/usr/bin/env python3
"""Moves, copies and unlocks a running trial's folders on a real disk, whose locks and links a fake
can only imitate."""
import os
import subprocess
import threading
import time
from pathlib import Path

from helpers import PROGRAM, InstantRig, design, rig, serve, write_plan

rigs = {}
may_check = threading.Event()  # Until this is set, a trial stays at its first check.


def shell(line):
    subprocess.run(line, shell=True, check=True)


def new_trial(folder, name, leak=0):
    rigs[f"/{name}"] = InstantRig(name, leak, may_check.is_set)
    write_plan(folder, [rig(name)], [design("Leather", 1, ["L1"])], poll_seconds=0.02)


def start(command, folder):
    pipe = subprocess.PIPE
    started.append(subprocess.Popen([PROGRAM, command, folder], stdout=pipe, stderr=pipe, text=True))
    return started[-1]


def start_until_first_check(folder):
    may_check.clear()
    worker = start("run", folder)
    while "100 confirmed" not in start("report", folder).communicate(timeout=30)[0]:
        assert worker.poll() is None, worker.communicate()
        time.sleep(0.02)
    return worker


def expect_verdict(process, verdict):
    may_check.set()
    output, log = process.communicate(timeout=30)
    assert process.returncode == 0 and f"Leather: {verdict}" in output, (output, log)


def expect_refusal(process, message):
    output, log = process.communicate(timeout=30)
    assert process.returncode == 1 and output == "" and message in log, (output, log)


def leave_another_trial_alone(path, move, b_is_then):
    new_trial("a", "north")
    new_trial("b", "south", leak=50)
    os.symlink("a", "current")
    expect_verdict(start("run", "b"), "failed")
    results_of_b = Path("b/saved/trial.json").read_text()

    worker = start_until_first_check(path)
    shell(move)
    may_check.set()
    expect_refusal(worker, "moved or replaced")
    assert Path(b_is_then, "saved/trial.json").read_text() == results_of_b
    shell("rm -rf a b old current")


def refuse_a_second_worker_with_the_lock_deleted():
    new_trial("unlocked", "north")
    first = start_until_first_check("unlocked")
    os.remove("unlocked/saved/lock")
    expect_refusal(start("run", "unlocked"), "another worker")
    expect_verdict(first, "passed")


def leave_a_copy_to_the_second_worker():
    new_trial("t", "north")
    first = start_until_first_check("t")
    shell("cp -a t/saved t/copy; rm -r t/saved; mv t/copy t/saved")
    second = start("run", "t")
    expect_refusal(first, "moved or replaced")
    expect_verdict(second, "passed")


def give_no_report_while_the_drive_is_away():
    new_trial("linked", "north")
    shell("mkdir -p usb/saved; ln -s ../usb/saved linked/saved")
    expect_verdict(start("run", "linked"), "passed")
    os.rename("usb", "away")
    for command in ["report", "run"]:
        expect_refusal(start(command, "linked"), "linked/saved")
    os.rename("away", "usb")
    expect_verdict(start("report", "linked"), "passed")


started = []
serve(rigs)
try:
    leave_another_trial_alone("current", "ln -sfn b current", b_is_then="b")
    leave_another_trial_alone("a", "mv a old; mv b a", b_is_then="a")
    refuse_a_second_worker_with_the_lock_deleted()
    leave_a_copy_to_the_second_worker()
    give_no_report_while_the_drive_is_away()
finally:
    for process in started:
        process.kill()
        process.wait()
