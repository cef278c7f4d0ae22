#!/usr/bin/env python3
"""Runs a large trial on the demo's rigs, kills the worker part way, and compares its report with
what really happened to each seal."""
import json
import os
import re
import subprocess
import sys
import time
import urllib.request

from helpers import PORT, PROGRAM, URL, design, rig, write_plan

RIGS = os.path.join(os.path.dirname(os.path.abspath(__file__)), "..", "demo", "rigs.py")
TARGET = 3000
# The demo's L seals all fail before the target, and its N seals all outlast it.
VERDICTS = {f"{kind}{n}": verdict for kind, verdict in [("L", "failed"), ("N", "passed")] for n in range(5)}

write_plan(
    "trial",
    [rig(f"r{n}") for n in range(12)],
    [design(name, 6, [f"{name}-{n}" for n in range(12)]) for name in VERDICTS],
    target_strokes=TARGET, check_every_strokes=1000, poll_seconds=0.05, strokes_ahead=500,
)

rigs = subprocess.Popen([sys.executable, RIGS, str(PORT)])
try:
    for _ in range(3):
        worker = subprocess.Popen([PROGRAM, "run", "trial"], stderr=subprocess.DEVNULL)
        time.sleep(0.7)
        worker.kill()
        worker.wait()
    run = subprocess.run([PROGRAM, "run", "trial"], capture_output=True, text=True, timeout=240)
    assert run.returncode == 0, run.stderr
    direct = urllib.request.build_opener(urllib.request.ProxyHandler({}))
    seals = json.load(direct.open(f"{URL}/truth"))
finally:
    rigs.kill()
    rigs.wait()

report = run.stdout.replace(",", "")
assert dict(re.findall(r"^(\w+): (\w+) \(", report, re.M)) == VERDICTS, report
assert "rig fault" not in report, report
assert {"fit", "check"} <= {seal["was_cut_in"] for seal in seals.values()}, seals

failures = re.findall(r"(\S+) +\S+ +failed between (\d+) and (\d+)", report)
assert len(failures) == 5 * 7, report
for label, low, high in failures:
    assert int(low) <= seals[label]["life"] < int(high), (label, low, high, seals[label])

survivors = re.findall(rf"(\S+) +\S+ +survived {TARGET} strokes", report)
assert len(survivors) == 5 * 6, report
for label in survivors:
    assert TARGET <= seals[label]["strokes"] <= seals[label]["life"], (label, seals[label])
