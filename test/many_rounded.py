#!/usr/bin/env python3
"""Rounds the report of 100,000 specimens, and compares each count with the saved one."""
import json
import os
import random
import re
import subprocess
from pathlib import Path

from helpers import LONG_PAST, PROGRAM, design, rig, write_plan

LARGEST = 4_294_967_295
RULES = {"target_strokes": LARGEST, "check_every_strokes": LARGEST, "max_leak_ml_per_minute": 5}
rng = random.Random(1)


def new_seal(n):
    confirmed = rng.randrange(2, LARGEST)
    sound_at = rng.randrange(1, confirmed)
    return {
        "label": f"L{n}", "state": "leaked" if n % 2 else "rig_fault", "rig": "north",
        "sound_at": sound_at, "sound_at_most": sound_at,
        "wear": {
            "confirmed": confirmed, "unconfirmed": rng.randrange(LARGEST),
            "session": "s", "seen": 0, "ordered": 0,
        },
    }


def counts(seal, step):
    wear = seal["wear"]
    if seal["state"] == "leaked":
        at_most = wear["confirmed"] + wear["unconfirmed"]
        return [seal["sound_at"] // step * step, -(-at_most // step) * step]
    return [(2 * n + step) // (2 * step) * step for n in (wear["confirmed"], seal["sound_at"])]


seals = [new_seal(n) for n in range(100_000)]
saved = json.dumps({"rules": RULES, "designs": [design("Leather", 1, seals)], "miscounted": {}})

leather = design("Leather", 1, [seal["label"] for seal in seals])
write_plan("trial", [rig("north")], [leather], deadline=LONG_PAST, **RULES)
os.mkdir("trial/saved")
Path("trial/saved/trial.json").write_text(saved)

for step in [1, 10, 999, LARGEST]:
    command = [PROGRAM, "report", "trial", "--round", str(step)]
    report = subprocess.run(command, capture_output=True, text=True, timeout=60)
    assert report.returncode == 0, report.stderr
    rows = report.stdout.replace(",", "").splitlines()[3:]
    assert len(rows) == len(seals)
    for seal, row in zip(seals, rows):
        assert [int(n) for n in re.findall(r" (\d+)", row)] == counts(seal, step), (step, seal, row)

assert os.listdir("trial/saved") == ["trial.json"]
assert Path("trial/saved/trial.json").read_text() == saved
