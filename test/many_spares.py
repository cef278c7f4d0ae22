#!/usr/bin/env python3
"""Spoils and replaces 100,000 specimens at one start, in a trial whose deadline has passed."""
import re
import subprocess

from helpers import LONG_PAST, PROGRAM, design, rig, write_plan

specimens = [f"L{n}" for n in range(100_000)]
spares = [f"S{n}" for n in range(100_001)]

leather = design("Leather", len(specimens), specimens, spares=spares, spoiled=specimens[::-1])
write_plan("trial", [rig("north")], [leather], deadline=LONG_PAST)

run = subprocess.run([PROGRAM, "run", "trial"], capture_output=True, text=True, timeout=60)
assert run.returncode == 3, run.stderr[-1000:]
assert re.findall(r"(\S+) replaces (\S+)", run.stderr) == list(zip(spares, specimens))
assert run.stdout.count("unused spare") == 1

report = subprocess.run([PROGRAM, "report", "trial"], capture_output=True, text=True, timeout=60)
assert report.returncode == 0 and report.stdout == run.stdout, report.stderr
