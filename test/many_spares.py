#!/usr/bin/env python3
"""Spoils and replaces 100,000 specimens at one start, in a trial whose deadline has passed."""
import json
import os
import re
import subprocess

PROGRAM, PORT = os.environ["PROGRAM"], os.environ["PORT"]
specimens = [f"L{n}" for n in range(100_000)]
spares = [f"S{n}" for n in range(100_001)]

os.mkdir("trial")
with open("trial/plan.json", "w") as file:
    json.dump({
        "target_strokes": 300, "check_every_strokes": 100, "max_leak_ml_per_minute": 5,
        "deadline": "2020-01-01T00:00:00Z",
        "rigs": [{"name": "north", "url": f"http://127.0.0.1:{PORT}"}],
        "designs": [{
            "name": "Leather", "survivors_needed": len(specimens), "specimens": specimens,
            "spares": spares, "spoiled": specimens[::-1],
        }],
    }, file)

run = subprocess.run([PROGRAM, "run", "trial"], capture_output=True, text=True, timeout=60)
assert run.returncode == 3, run.stderr[-1000:]
assert re.findall(r"(\S+) replaces (\S+)", run.stderr) == list(zip(spares, specimens))
assert run.stdout.count("unused spare") == 1

report = subprocess.run([PROGRAM, "report", "trial"], capture_output=True, text=True, timeout=60)
assert report.returncode == 0 and report.stdout == run.stdout, report.stderr
