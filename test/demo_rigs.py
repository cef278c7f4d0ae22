#!/usr/bin/env python3
"""Tests that the demo's rigs withdraw a fitting as RIGS.md says."""
import os
import sys
import time

sys.dont_write_bytecode = True
sys.path.insert(0, os.path.join(os.path.dirname(os.path.abspath(__file__)), "..", "demo"))
import rigs

for label in ["L1", "N1"]:
    rigs.seals[label] = {**rigs.new_seal(label), "power_cut_in": None}


def status_after(rig, *orders):
    """Sends the orders with no time in between, and then gives the rig time to finish."""
    for verb, label in orders:
        assert rig.obey(verb, {"session": rig.session, "specimen": label}) == 200
    time.sleep(2 * rigs.JOB_SECONDS)
    rig.finish_job_if_due()
    return rig.status()


rig = rigs.Rig("north")
empty = rig.status()
assert status_after(rig, ("fit", "L1"), ("stop", None)) == empty
assert status_after(rig, ("fit", "L1"), ("fit", "N1"))["specimen"] == "N1"

# A fitting that was withdrawn can be asked for again, and a stop withdraws nothing else.
assert status_after(rig, ("fit", "L1"))["specimen"] == "L1"
assert status_after(rig, ("check", None), ("stop", None))["check"] is not None

# A withdrawn fitting leaves the rig empty in the same session, where an earlier order may reach it.
emptied = status_after(rig, ("fit", "N1"), ("stop", None))
for verb in ["pump", "check"]:
    assert rig.obey(verb, {"session": rig.session, "stop_at": 100}) == 409
assert emptied["specimen"] is None and status_after(rig) == emptied
