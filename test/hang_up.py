#!/usr/bin/env python3
"""Runs a trial on a rig that hangs up after each answer without saying that it will, as small
controllers do."""
import subprocess
import time
from http.server import HTTPServer

from helpers import PROGRAM, URL, InstantRig, RigHandler, design, serve, write_plan


class HangingUp(RigHandler):
    protocol_version = "HTTP/1.1"

    def do_GET(self):
        super().do_GET()
        time.sleep(0.1)  # The connection still looks open when the worker has its order ready.
        self.close_connection = True


# Like a small controller too, it has no path, and takes one connection at a time.
north = InstantRig("north")
serve({"": north}, HTTPServer, HangingUp)
write_plan(
    "trial", [{"name": "north", "url": URL}], [design("Nitrile", 1, ["N1"])],
    target_strokes=100, poll_seconds=0.2,
)

run = subprocess.run([PROGRAM, "run", "trial"], capture_output=True, text=True, timeout=30)
assert run.returncode == 0 and "Nitrile: passed" in run.stdout, run
assert north.orders == ["fit", "pump", "check", "stop", "stop"], north.orders
assert "rig north:" not in run.stderr, run.stderr
