#!/usr/bin/env python3
"""Runs a trial on a rig that hangs up after each answer without saying that it will, as small
controllers do."""
import json
import os
import subprocess
import threading
import time
from http.server import BaseHTTPRequestHandler, HTTPServer

PROGRAM, PORT = os.environ["PROGRAM"], int(os.environ["PORT"])
status = {"rig": "north", "session": "empty", "strokes": 0, "is_pumping": False, "fault_count": 0}
orders = []


class Handler(BaseHTTPRequestHandler):
    protocol_version = "HTTP/1.1"

    def do_POST(self):
        order = json.loads(self.rfile.read(int(self.headers.get("content-length", 0))) or "{}")
        orders.append(self.path)
        if self.path == "/fit":
            status.update(session="fitted", specimen=order["specimen"])
        elif self.path == "/pump":
            status.update(strokes=order["stop_at"])
        elif self.path == "/check":
            status.update(check={"strokes": status["strokes"], "leak_ml_per_minute": 0})
        self.do_GET()

    def do_GET(self):
        reply = json.dumps(status).encode()
        self.send_response(200)
        self.send_header("content-length", str(len(reply)))
        self.end_headers()
        self.wfile.write(reply)
        time.sleep(0.1)  # The connection still looks open when the worker has its order ready.
        self.close_connection = True

    def log_message(self, *_):
        pass


os.mkdir("trial")
with open("trial/plan.json", "w") as file:
    json.dump({
        "target_strokes": 100, "check_every_strokes": 100, "max_leak_ml_per_minute": 5,
        "deadline": "2999-01-01T00:00:00Z", "poll_seconds": 0.2,
        "rigs": [{"name": "north", "url": f"http://127.0.0.1:{PORT}"}],
        "designs": [{"name": "Nitrile", "survivors_needed": 1, "specimens": ["N1"]}],
    }, file)

threading.Thread(target=HTTPServer(("127.0.0.1", PORT), Handler).serve_forever, daemon=True).start()
run = subprocess.run([PROGRAM, "run", "trial"], capture_output=True, text=True, timeout=30)
assert run.returncode == 0 and "Nitrile: passed" in run.stdout, run
assert orders == ["/fit", "/pump", "/check", "/stop", "/stop"], orders
assert "rig north:" not in run.stderr, run.stderr
