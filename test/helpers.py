"""What the scripts share: their plans, and rigs that carry out each order at once."""
import json
import os
import threading
from http.server import BaseHTTPRequestHandler, ThreadingHTTPServer
from pathlib import Path

PROGRAM, PORT = os.environ["PROGRAM"], int(os.environ["PORT"])
URL = f"http://127.0.0.1:{PORT}"
LONG_PAST, FAR_OFF = "2020-01-01T00:00:00Z", "2999-01-01T00:00:00Z"


def design(name, survivors_needed, specimens, **lists):
    return {"name": name, "survivors_needed": survivors_needed, "specimens": specimens, **lists}


def rig(name):
    return {"name": name, "url": f"{URL}/{name}"}


def write_plan(folder, rigs, designs, **fields):
    """Makes the trial's folder. `fields` add to the usual ones, or take their place."""
    os.mkdir(folder)
    Path(folder, "plan.json").write_text(json.dumps({
        "target_strokes": 300, "check_every_strokes": 100, "max_leak_ml_per_minute": 5,
        "deadline": FAR_OFF, "rigs": rigs, "designs": designs, **fields,
    }))


class InstantRig:
    """While `may_check()` is false, it ignores checks, and so holds up its trial."""

    def __init__(self, name, leak=0, may_check=lambda: True):
        self.leak, self.may_check, self.orders = leak, may_check, []
        self.status = {
            "rig": name, "session": "empty", "strokes": 0, "is_pumping": False, "fault_count": 0,
        }

    def obey(self, verb, order):
        self.orders.append(verb)
        if verb == "fit":
            self.status.update(session="fitted", specimen=order["specimen"])
        elif verb == "pump":
            self.status.update(strokes=order["stop_at"])
        elif verb == "check" and self.may_check():
            check = {"strokes": self.status["strokes"], "leak_ml_per_minute": self.leak}
            self.status.update(check=check)


class RigHandler(BaseHTTPRequestHandler):
    def do_POST(self):
        order = json.loads(self.rfile.read(int(self.headers.get("content-length", 0))) or "{}")
        path, _, verb = self.path.rpartition("/")
        self.server.rigs[path].obey(verb, order)
        self.do_GET()

    def do_GET(self):
        path, _, _ = self.path.rpartition("/")
        reply = json.dumps(self.server.rigs[path].status).encode()
        self.send_response(200)
        self.send_header("content-length", str(len(reply)))
        self.end_headers()
        self.wfile.write(reply)

    def log_message(self, *_):
        pass


def serve(rigs, server_type=ThreadingHTTPServer, handler=RigHandler):
    """Serves each rig under its path, such as "/north", until the script ends."""
    server = server_type(("127.0.0.1", PORT), handler)
    server.rigs = rigs
    threading.Thread(target=server.serve_forever, daemon=True).start()
