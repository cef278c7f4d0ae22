"""Pretend rigs, to try the worker without hardware: python3 rigs.py [PORT]

Any name is a rig, at http://127.0.0.1:PORT/NAME. The rigs are fast, but a fitting or a check
takes a few polls. For each seal, a rig may lose power once as it pumps, and once in one of those
jobs. A seal's life depends on the first letter of its label.
This exits after five minutes.
"""
import json
import random
import sys
import threading
import time
import uuid
from http.server import BaseHTTPRequestHandler, ThreadingHTTPServer

STROKES_PER_SECOND = 2000
JOB_SECONDS = 0.15
LIVES = {"L": (1200, 2400), "N": (3500, 9000), "P": (800, 7000)}

lock = threading.Lock()
rigs = {}
seals = {}  # each seal's real life and strokes, which GET /truth shows


def new_seal(label):
    chance = random.Random(label)
    life = chance.randint(*LIVES.get(label[0], LIVES["P"]))
    return {
        "life": life, "strokes": 0, "power_cut_at": chance.randint(1, 6000),
        "power_cut_in": chance.choice(["fit", "check", None]), "was_cut_in": None,
    }


class Rig:
    def __init__(self, name):
        self.name, self.specimen, self.clock = name, None, time.monotonic()
        self.new_session()

    def new_session(self):
        self.session, self.strokes, self.stop_at, self.check = uuid.uuid4().hex, 0, 0, None
        self.job, self.job_ends = None, None

    def begin(self, verb, label):
        # A repeated order doesn't restart the job, and a different one takes its place.
        if self.job != (verb, label):
            self.job, self.job_ends = (verb, label), time.monotonic() + JOB_SECONDS

    def finish_job_if_due(self):
        if not self.job or time.monotonic() < self.job_ends:
            return
        (verb, label), self.job = self.job, None
        seal = seals[label]
        if seal["power_cut_in"] == verb:
            seal["power_cut_in"], seal["was_cut_in"] = None, verb
            self.new_session()
        elif verb == "fit":
            self.specimen = label
            self.new_session()
        else:
            leak = 40 if seal["strokes"] > seal["life"] else 1
            self.check = {"strokes": self.strokes, "leak_ml_per_minute": leak}

    def pump_until_now(self):
        now = time.monotonic()
        made = min(int((now - self.clock) * STROKES_PER_SECOND), self.stop_at - self.strokes)
        self.clock = now
        if made > 0:
            self.strokes += made
            seals[self.specimen]["strokes"] += made

    def status(self):
        seal = seals.get(self.specimen)
        if seal and seal["power_cut_at"] and seal["strokes"] >= seal["power_cut_at"]:
            seal["power_cut_at"] = None
            self.new_session()
        return {
            "rig": self.name, "session": self.session, "specimen": self.specimen,
            "strokes": self.strokes, "is_pumping": self.strokes < self.stop_at, "check": self.check,
            "fault": None, "fault_count": 0,
        }

    def obey(self, verb, order):
        if verb == "stop":
            self.stop_at = 0
            if self.job and self.job[0] == "fit":
                self.job = None
        elif order["session"] != self.session:
            return 409
        elif verb == "fit" and order["specimen"] != self.specimen:
            self.specimen, self.stop_at = None, 0
            seals.setdefault(order["specimen"], new_seal(order["specimen"]))
            self.begin("fit", order["specimen"])
        elif self.specimen is None:
            return 409
        elif verb == "pump":
            self.stop_at = order["stop_at"]
        elif verb == "check" and self.strokes >= self.stop_at:
            self.begin("check", self.specimen)
        return 200


class Handler(BaseHTTPRequestHandler):
    def respond(self):
        body = self.rfile.read(int(self.headers.get("content-length", 0)))
        with lock:
            if self.path == "/truth":
                code, answer = 200, seals
            else:
                _, name, verb = self.path.split("/")
                rig = rigs.setdefault(name, Rig(name))
                rig.pump_until_now()
                rig.finish_job_if_due()
                if verb == "status":
                    code, answer = 200, rig.status()
                else:
                    code, answer = rig.obey(verb, json.loads(body or "{}")), {}
            reply = json.dumps(answer).encode()
        self.send_response(code)
        self.send_header("content-length", str(len(reply)))
        self.end_headers()
        self.wfile.write(reply)

    do_GET = do_POST = respond

    def log_message(self, *_):
        pass


class Server(ThreadingHTTPServer):
    request_queue_size = 128


if __name__ == "__main__":
    server = Server(("127.0.0.1", int(sys.argv[1]) if sys.argv[1:] else 8470), Handler)
    threading.Thread(target=server.serve_forever, daemon=True).start()
    time.sleep(300)
