// Calls a rig's controller. A failed call is left to the next poll, which sends what's then needed.
import error
import json
import settings
import web
import ./plan { RigPlan }
import ./protocol { Order, Status }

pub const call_timeout = 5s

pub type Rig { pub readonly name: Text, api: web.Client }

pub data BadUrl { rig: Text }

pub fn Rig.new(wanted: RigPlan) -> Rig {
  claim if succeeds { result.name == wanted.name }

  url = settings.parse_url(wanted.url) else fail BadUrl { rig: wanted.name }
  site = web.site(url) catch _ { fail BadUrl { rig: wanted.name } }
  Rig { name: wanted.name, api: web.Client { site, timeout: call_timeout } }
}

pub fn Rig.status(self) -> Status {
  claim if succeeds { result.rig == @name }

  status = @api.get_json<Status>("/status")

  // Addresses can be swapped, as when a router restarts after a power cut.
  if status.rig != @name {
    fail error.other("its address was answered by rig {status.rig}")
  }

  status
}

// The rig refuses an order from an earlier session, whose counts would mean something else now.
pub fn Rig.send(self, session: Str, order: Order) {
  body = json.object().put("session", session)
  match order {
    :fit(label) => @post("/fit", :json(body.put("specimen", label).finish()))
    :pump(stop_at) => @post("/pump", :json(body.put("stop_at", stop_at).finish()))
    :check => @post("/check", :json(body.finish()))
    :stop => @stop()
  }
}

pub fn Rig.stop(self) { @post("/stop", :empty) }

// Every order is safe to repeat, so the client may send it again if the rig had hung up after its
// last answer. Otherwise a rig that always does so would never get one.
fn Rig.post(self, path: Url, body: web.Body) { _ = @api.post(path, body, effect: :repeatable) }
