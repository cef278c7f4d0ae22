// Calls a rig's controller. No call is retried here, since the next poll sends what's then needed.
import error
import json
import settings
import web
import ./plan { RigPlan }
import ./protocol { Order, Status }

pub const call_timeout = 5s

pub type Rig { pub readonly name: Text, api: web.Client }

pub data BadUrl { rig: Text }

pub fn Rig.new(wanted: RigPlan) -> Rig {
  claim if succeeds { result.name == wanted.name }

  url = settings.parse_url(wanted.url) else fail BadUrl { rig: wanted.name }
  site = web.site(url) catch _ { fail BadUrl { rig: wanted.name } }
  Rig { name: wanted.name, api: web.Client { site, timeout: call_timeout } }
}

pub fn Rig.status(self) -> Status {
  claim if succeeds { result.rig == @name }

  status = @api.get_json<Status>("/status")

  // Addresses can be swapped, as when a router restarts after a power cut.
  if status.rig != @name {
    fail error.other("its address was answered by rig {status.rig}")
  }

  status
}

// The rig refuses an order from an earlier session, whose counts would mean something else now.
pub fn Rig.send(self, session: Str, order: Order) {
  body = json.object().put("session", session)
  match order {
    :fit(label) => _ = @api.post("/fit", :json(body.put("specimen", label).finish()))
    :pump(stop_at) => _ = @api.post("/pump", :json(body.put("stop_at", stop_at).finish()))
    :check => _ = @api.post("/check", :json(body.finish()))
    :stop => @stop()
  }
}

pub fn Rig.stop(self) { _ = @api.post("/stop", :empty) }
