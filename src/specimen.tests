import ./fixtures/statuses { holding }
import ./protocol { Check }

const short_trial = Rules {
  target_strokes: 250,
  check_every_strokes: 100,
  max_leak_ml_per_minute: 5,
}

fn at(session: Str, strokes: u32, leak: u32? = none) -> Status {
  Status { ..holding("north", "A1", strokes, leak), session }
}

// Returns a specimen that has been sent all the strokes that it may have after each status.
fn after(statuses: [Status]) -> Specimen {
  var specimen = Specimen.new("A1")
  specimen.assign("north")
  for status in statuses {
    specimen.observe(status, short_trial)
    _ = specimen.order_strokes(short_trial, 1000)
  }

  specimen
}

test "it pauses at each interval and at the target, and survives by its last check" {
  expect after([at("a", 0)]).wear.ordered == 100
  expect after([at("a", 0), at("a", 100)]).wear.ordered == 100
  expect after([at("a", 0), at("a", 100, 5)]).wear.ordered == 200

  to_target = [at("a", 0), at("a", 100, 0), at("a", 200, 0), at("a", 250)]
  expect after(to_target).state == :on_rig
  expect after(to_target[..] + [at("a", 250, 5)]).state == :survived
  expect after(to_target[..] + [at("a", 250, 6)]).surely_missed_target(short_trial)
}

test "a leak is placed between the check that passed and the one that didn't" {
  specimen = after([at("a", 0), at("a", 100, 0), at("a", 200, 6)])
  expect specimen.state == :leaked and specimen.sound_at == 100 and specimen.wear.at_most() == 200
}

test "an earlier check doesn't stand in for the one that's due" {
  stale = Status { ..at("a", 200), check: Check { strokes: 100, leak_ml_per_minute: 0 } }
  expect after([at("a", 0), at("a", 100, 0), stale]).sound_at == 100
}

test "a check doesn't count while the rig is pumping" {
  pumping = Status { ..at("a", 100, each(0, 900)), is_pumping: true }
  specimen = after([at("a", 0), pumping])
  expect specimen.state == :on_rig and specimen.sound_at == 0
}

test "a leak on a rig with a fault isn't a failed seal" {
  faulty = Status { ..at("a", 100, 900), fault: "burst hose" }
  specimen = after([at("a", 0), at("a", 60), faulty])
  expect specimen.state == :rig_fault and specimen.wear.confirmed == 60
}

test "a counter that miscounts is a rig fault" {
  specimen = after([at("a", 0), at("a", 60), at("a", each(0, 101), 900)])
  expect specimen.state == :rig_fault and specimen.wear.confirmed == 60
}

test "a fault before it's fitted sends it back to wait" {
  expect after([Status { ..at("a", 0), specimen: none, fault: "dry" }]).state == :waiting
}

test "another specimen's strokes and leaks aren't counted" {
  specimen = after([at("a", 0), Status { ..at("a", 100, 900), specimen: "B1" }])
  expect specimen.state == :on_rig and specimen.wear.confirmed == 0
}

test "after a reset, an extra check tells a leak before the target from one that may be past it" {
  // The reset leaves 10 strokes in doubt, so the extra check is at 240 confirmed strokes.
  story = [at("a", 0), at("a", 90), at("b", 0), at("b", 10, 0), at("b", 110, 0)]
  expect after(story[..] + [at("b", 150, 9)]).surely_missed_target(short_trial)

  late = after(story[..] + [at("b", 150, 0), at("b", 160, 9)])
  expect late.state == :leaked and late.sound_at == 240 and late.wear.at_most() == 260
  expect not late.surely_missed_target(short_trial)
}
