import ./fixtures/statuses { holding }
import ./protocol { Status }

const one_check = Rules { target_strokes: 10, check_every_strokes: 10, max_leak_ml_per_minute: 0 }

type Fate = waits | runs | survives | leaks | leaks_perhaps_late | loses_its_rig

fn specimen_that(fate: Fate) -> Specimen {
  var seal = Specimen.new("A1")
  if fate is :waits { return seal }

  seal.assign("north")
  var status = holding("north", "A1", 0)

  if fate is :leaks_perhaps_late {
    seal.observe(Status { ..status, session: "earlier" }, one_check)
    _ = seal.order_strokes(one_check, 10)
    status = holding("north", "A1", 0, leak: 0)  // It passes its extra check.
  }

  seal.observe(status, one_check)
  _ = seal.order_strokes(one_check, 10)
  if fate is :runs { return seal }

  status = holding("north", "A1", 10, leak: if fate is :survives { 0 } else { 1 })
  if fate is :loses_its_rig { status.fault = "jammed" }
  seal.observe(status, one_check)
  seal
}

fn needing_two(fates: [Fate], is_past_deadline: Bool) -> Verdict {
  design = Design { name: "A", survivors_needed: 2, specimens: fates.map(specimen_that) }
  design.verdict(one_check, is_past_deadline)
}

test needing_two {
  [:survives, :survives, :waits], false              => :passed
  [:survives, :survives, :runs], true                => :passed
  [:survives, :leaks, :waits], false                 => :undecided
  [:runs, :loses_its_rig, :runs], false              => :undecided
  [:leaks, :leaks, :runs], false                     => :failed
  [:leaks, :leaks, :runs], true                      => :failed
  [:leaks, :loses_its_rig, :runs], false             => :inconclusive
  [:leaks, :leaks_perhaps_late, :survives], false    => :inconclusive
  [:loses_its_rig, :loses_its_rig, :survives], false => :inconclusive
  [:leaks, :leaks, :leaks_perhaps_late], false       => :failed
  [:leaks, :leaks, :loses_its_rig], false            => :failed
  [:leaks, :runs, :waits], true                      => :inconclusive
}
