// What has really happened to a seal, which the worker never sees, and what it means for a
// specimen's record to be true to that. Only claims use this.
import ./evidence
import ./protocol { Status }
import ./specimen { Rules, Specimen }

// A seal leaks once it has had more than `life` strokes. It had had `earlier` strokes when its
// rig's counter last started from zero.
pub spec data Seal { life: Int, earlier: Int }

// The seal has had its confirmed strokes, and no more than its upper bound. If it's recorded as a
// survivor it lasts to the target, and if as a failure, its life ended within the recorded range.
pub spec fn is_true_to(record: Specimen, real: Seal, rules: Rules) -> Bool {
  record.wear.is_true_to(real.earlier)
    and record.sound_at <= real.life
    and (record.state is not :survived or real.life >= rules.target_strokes)
    and (record.state is not :leaked or real.life < record.wear.confirmed + record.wear.unconfirmed)
}

// The rig's gauge shows a leak over the limit exactly when the seal is past its life.
spec fn gauge_is_right(status: Status, real: Seal, rules: Rules) -> Bool {
  check = status.check else return true
  (check.leak_ml_per_minute > rules.max_leak_ml_per_minute)
    == (real.earlier + check.strokes > real.life)
}

// A true record stays true as it takes in a status. If the counter was reset, the old session's
// pump may have stopped anywhere from the last reading to the highest order.
pub spec fn stays_true(was: Specimen, now: Specimen, status: Status, rules: Rules) -> Bool {
  every real: Seal {
    every last_count in Int(was.wear.seen)..=was.wear.ordered {
      was_reset = now.wear.session != was.wear.session
      later = Seal { ..real, earlier: real.earlier + if was_reset { last_count } else { 0 } }

      // Nothing is assumed of a rig that has a fault, or that holds another specimen.
      is_honest = not evidence.is_about(status, was) or gauge_is_right(status, later, rules)
      if is_true_to(was, real, rules) and is_honest { is_true_to(now, later, rules) }
    }
  }
}
