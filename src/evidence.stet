// What a rig's status has to show before a specimen's record may change, and what it then has to
// change. Only claims use these rules, and they call none of the code that they judge.
//
// In each, `was` and `now` are one specimen, before and after the status was taken in.
import ./protocol { Status }
import ./specimen { Rules, Specimen, Strokes }

// A status that showed it has been taken in, which gave it that status's session.
pub spec fn was_seen_fitted(seal: Specimen) -> Bool { seal.wear.session is not none }

// The rig reports a fault, or has had one since this specimen was seen fitted.
spec fn shows_fault(status: Status, seal: Specimen) -> Bool {
  status.fault is not none or (seal.fault_count else status.fault_count) != status.fault_count
}

// The rig holds this specimen, and shows no fault.
pub spec fn is_about(status: Status, seal: Specimen) -> Bool {
  not shows_fault(status, seal) and status.specimen == seal.label
}

// The specimen's counter has run backward or passed its order, within one session.
pub spec fn shows_miscount(status: Status, seal: Specimen) -> Bool {
  status.specimen == seal.label
    and status.session == seal.wear.session
    and (status.strokes < seal.wear.seen or status.strokes > seal.wear.ordered)
}

// A check has been made at the present count, and the pump is still at rest.
spec fn shows_check(status: Status) -> Bool {
  status.check is some(check) and check.strokes == status.strokes and not status.is_pumping
}

spec fn shows_leak(status: Status, rules: Rules) -> Bool {
  status.check is some(check) and check.leak_ml_per_minute > rules.max_leak_ml_per_minute
}

// No check has been passed in between.
pub spec fn has_same_checks(was: Specimen, now: Specimen) -> Bool {
  now.sound_at == was.sound_at and now.sound_at_most == was.sound_at_most
}

spec fn has_just_passed(seal: Specimen) -> Bool {
  seal.sound_at == seal.wear.confirmed
    and seal.sound_at_most == seal.wear.confirmed + seal.wear.unconfirmed
}

// Nothing is counted from a rig that has a fault, that holds another specimen or that miscounts.
// Otherwise every stroke that's read within a session is confirmed, and a reset confirms none.
pub spec fn counts_exactly(was: Specimen, now: Specimen, status: Status) -> Bool {
  if not is_about(status, was) or shows_miscount(status, was) {
    return now.wear == was.wear and has_same_checks(was, now)
  }

  if now.wear.session != status.session or now.wear.seen != status.strokes { return false }
  if status.session == was.wear.session {
    now.wear.confirmed == was.wear.confirmed + status.strokes - was.wear.seen
      and now.wear.unconfirmed == was.wear.unconfirmed
  } else {
    // No more is put in doubt than the rest of the order, and what the new session has counted.
    now.wear.confirmed == was.wear.confirmed
      and now.wear.unconfirmed
        == was.wear.unconfirmed + was.wear.ordered - was.wear.seen + status.strokes
  }
}

// A rig's fault stops the specimen, and nothing else is blamed on the rig. Only one that was never
// seen fitted goes back to wait.
pub spec fn stops_only_for_a_fault(was: Specimen, now: Specimen, status: Status) -> Bool {
  if not shows_fault(status, was) and not shows_miscount(status, was) {
    return now.state is :on_rig | :survived | :leaked and now.rig == was.rig
  }

  if was_seen_fitted(was) {
    now.state is :rig_fault and now.rig == was.rig
  } else {
    now.state is :waiting
  }
}

// The rig's count of faults is noted before any stroke is counted, and is never forgotten.
pub spec fn notes_faults(was: Specimen, now: Specimen, status: Status) -> Bool {
  if is_about(status, was) and not shows_miscount(status, was) {
    now.fault_count == status.fault_count
  } else {
    now.fault_count == was.fault_count
  }
}

// A specimen that has been seen fitted, and that goes on, is marked as taken out exactly when this
// status doesn't show it.
pub spec fn notes_removal(now: Specimen, status: Status) -> Bool {
  if now.state is not :on_rig or not was_seen_fitted(now) { return true }
  now.is_taken_out == (status.specimen != now.label)
}

// A seal fails only by a leak over the limit, measured at its present count.
pub spec fn fails_only_by_a_leak(
  was: Specimen,
  now: Specimen,
  status: Status,
  rules: Rules,
) -> Bool {
  if now.state is not :leaked { return true }
  is_about(status, was)
    and shows_check(status)
    and shows_leak(status, rules)
    and has_same_checks(was, now)
}

// Only a passed check shows that it's sound, and it survives only if that was at the target.
pub spec fn survives_only_by_a_check(
  was: Specimen,
  now: Specimen,
  status: Status,
  rules: Rules,
) -> Bool {
  if has_same_checks(was, now) and now.state is not :survived { return true }
  is_about(status, was)
    and shows_check(status)
    and not shows_leak(status, rules)
    and has_just_passed(now)
    and (now.state is :survived) == (now.sound_at >= rules.target_strokes)
}

// A check is due at the target, and at each multiple of the interval. With strokes in doubt, one is
// also due at the last count that can't be past the target, until one has been passed there.
spec fn next_check(seal: Specimen, unconfirmed: Int, rules: Rules) -> Int {
  interval = Int(rules.check_every_strokes)
  usual = min((seal.sound_at / interval + 1) * interval, rules.target_strokes)
  last_sure = rules.target_strokes - unconfirmed
  if seal.sound_at_most < rules.target_strokes and last_sure < usual { last_sure } else { usual }
}

pub spec fn is_check_due(seal: Specimen, rules: Rules) -> Bool {
  seal.wear.confirmed >= next_check(seal, seal.wear.unconfirmed, rules)
}

// The result of a check that's due is never ignored.
pub spec fn acts_on_a_due_check(
  was: Specimen,
  now: Specimen,
  status: Status,
  rules: Rules,
) -> Bool {
  is_due = now.wear.confirmed >= next_check(was, now.wear.unconfirmed, rules)
  if not is_about(status, was) or shows_miscount(status, was) { return true }
  if not is_due or not shows_check(status) { return true }

  if shows_leak(status, rules) { return now.state is :leaked }
  has_just_passed(now) and (now.state is :survived) == (now.sound_at >= rules.target_strokes)
}

// All the rules above.
pub spec fn follows_from(was: Specimen, now: Specimen, status: Status, rules: Rules) -> Bool {
  counts_exactly(was, now, status)
    and stops_only_for_a_fault(was, now, status)
    and notes_faults(was, now, status)
    and notes_removal(now, status)
    and fails_only_by_a_leak(was, now, status, rules)
    and survives_only_by_a_check(was, now, status, rules)
    and acts_on_a_due_check(was, now, status, rules)
}

// An order is never forgotten while the rig could still carry it out, and none is made up.
// `stop_at` is the count in the order that this status led to, if any.
pub spec fn remembers_orders(was: Specimen, now: Specimen, stop_at: Int?) -> Bool {
  so_far = if now.wear.session == was.wear.session { was.wear.ordered } else { Int(now.wear.seen) }
  now.wear.ordered == max(so_far, stop_at else 0)
}

// The record allows for every stroke of this order, which goes as far as it can without passing the
// plan's limit or the next check.
pub spec fn may_pump_to(
  stop_at: Int,
  seal: Specimen,
  rules: Rules,
  strokes_ahead: Strokes,
) -> Bool {
  until_check = next_check(seal, seal.wear.unconfirmed, rules) - seal.wear.confirmed
  strokes = stop_at - seal.wear.seen
  stop_at <= seal.wear.ordered
    and strokes == min(until_check, strokes_ahead)
    and 1 <= strokes <= strokes_ahead
    and seal.wear.confirmed + strokes <= rules.target_strokes
    and seal.wear.confirmed + strokes <= seal.sound_at + rules.check_every_strokes
}
