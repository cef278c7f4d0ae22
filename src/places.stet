// How seals are spoiled, and how places pass from lost seals to spares. Only claims use these
// rules.
//
// `was` and `now` are one seal, before and after a change.
import ./design { Design }
import ./evidence
import ./specimen { Specimen }

pub spec fn count(tried: Design) -> Int { tried.specimens.count(each => each.has_place) }

// It's lost, and its place is empty.
pub spec fn needs_a_spare(seal: Specimen) -> Bool {
  seal.has_place and seal.state is :rig_fault | :spoiled
}

// It has both an empty place and an unused spare.
pub spec fn wastes_a_spare(tried: Design) -> Bool {
  (any seal in tried.specimens { needs_a_spare(seal) })
    and any seal in tried.specimens { seal.state is :unused }
}

pub spec fn has_same_record(was: Specimen, now: Specimen) -> Bool {
  now.label == was.label
    and now.wear == was.wear
    and evidence.has_same_checks(was, now)
    and now.fault_count == was.fault_count
    and now.is_taken_out == was.is_taken_out
}

// It's named, and it hasn't finished.
pub spec fn is_to_be_spoiled(seal: Specimen, labels: [Text]) -> Bool {
  labels.has(seal.label) and seal.state is :waiting | :on_rig | :unused
}

// It has been spoiled, and keeps its counts. It keeps its rig's name only if it was seen fitted.
pub spec fn is_spoiling(was: Specimen, now: Specimen) -> Bool {
  now.state is :spoiled
    and has_same_record(was, now)
    and now.replaces == was.replaces
    and (was.has_place or not now.has_place)
    and now.rig == if evidence.was_seen_fitted(was) { was.rig } else { none }
}

// A lost seal has given up its place, or an unused spare has taken one.
pub spec fn is_handover(was: Specimen, now: Specimen) -> Bool {
  if not has_same_record(was, now) { return false }
  if was.state is :unused { return now.state is :waiting and now.replaces is not none }
  needs_a_spare(was)
    and not now.has_place
    and now.state == was.state
    and now.rig == was.rig
    and now.replaces == was.replaces
}

// If `before[spare]` was the nth unused spare and has now been used, it replaces the nth seal whose
// place was empty.
pub spec fn is_in_turn(before: [Specimen], spare: Int, now: Specimen) -> Bool {
  if not 0 <= spare < before.size { return false }
  if before[spare].state is not :unused or now.state is :unused { return true }
  any at, lost in before {
    needs_a_spare(lost)
      and now.replaces == lost.label
      and before[..at].count(needs_a_spare) == before[..spare].count(each => each.state is :unused)
  }
}

// No design comes to have both an empty place and an unused spare, or is dropped while it has them.
pub spec fn uses_spares(before: [Design], after: [Design]) -> Bool {
  after.size == before.size and every index, tried in after {
    if wastes_a_spare(tried) {
      wastes_a_spare(before[index]) and tried.is_undecided() == before[index].is_undecided()
    }
  }
}
