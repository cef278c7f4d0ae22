// Which rig holds which specimen, and what a rig may be told to do. Only claims use these rules.
import ./design { Design }
import ./evidence
import ./places
import ./protocol { Order, Status }
import ./specimen { Rules, Specimen, Strokes }

// A specimen of a decided design is left as it is, and no longer holds its rig.
pub spec fn holds(rig: Str, tried: Design, seal: Specimen) -> Bool {
  tried.is_undecided() and seal.state is :on_rig and seal.rig == rig
}

pub spec fn has_rig(tried: Design, rig: Str) -> Bool {
  any seal in tried.specimens { holds(rig, tried, seal) }
}

pub spec fn is_free(designs: [Design], rig: Str) -> Bool {
  every tried in designs {
    every seal in tried.specimens { not holds(rig, tried, seal) }
  }
}

// They have the same designs, which need the same survivors from the same places and seals.
pub spec fn have_same_terms(was: [Design], now: [Design]) -> Bool {
  now.size == was.size and every index, tried in was {
    now[index].name == tried.name
      and now[index].survivors_needed == tried.survivors_needed
      and places.count(now[index]) == places.count(tried)
      and now[index].specimens.size == tried.specimens.size
      and every at, seal in tried.specimens { now[index].specimens[at].label == seal.label }
  }
}

// A waiting specimen, or a spare that has just taken a place, has been given to this rig, and its
// counts are as they were.
pub spec fn is_assigned(rig: Str, was: Specimen, now: Specimen) -> Bool {
  (was.state is :waiting or (was.state is :unused and now.replaces is not none))
    and now.state is :on_rig
    and now.rig == rig
    and now.wear == was.wear
    and evidence.has_same_checks(was, now)
}

// What a rig is told while it holds this specimen, once its status has been taken in.
pub spec fn is_order_for(
  seal: Specimen,
  order: Order,
  status: Status,
  rules: Rules,
  strokes_ahead: Strokes,
) -> Bool {
  is_fitted = evidence.is_about(status, seal)
    and seal.wear.session == status.session
    and seal.wear.seen == status.strokes
  match order {
    :fit(label) => label == seal.label
    :pump(stop_at) => is_fitted and evidence.may_pump_to(stop_at, seal, rules, strokes_ahead)
    :check => is_fitted and evidence.is_check_due(seal, rules)
    :stop => false
  }
}

pub spec fn has_work(tried: Design) -> Bool {
  tried.is_undecided() and any seal in tried.specimens { seal.state is :waiting }
}

// The rig has just been given a specimen of `designs[chosen]`. Until then, it had had that design
// no more often than any other with work. A tie went to the fewest started, and then to the
// earliest.
pub spec fn was_fair_choice(designs: [Design], chosen: Int, rig: Str) -> Bool {
  if not 0 <= chosen < designs.size { return false }
  turns = turns_of(designs[chosen], rig) - 1
  begun = begun_of(designs[chosen]) - 1
  every index, other in designs {
    if index != chosen and has_work(other) {
      turns <= turns_of(other, rig)
        and if turns == turns_of(other, rig) {
          begun < begun_of(other) or (begun == begun_of(other) and chosen < index)
        }
    }
  }
}

spec fn turns_of(tried: Design, rig: Str) -> Int { tried.specimens.count(each => each.rig == rig) }

spec fn begun_of(tried: Design) -> Int { tried.specimens.count(each => each.rig is not none) }
