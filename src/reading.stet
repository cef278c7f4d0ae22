// What one reading of a rig may do to the whole trial. Only claims use these rules.
//
// `before` and `after` are the trial's designs, and `order` is what the rig is then told to do.
import ./allocation {
  has_rig, has_work, holds, is_assigned, is_free, is_order_for, was_fair_choice,
}
import ./design { Design }
import ./evidence
import ./places
import ./protocol { Order, Status }
import ./specimen { Rules, Specimen, Strokes }
import ./truth

// The rig reports no fault, and hasn't miscounted in this session.
pub spec fn is_healthy(status: Status, miscounted: Map<Text, Text>) -> Bool {
  status.fault is none and miscounted.get(status.rig) != status.session
}

// The rig's own specimen changes only as its status shows, and a true record of it stays true.
pub spec fn follows_the_evidence(
  before: [Design],
  after: [Design],
  status: Status,
  order: Order,
  rules: Rules,
) -> Bool {
  after.size == before.size and every index, tried in before {
    after[index].specimens.size == tried.specimens.size and every at, was in tried.specimens {
      now = after[index].specimens[at]
      if holds(status.rig, tried, was) {
        evidence.follows_from(was, now, status, rules)
          and evidence.remembers_orders(
            was,
            now,
            if order is :pump(stop_at) { stop_at } else { none },
          )
          and truth.stays_true(was, now, status, rules)
      }
    }
  }
}

// Any other seal is left alone, unless it's given to this rig, or a place is filled in the design
// of the rig's own specimen.
pub spec fn leaves_others_alone(before: [Design], after: [Design], rig: Str) -> Bool {
  after.size == before.size and every index, tried in before {
    after[index].specimens.size == tried.specimens.size and every at, was in tried.specimens {
      now = after[index].specimens[at]
      if not holds(rig, tried, was) {
        now == was
          or is_assigned(rig, was, now)
          or (has_rig(tried, rig) and places.is_handover(was, now))
      }
    }
  }
}

// A design that has its verdict never changes again.
pub spec fn keeps_verdicts(before: [Design], after: [Design]) -> Bool {
  after.size == before.size and every index, was in before {
    if not was.is_undecided() { after[index] == was }
  }
}

// Every order but `stop` is for the specimen that the rig now holds, of an undecided design.
pub spec fn orders_its_own_specimen(
  after: [Design],
  status: Status,
  order: Order,
  rules: Rules,
  strokes_ahead: Strokes,
) -> Bool {
  (order is :stop) == is_free(after, status.rig) and every tried in after {
    every seal in tried.specimens {
      if holds(status.rig, tried, seal) { is_order_for(seal, order, status, rules, strokes_ahead) }
    }
  }
}

// The rig isn't kept waiting for a specimen that it has already fitted.
pub spec fn works_once_fitted(
  before: [Design],
  after: [Design],
  status: Status,
  order: Order,
) -> Bool {
  after.size == before.size and every index, tried in before {
    after[index].specimens.size == tried.specimens.size and every at, was in tried.specimens {
      if holds(status.rig, tried, was)
          and status.specimen == was.label
          and after[index].specimens[at].state is :on_rig {
        order is :pump(_) | :check
      }
    }
  }
}

// Only a healthy rig is given a specimen. That's the first one waiting, of a fair choice of design.
pub spec fn assigns_fairly(
  before: [Design],
  after: [Design],
  status: Status,
  miscounted: Map<Text, Text>,
  order: Order,
) -> Bool {
  after.size == before.size and every index, tried in before {
    seals = after[index].specimens
    seals.size == tried.specimens.size and every at, was in tried.specimens {
      if was.state is :waiting | :unused and seals[at].state is not :waiting | :unused {
        // It passed over none that was waiting before the reading. Nor did it pass over one that
        // the same reading made wait, such as a spare that has just taken a place.
        is_healthy(status, miscounted)
          and order == :fit(was.label)
          and was_fair_choice(after, index, status.rig)
          and none_is_waiting(tried.specimens[..at])
          and none_is_waiting(seals[..at])
      }
    }
  }
}

spec fn none_is_waiting(seals: [Specimen]) -> Bool {
  every seal in seals { seal.state is not :waiting }
}

// No undecided design has a specimen waiting.
pub spec fn has_no_work(designs: [Design]) -> Bool {
  every tried in designs { not has_work(tried) }
}

// A rig is marked for a miscount of its own specimen, and for nothing else. `marks_before` and
// `marks_after` have the session in which each rig last miscounted.
pub spec fn marks_only_miscounts(
  before: [Design],
  status: Status,
  marks_before: Map<Text, Text>,
  marks_after: Map<Text, Text>,
) -> Bool {
  every rig: Text {
    has_miscounted = rig == status.rig and any tried in before {
      any was in tried.specimens {
        holds(rig, tried, was) and evidence.shows_miscount(status, was)
      }
    }

    marks_after.get(rig) == if has_miscounted { status.session } else { marks_before.get(rig) }
  }
}
