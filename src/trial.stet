// The whole state of a trial, and the choice of each rig's next order. It uses no ports.
import json { Json }
import ./allocation { has_rig, have_same_terms, holds, is_free, was_fair_choice }
import ./damage
import ./design { Design }
import ./evidence
import ./places
import ./protocol { Order, Status }
import ./reading
import ./specimen { Rules, Specimen, Strokes }

pub type Trial {
  pub readonly rules: Rules,
  pub readonly designs: List<Design>,
  // The session in which each rig last miscounted. It gets no work until it has been restarted,
  // or it would lose one specimen after another.
  miscounted: Map<Text, Text> = Map(),
}
  // allow(slow-guard): the inner loop runs once for each rig that's busy
  claim no_rig_is_shared(@designs)
  claim survivors_reached_target(@designs, @rules)

pub Trial is Json { is_saved = true }

// Where a specimen is in the trial's lists.
data Position { design: Size, specimen: Size }

// A rig holds at most one specimen of the designs that are undecided.
spec fn no_rig_is_shared(designs: [Design]) -> Bool {
  every index, tried in designs {
    every at, seal in tried.specimens {
      if seal.state is :on_rig and tried.is_undecided() {
        every other_index, other in designs {
          every other_at, other_seal in other.specimens {
            if other_seal.state is :on_rig and other_seal.rig == seal.rig and other.is_undecided() {
              other_index == index and other_at == at
            }
          }
        }
      }
    }
  }
}

spec fn survivors_reached_target(designs: [Design], rules: Rules) -> Bool {
  every tried in designs {
    every seal in tried.specimens {
      (seal.state is :survived) == (seal.sound_at >= rules.target_strokes)
    }
  }
}

pub fn Trial.new(rules: Rules, take designs: List<Design>) -> Trial {
  proved require every tried in designs {
    every seal in tried.specimens {
      seal == Specimen.new(seal.label) or seal == Specimen.spare(seal.label)
    }
  }

  claim result.rules == rules and result.designs == designs
  claim damage.all_counts_can_arise(result.designs, result.rules)

  Trial { rules, designs }
}

pub fn Trial.add_spares(edit self, index: Size, labels: [Text]) {
  require index < @designs.size
  claim @rules == old @rules and only_changes(index, old @designs, @designs)
  claim damage.adds_none(old @designs, @designs, @rules)
  claim @designs[index].name == (old @designs)[index].name
  claim @designs[index].survivors_needed == (old @designs)[index].survivors_needed
  claim @designs[index].specimens
    == (old @designs)[index].specimens + labels.map(label => Specimen.spare(label))

  // They add no place, and don't reopen a design that has its verdict.
  claim places.count(@designs[index]) == places.count((old @designs)[index])
  claim @designs[index].is_undecided() == (old @designs)[index].is_undecided()

  @designs[index].specimens.append(labels.map(label => Specimen.spare(label)))
}

// Applies the plan's edits to one design as a run starts, unless it has its verdict.
pub fn Trial.amend(edit self, index: Size, spoiled: [Text]) {
  require index < @designs.size
  claim @rules == old @rules and have_same_terms(old @designs, @designs)
  claim only_changes(index, old @designs, @designs)
  claim damage.adds_none(old @designs, @designs, @rules)

  // Spoiling never erases a leak, and never counts as one.
  claim failures(@designs[index]) == failures((old @designs)[index])

  claim if (old @designs)[index].is_undecided() {
    not places.wastes_a_spare(@designs[index])
  } else {
    @designs[index] == (old @designs)[index]
  }

  // Exactly the unfinished seals that are named are spoiled, and they keep their counts.
  claim every at, was in (old @designs)[index].specimens {
    now = @designs[index].specimens[at]
    if (old @designs)[index].is_undecided() and places.is_to_be_spoiled(was, spoiled) {
      places.is_spoiling(was, now)
    } else {
      now == was or places.is_handover(was, now)
    }
  }

  edit tried = @designs[index]
  if not tried.is_undecided() { return }
  tried.spoil(spoiled)
  tried.fill_places()
}

pub fn Trial.undecided_count(self) -> Size { @designs.count(each => each.is_undecided()) }

// Returns why this rig can't be given work, or none if it can.
pub fn Trial.fault_of(self, status: Status) -> Text? {
  if @miscounted.get(status.rig) == status.session {
    return "its counter can't be trusted, so restart it"
  }

  status.fault
}

// Finds the specimen that this rig holds, of the designs that are undecided.
fn Trial.position_on(self, rig: Str) -> Position? {
  claim if result is none { is_free(@designs, rig) }
  claim if result is some(position) {
    position.design < @designs.size
      and @designs[position.design].is_undecided()
      and position.specimen < @designs[position.design].specimens.size
      and @designs[position.design].specimens[position.specimen].is_on(rig)
  }

  for index, candidate in @designs {
    if candidate.is_undecided()
        and candidate.specimens.find_where(each => each.is_on(rig)) is some(at) {
      return Position { design: index, specimen: at }
    }
  }

  none
}

fn wants_a_rig(candidate: Design) -> Bool {
  candidate.is_undecided() and candidate.specimens.any(each => each.state is :waiting)
}

fn turns_on(candidate: Design, rig: Str) -> Size {
  candidate.specimens.count(each => each.rig == rig)
}

fn started(candidate: Design) -> Size { candidate.specimens.count(each => each.rig is not none) }

// Chooses the design that this rig has had least often, so that a harsh or gentle rig doesn't
// decide one design's verdict. A tie goes to the one with the fewest specimens started.
fn Trial.next_design_for(self, rig: Str) -> Size? {
  claim (result is not none) == any candidate in @designs { wants_a_rig(candidate) }
  claim if result is some(chosen) {
    chosen < @designs.size and wants_a_rig(@designs[chosen]) and every other in @designs {
      if wants_a_rig(other) { turns_on(@designs[chosen], rig) <= turns_on(other, rig) }
    }
  }

  claim if result is some(chosen) {
    every index, other in @designs {
      if wants_a_rig(other) and turns_on(@designs[chosen], rig) == turns_on(other, rig) {
        started(@designs[chosen]) < started(other)
          or (started(@designs[chosen]) == started(other) and chosen <= index)
      }
    }
  }

  best =
    try @designs.find_min_by(each => (not wants_a_rig(each), turns_on(each, rig), started(each)))
  if wants_a_rig(@designs[best]) { best } else { none }
}

fn Trial.assign_next(edit self, rig: Str) -> Order {
  proved require is_free(@designs, rig)
  claim every index, tried in old @designs {
    every at, was in tried.specimens {
      if @designs[index].specimens[at].state != was.state { was_fair_choice(@designs, index, rig) }
    }
  }

  index = @next_design_for(rig) else return :stop
  edit next = @designs[index].specimens.first_where(each => each.state is :waiting)
    else panic("a design that wants a rig has a waiting specimen")
  next.assign(rig)
  :fit(next.label)
}

// Gives up on a rig that may never answer again, as if it had reported a fault.
pub fn Trial.retire(edit self, rig: Str) {
  claim @rules == old @rules and have_same_terms(old @designs, @designs)
  claim damage.adds_none(old @designs, @designs, @rules)
  claim have_same_failures(old @designs, @designs)
  claim is_free(@designs, rig)
  claim every other: Text {
    if is_free(old @designs, other) { is_free(@designs, other) }
  }

  claim places.uses_spares(old @designs, @designs)

  // Its own specimen keeps its counts, and no other is touched, except to fill a place.
  claim every index, tried in old @designs {
    every at, was in tried.specimens {
      now = @designs[index].specimens[at]
      if holds(rig, tried, was) {
        now.state == (if evidence.was_seen_fitted(was) { :rig_fault } else { :waiting })
          and now.wear == was.wear
          and evidence.has_same_checks(was, now)
      } else {
        now == was or (has_rig(tried, rig) and places.is_handover(was, now))
      }
    }
  }

  position = @position_on(rig) else return
  @designs[position.design].specimens[position.specimen].stop_for_rig_fault()
  @designs[position.design].fill_places()
}

// Returns the rigs that an undecided design is waiting on.
pub fn Trial.busy_rigs(self) -> List<Text> {
  claim every rig: Text { result.has(rig) == not is_free(@designs, rig) }

  @designs
    .filter(each => each.is_undecided())
    .flat_map(each => each.specimens.filter_map(seal => if seal.state is :on_rig {
      seal.rig
    } else {
      none
    }))
}

// Takes in a rig's status, and returns what the rig should do now.
pub fn Trial.step(edit self, status: Status, strokes_ahead: Strokes) -> Order {
  claim @rules == old @rules and have_same_terms(old @designs, @designs)
  claim damage.adds_none(old @designs, @designs, @rules)

  // What it may change.
  claim reading.follows_the_evidence(old @designs, @designs, status, result, @rules)
  claim reading.leaves_others_alone(old @designs, @designs, status.rig)
  claim reading.keeps_verdicts(old @designs, @designs)
  claim reading.marks_only_miscounts(old @designs, status, old @miscounted, @miscounted)
  claim places.uses_spares(old @designs, @designs)

  // What the rig is told.
  claim reading.orders_its_own_specimen(@designs, status, result, @rules, strokes_ahead)
  claim reading.works_once_fitted(old @designs, @designs, status, result)
  claim reading.assigns_fairly(old @designs, @designs, status, @miscounted, result)

  // A healthy rig is left idle only if there's no work for it.
  claim if result is :stop and reading.is_healthy(status, @miscounted) {
    reading.has_no_work(@designs)
  }

  // A rig that reports a fault is stopped, and adds nothing to any design's failures.
  claim if status.fault is not none {
    result is :stop and have_same_failures(old @designs, @designs)
  }

  if @position_on(status.rig) is some(position) {
    edit held = @designs[position.design].specimens[position.specimen]
    if status.specimen == held.label and held.wear.is_miscount(status.reading()) {
      @miscounted[status.rig] = status.session
    }

    held.observe(status, @rules)
    if held.state is :on_rig {
      if status.specimen != held.label { return :fit(held.label) }
      return :pump(held.order_strokes(@rules, strokes_ahead) else return :check)
    }

    @designs[position.design].fill_places()
  }

  if @fault_of(status) is none { @assign_next(status.rig) } else { :stop }
}

spec fn only_changes(changed: Int, was: [Design], now: [Design]) -> Bool {
  now.size == was.size and every index, tried in was { index == changed or now[index] == tried }
}

spec fn have_same_failures(was: [Design], now: [Design]) -> Bool {
  now.size == was.size and every index, tried in was { failures(now[index]) == failures(tried) }
}

spec fn failures(of: Design) -> Int { of.specimens.count(each => each.state is :leaked) }
