// A design's places, and its verdict, which is worked out from its specimens and never stored.
import json { Json }
import ./places
import ./specimen { Rules, Specimen }
import ./truth

pub type Needed = Size where it >= 1

// `specimens` has the plan's specimens, and then its spares.
pub data Design is Json { name: Text, survivors_needed: Needed, specimens: List<Specimen> }

// An `inconclusive` design can't pass, but its seals' own failures weren't enough to show that.
pub type Verdict = undecided | passed | failed | inconclusive

// It has as many places as the plan gives it specimens.
pub fn Design.places(self) -> Size {
  claim result == places.count(self)

  // Spares give it no extra chances.
  claim @specimens.count(each => each.state is :survived | :leaked | :waiting | :on_rig) <= result

  @specimens.count(each => each.has_place)
}

pub fn Design.survivors(self) -> Size { @specimens.count(each => each.state is :survived) }

pub fn Design.remaining(self) -> Size { @specimens.count(each => each.is_unfinished()) }

pub fn Design.is_undecided(self) -> Bool {
  @survivors() < @survivors_needed <= @survivors() + @remaining()
}

pub fn Design.spoil(edit self, labels: [Text]) {
  claim @name == old @name and @survivors_needed == old @survivors_needed
  claim @specimens.size == old @specimens.size and places.count(self) == places.count(old self)
  claim every at, was in old @specimens {
    if places.is_to_be_spoiled(was, labels) {
      places.is_spoiling(was, @specimens[at])
    } else {
      @specimens[at] == was
    }
  }

  named = Set.of(labels)
  for edit seal in @specimens {
    if named.has(seal.label) { seal.spoil() }
  }
}

// Gives each empty place in turn to the first unused spare, for as long as there is one.
pub fn Design.fill_places(edit self) {
  claim not places.wastes_a_spare(self) and places.count(self) == places.count(old self)
  claim @specimens.size == old @specimens.size
  claim every at, was in old @specimens {
    @specimens[at] == was or places.is_handover(was, @specimens[at])
  }

  // The nth unused spare replaces the nth seal whose place was empty.
  claim every at in 0..@specimens.size { places.is_in_turn(old @specimens, at, @specimens[at]) }

  var spare = 0
  for at in 0..@specimens.size {
    invariant @specimens.size == old @specimens.size and 0 <= spare <= @specimens.size
    invariant places.count(self) == places.count(old self)
    invariant (old @specimens)[..at].count(places.needs_a_spare)
      == (old @specimens)[..spare].count(each => each.state is :unused)
    invariant every index, was in old @specimens {
      now = @specimens[index]
      (now == was or places.is_handover(was, now))
        and (index >= at or not places.needs_a_spare(now))
        and (index < at or places.needs_a_spare(now) == places.needs_a_spare(was))
        and (now.state is :unused) == (was.state is :unused and index >= spare)
        and places.is_in_turn(old @specimens, index, now)
    }

    if not @specimens[at].has_empty_place() { continue }
    spare += @specimens[spare..].find_where(each => each.state is :unused) else return
    @specimens[at].give_up_place()
    @specimens[spare].take_place_of(@specimens[at].label)
    spare += 1
  }
}

spec fn is_sure_failure(seal: Specimen, rules: Rules) -> Bool {
  seal.state is :leaked and seal.wear.confirmed + seal.wear.unconfirmed <= rules.target_strokes
}

pub fn Design.verdict(self, rules: Rules, is_past_deadline: Bool) -> Verdict {
  claim (result is :passed)
    == (@specimens.count(each => each.state is :survived) >= @survivors_needed)

  // Before the deadline, it's dropped exactly when its remaining specimens couldn't save it.
  claim if not is_past_deadline {
    (result is :failed | :inconclusive)
      == (@specimens.count(each => each.state is :waiting | :on_rig | :survived)
        < @survivors_needed)
  }

  // It's called failed exactly when too many have leaked that can't have been past the target. So
  // it would have fallen short even with perfect rigs and endless time.
  claim (result is :failed)
    == (@places() - @specimens.count(each => is_sure_failure(each, rules)) < @survivors_needed)

  claim (result is :undecided) == (@is_undecided() and not is_past_deadline)

  if @survivors() >= @survivors_needed { return :passed }
  if @is_undecided() {
    return if is_past_deadline { :inconclusive } else { :undecided }
  }

  not_ruled_out = @places() - @specimens.count(each => each.surely_missed_target(rules))
  if not_ruled_out < @survivors_needed { :failed } else { :inconclusive }
}

// A design with enough good seals is never called failed, and one with too few never passes.
// `seals` are those that have its places, so they leave out unused spares and replaced seals.
pub proof fn verdict_is_true(
  tried: Design,
  seals: [truth.Seal],
  rules: Rules,
  is_past_deadline: Bool,
) {
  spec placed = tried.specimens.filter(each => each.has_place)

  require seals.size == placed.size
  require every at, record in placed { truth.is_true_to(record, seals[at], rules) }

  spec good_seals = seals.count(each => each.life >= rules.target_strokes)
  claim if tried.verdict(rules, is_past_deadline) is :passed {
    good_seals >= tried.survivors_needed
  }

  claim if tried.verdict(rules, is_past_deadline) is :failed { good_seals < tried.survivors_needed }

  prove tried.survivors() == placed.count(each => each.state is :survived) <= good_seals
  prove tried.specimens.count(each => is_sure_failure(each, rules))
    == placed.count(each => is_sure_failure(each, rules))
  prove good_seals <= placed.count(each => not is_sure_failure(each, rules))
}
