// One seal's way through the trial: when it's checked for leaks, and how it ends.
import json { Json }
import ./evidence
import ./protocol { Status }
import ./truth
import ./wear { Wear }

pub type Strokes = u32 where it >= 1

pub data Rules is Json {
  target_strokes: Strokes,
  check_every_strokes: Strokes,
  max_leak_ml_per_minute: u32,
}

// Only a spare can be `unused`.
pub type State = waiting | on_rig | survived | leaked | rig_fault | unused | spoiled

pub State is Json

pub type Specimen {
  pub readonly label: Text,
  pub readonly state: State = :waiting,
  pub readonly rig: Text? = none,
  pub readonly wear: Wear,
  pub readonly sound_at: Int = 0,  // its confirmed strokes at the last leak check that it passed
  pub readonly sound_at_most: Int = 0,  // the most that it can have had at that check
  pub readonly fault_count: u32? = none,  // its rig's count of faults when it was seen fitted
  // It has been seen fitted, but its healthy rig last showed another specimen or none.
  pub readonly is_taken_out: Bool = false,
  // Each of a design's places belongs to exactly one seal, so counting these counts the places.
  // A lost seal keeps its place, empty, until a spare takes it.
  pub readonly has_place: Bool = true,
  pub readonly replaces: Text? = none,  // the label of the seal whose place it took
}
  // These are part of the saved layout, and a refusal names the fields that they read. So they
  // spell out "seen fitted" as having a session.
  claim 0 <= @sound_at <= @wear.confirmed
  claim if @state is not :spoiled { (@state is :waiting | :unused) == (@rig is none) }
  claim if @state is :spoiled and @wear.session is none { @rig is none }
  claim if @wear.session is none { @fault_count is none }
  claim if @is_taken_out { @wear.session is not none }
  claim if @state is :waiting | :on_rig | :survived | :leaked { @has_place }
  claim if @state is :unused { not @has_place and @wear == Wear.new() }

pub Specimen is Json

pub fn Specimen.new(label: Str) -> Specimen {
  claim result.label == label and result.state is :waiting and not evidence.was_seen_fitted(result)

  // It's true to any seal that hasn't been pumped.
  claim every life: Size {
    every rules: Rules {
      truth.is_true_to(result, truth.Seal { life, earlier: 0 }, rules)
    }
  }

  Specimen { label, wear: Wear.new() }
}

pub fn Specimen.spare(label: Str) -> Specimen {
  claim every life: Size {
    every rules: Rules {
      truth.is_true_to(result, truth.Seal { life, earlier: 0 }, rules)
    }
  }

  Specimen { ..Specimen.new(label), state: :unused, has_place: false }
}

pub fn Specimen.is_on(self, rig: Str) -> Bool { @state is :on_rig and @rig == rig }

// A reading has shown it in its rig, though it may have been taken out since. Until then it has had
// no strokes.
pub fn Specimen.was_seen_fitted(self) -> Bool { @wear.session is not none }

pub fn Specimen.is_unfinished(self) -> Bool { @state is :waiting | :on_rig }

pub fn Specimen.has_empty_place(self) -> Bool { @has_place and @state is :rig_fault | :spoiled }

// A seal that leaks after a counter reset may have gone past its target first.
pub fn Specimen.surely_missed_target(self, rules: Rules) -> Bool {
  @state is :leaked and @wear.at_most() <= rules.target_strokes
}

// Returns how many more strokes have to be confirmed before the next leak check.
pub fn Specimen.strokes_until_check(self, rules: Rules) -> u32 {
  // It's never sent past the target, or for longer than the interval without a check.
  claim result == 0 or @wear.confirmed + result <= rules.target_strokes
  claim result == 0 or @wear.confirmed + result <= @sound_at + rules.check_every_strokes

  // It's never held for another check unless it may have been pumped since it passed one.
  claim if @wear.confirmed == @sound_at
      and @sound_at < rules.target_strokes
      and @wear.confirmed + @wear.unconfirmed == @sound_at_most {
    result > 0
  }

  // It's never sent from a count that's surely within the target to one that may be past it,
  // unless it has passed a check there.
  claim if result > 0 and @sound_at_most < rules.target_strokes {
    @wear.confirmed + @wear.unconfirmed + result <= rules.target_strokes
  }

  interval = Int(rules.check_every_strokes)
  var check_at = min((@sound_at / interval + 1) * interval, rules.target_strokes)

  // With strokes in doubt, an extra check comes at the last count that can't be past the target.
  // Without it, no leak in the final interval could be held against the design.
  last_sure_count = rules.target_strokes - @wear.unconfirmed
  if @sound_at_most < rules.target_strokes { check_at = min(check_at, last_sure_count) }

  if @wear.confirmed >= check_at { 0 } else { u32(check_at - @wear.confirmed) }
}

pub fn Specimen.assign(edit self, rig: Str) {
  require @state is :waiting
  claim self == Specimen { ..old self, state: :on_rig, rig }

  @rig = rig
  @state = :on_rig
}

// A specimen that was never seen fitted hasn't been pumped, so it can still go to another rig.
pub fn Specimen.stop_for_rig_fault(edit self) {
  require @state is :on_rig
  claim @label == old @label and @wear == old @wear and evidence.has_same_checks(old self, self)
  claim if evidence.was_seen_fitted(self) {
    @state is :rig_fault and @rig == old @rig
  } else {
    @state is :waiting
  }

  if @was_seen_fitted() {
    @state = :rig_fault
  } else {
    @rig = none
    @state = :waiting
  }
}

// A seal that has finished stays as it is. One that was never seen fitted counts as never started.
pub fn Specimen.spoil(edit self) {
  if @state is not :waiting | :on_rig | :unused { return }
  if not @was_seen_fitted() { @rig = none }
  @state = :spoiled
}

pub fn Specimen.give_up_place(edit self) {
  require @has_empty_place()

  @has_place = false
}

pub fn Specimen.take_place_of(edit self, lost: Str) {
  require @state is :unused

  @state = :waiting
  @has_place = true
  @replaces = lost
}

// A fault may have been cleared while the rig wasn't being read, and then only its count shows it.
fn Specimen.has_met_a_fault(self, status: Status) -> Bool {
  status.fault is not none or (@fault_count is some(count) and count != status.fault_count)
}

// Takes in a status from the rig that this specimen is assigned to.
pub fn Specimen.observe(edit self, status: Status, rules: Rules) {
  require @state is :on_rig
  claim @label == old @label
  claim evidence.follows_from(old self, self, status, rules)
  claim evidence.remembers_orders(old self, self, none)
  claim truth.stays_true(old self, self, status, rules)

  if @has_met_a_fault(status) { return @stop_for_rig_fault() }

  is_fitted = status.specimen == @label
  @is_taken_out = not is_fitted and @was_seen_fitted()
  if not is_fitted { return }
  if @wear.is_miscount(status.reading()) { return @stop_for_rig_fault() }

  @fault_count = status.fault_count
  @wear.record(status.reading())
  if @strokes_until_check(rules) > 0 { return }
  leak = status.leak() else return
  if leak > rules.max_leak_ml_per_minute {
    @state = :leaked
  } else {
    @sound_at = @wear.confirmed
    @sound_at_most = @wear.at_most()
    if @sound_at >= rules.target_strokes { @state = :survived }
  }
}

// Orders as many strokes as are allowed, and returns the count to stop at, or none if a leak check
// has to come first.
pub fn Specimen.order_strokes(edit self, rules: Rules, strokes_ahead: Strokes) -> Int? {
  require @state is not :unused

  // Only the highest order changes, so the bounds on its real strokes stay as they were.
  claim self == Specimen { ..old self, wear: @wear }
  claim @wear.confirmed == old @wear.confirmed and @wear.unconfirmed == old @wear.unconfirmed
  claim @wear.session == old @wear.session and @wear.seen == old @wear.seen
  claim @wear.ordered == max(old @wear.ordered, result else 0)

  claim (result is none) == evidence.is_check_due(self, rules)
  claim if result is some(stop_at) { evidence.may_pump_to(stop_at, self, rules, strokes_ahead) }

  strokes = min(@strokes_until_check(rules), strokes_ahead)
  if strokes == 0 { none } else { @wear.order(strokes) }
}
