// Puts a trial into words.
import unicode
import ./design { Design }
import ./rounding { Step }
import ./specimen { Rules, Specimen }
import ./trial { Trial }

// Why a design's unfinished specimens are unfinished.
type Reason = in_progress | not_needed | deadline

fn figure(count: u64) -> Text { "{count}".with_commas() }

fn progress(seal: Specimen, step: Step) -> Text {
  confirmed = "{figure(rounding.nearest(seal.wear.confirmed, step))} confirmed strokes"
  if seal.sound_at == 0 { return "{confirmed}, not checked" }
  "{confirmed}, sound at {figure(rounding.nearest(seal.sound_at, step))}"
}

// The counts are shown as multiples of `step`, but the wording goes by the exact ones.
fn outcome(seal: Specimen, rules: Rules, reason: Reason, step: Step) -> Text {
  // A specimen that has been taken out is never called running, and no other is to be refitted.
  claim if seal.is_taken_out { not result.starts_with("running") }
  claim result.starts_with("to be refitted")
    == (seal.is_taken_out and seal.is_unfinished() and reason is :in_progress)

  match seal.state {
    :survived => "survived {seal.wear.confirmed.with_commas()} strokes"
    :leaked => {
      (low, high) = rounding.failure_range(seal, step)
      doubt = if seal.surely_missed_target(rules) { "" } else { ", perhaps past the target" }
      "failed between {figure(low)} and {figure(high)} strokes{doubt}"
    }
    :rig_fault => "stopped by a rig fault: {progress(seal, step)}"
    :spoiled if seal.was_seen_fitted() => "spoiled: {progress(seal, step)}"
    :spoiled => "spoiled"
    :unused => "unused spare"
    :waiting | :on_rig => unfinished_outcome(seal, reason, step)
  }
}

fn unfinished_outcome(seal: Specimen, reason: Reason, step: Step) -> Text {
  match reason {
    :in_progress if seal.is_taken_out => "to be refitted: {progress(seal, step)}"
    :in_progress if seal.was_seen_fitted() => "running: {progress(seal, step)}"
    :in_progress => if seal.state is :waiting { "waiting for a rig" } else { "to be fitted" }
    :not_needed if seal.was_seen_fitted() => "no longer needed: {progress(seal, step)}"
    :not_needed => "not needed"
    :deadline if seal.was_seen_fitted() => "stopped by the deadline: {progress(seal, step)}"
    :deadline => "not started by the deadline"
  }
}

fn row_of(seal: Specimen, rules: Rules, reason: Reason, step: Step) -> List<Text> {
  origin = if seal.replaces is some(lost) { " (replaces {lost})" } else { "" }
  ["  {seal.label}", seal.rig else "-", outcome(seal, rules, reason, step) + origin]
}

fn new_spare_row(label: Str) -> List<Text> {
  ["  {label}", "-", "new spare, not ready until the next run"]
}

fn section(
  tried: Design,
  new_spares: [Text],
  rules: Rules,
  is_past_deadline: Bool,
  step: Step,
) -> Text {
  reason: Reason = if not tried.is_undecided() {
    :not_needed
  } else if is_past_deadline {
    :deadline
  } else {
    :in_progress
  }

  var rows = tried.specimens.map(seal => row_of(seal, rules, reason, step))
  for label in new_spares { rows.push(new_spare_row(label)) }
  verdict = tried.verdict(rules, is_past_deadline).name
  tally = "{tried.survivors()} of {tried.places()} survived, {tried.survivors_needed} needed"

  // The heading is a table of one cell, so that its name is made safe to print just as a label is.
  heading: List<Text> = ["{tried.name}: {verdict} ({tally})"]
  unicode.format_table([heading], []) + unicode.format_table(rows, [])
}

// `new_spares` has those that are only in the plan so far, under the name of their design.
pub fn text(
  results: Trial,
  is_past_deadline: Bool,
  round_to: Step? = none,
  new_spares: Map<Text, List<Text>> = Map(),
) -> Text {
  note = if round_to is some(step) {
    " (counts rounded to multiples of {step.with_commas()})"
  } else {
    ""
  }

  var report = "Target: {Int(results.rules.target_strokes).with_commas()} strokes{note}\n"
  step = round_to else rounding.exact
  for tried in results.designs {
    labels = new_spares.get(tried.name) else []
    report.add("\n{section(tried, labels, results.rules, is_past_deadline, step)}")
  }

  report
}

// Returns a line for the log about each thing that one step has changed, apart from mere pumping.
// The worker announces an assignment, when it asks for the fitting.
pub fn news(before: Trial, after: Trial) -> List<Text> {
  var lines = List<Text>()
  for index, tried in after.designs {
    was = before.designs[index]
    for at, seal in tried.specimens {
      if was.specimens[at].state is :waiting and seal.state is :on_rig { continue }
      if was.specimens[at].state is :unused and seal.replaces is some(lost) {
        lines.push("{seal.label} replaces {lost}")
      } else if change_in(was.specimens[at], seal, after.rules) is some(change) {
        lines.push("{seal.label}: {change}")
      }
    }

    if was.is_undecided() and not tried.is_undecided() {
      lines.push("{tried.name}: {tried.verdict(after.rules, is_past_deadline: false).name}")
    }
  }

  lines
}

fn change_in(was: Specimen, seal: Specimen, rules: Rules) -> Text? {
  if seal.state != was.state { return outcome(seal, rules, :in_progress, rounding.exact) }
  if seal.sound_at != was.sound_at { return "sound at {seal.sound_at.with_commas()} strokes" }
  if not was.was_seen_fitted() or seal.wear.session == was.wear.session { return none }

  lost = seal.wear.unconfirmed - was.wear.unconfirmed
  "the counter was reset, so up to {lost.with_commas()} strokes aren't counted"
}
