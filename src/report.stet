// Puts a trial into words.
import unicode
import ./design { Design, Verdict }
import ./rounding { Multiple }
import ./specimen { Rules, Specimen }
import ./trial { Trial }

// Why a design's unfinished specimens are unfinished.
type Reason = in_progress | not_needed | deadline

fn reason_for(tried: Design, is_past_deadline: Bool) -> Reason {
  if not tried.is_undecided() { return :not_needed }
  if is_past_deadline { :deadline } else { :in_progress }
}

// How one design's seals are described. Their counts are rounded to `multiple`, but the words go by
// the exact ones.
type Wording { rules: Rules, reason: Reason, multiple: Multiple }

fn figure(count: u64) -> Text { "{count}".with_commas() }

fn Wording.progress(self, seal: Specimen) -> Text {
  confirmed = "{figure(rounding.nearest(seal.wear.confirmed, @multiple))} confirmed strokes"
  if seal.sound_at == 0 { return "{confirmed}, not checked" }
  "{confirmed}, sound at {figure(rounding.nearest(seal.sound_at, @multiple))}"
}

fn Wording.outcome(self, seal: Specimen) -> Text {
  // A specimen that has been taken out is never called running, and no other is to be refitted.
  claim if seal.is_taken_out { not result.starts_with("running") }
  claim result.starts_with("to be refitted")
    == (seal.is_taken_out and seal.is_unfinished() and @reason is :in_progress)

  match seal.state {
    :survived => "survived {seal.wear.confirmed.with_commas()} strokes"
    :leaked => {
      (low, high) = rounding.failure_range(seal, @multiple)
      doubt = if seal.surely_missed_target(@rules) { "" } else { ", perhaps past the target" }
      "failed between {figure(low)} and {figure(high)} strokes{doubt}"
    }
    :rig_fault => "stopped by a rig fault: {@progress(seal)}"
    :spoiled if seal.was_seen_fitted() => "spoiled: {@progress(seal)}"
    :spoiled => "spoiled"
    :unused => "unused spare"
    :waiting | :on_rig => @unfinished_outcome(seal)
  }
}

fn Wording.unfinished_outcome(self, seal: Specimen) -> Text {
  match @reason {
    :in_progress if seal.is_taken_out => "to be refitted: {@progress(seal)}"
    :in_progress if seal.was_seen_fitted() => "running: {@progress(seal)}"
    :in_progress => if seal.state is :waiting { "waiting for a rig" } else { "to be fitted" }
    :not_needed if seal.was_seen_fitted() => "no longer needed: {@progress(seal)}"
    :not_needed => "not needed"
    :deadline if seal.was_seen_fitted() => "stopped by the deadline: {@progress(seal)}"
    :deadline => "not started by the deadline"
  }
}

fn row(label: Str, rig: Text?, words: Str) -> List<Text> { ["  {label}", rig else "-", words] }

fn Wording.seal_lines(self, seals: [Specimen], new_spares: [Text]) -> Text {
  var rows = seals.map(seal => {
    origin = if seal.replaces is some(lost) { " (replaces {lost})" } else { "" }
    row(seal.label, seal.rig, @outcome(seal) + origin)
  })

  for label in new_spares {
    rows.push(row(label, none, "new spare, not ready until the next run"))
  }

  unicode.format_table(rows, [])
}

fn heading(tried: Design, verdict: Verdict) -> Text {
  tally = "{tried.survivors()} of {tried.places()} survived, {tried.survivors_needed} needed"

  // It's a table of one cell, so that its name is made safe to print just as a label is.
  cells: List<Text> = ["{tried.name}: {verdict.name} ({tally})"]
  unicode.format_table([cells], [])
}

// `new_spares` has a list for each design, of the spares that are only in the plan so far.
pub fn text(
  results: Trial,
  new_spares: [List<Text>],
  is_past_deadline: Bool,
  round_to: Multiple?,
) -> Text {
  require new_spares.size == results.designs.size

  rules = results.rules
  multiple = round_to else rounding.exact
  note = if round_to is none {
    ""
  } else {
    " (counts rounded to multiples of {multiple.with_commas()})"
  }

  var report = "Target: {Int(rules.target_strokes).with_commas()} strokes{note}\n"
  for index, tried in results.designs {
    wording = Wording { rules, reason: reason_for(tried, is_past_deadline), multiple }
    report.add("\n{heading(tried, tried.verdict(rules, is_past_deadline))}")
    report.add(wording.seal_lines(tried.specimens, new_spares[index]))
  }

  report
}

// Returns a line for the log about each thing that a reading, or the start of a run, has changed,
// apart from mere pumping. The worker announces an assignment, when it asks for the fitting.
pub fn news(before: Trial, after: Trial) -> List<Text> {
  var lines = List<Text>()
  for index, tried in after.designs {
    was = before.designs[index]
    for at, seal in tried.specimens {
      if was.specimens[at].state is :waiting and seal.state is :on_rig { continue }
      if was.specimens[at].state is :unused and seal.replaces is some(lost) {
        lines.push("{seal.label} replaces {lost}")
      } else if change_in(was.specimens[at], seal, after.rules) is some(change) {
        lines.push("{seal.label}: {change}")
      }
    }

    if was.is_undecided() and not tried.is_undecided() {
      lines.push("{tried.name}: {tried.verdict(after.rules, is_past_deadline: false).name}")
    }
  }

  lines
}

fn change_in(was: Specimen, seal: Specimen, rules: Rules) -> Text? {
  if seal.state != was.state {
    return Wording { rules, reason: :in_progress, multiple: rounding.exact }.outcome(seal)
  }

  if seal.sound_at != was.sound_at { return "sound at {seal.sound_at.with_commas()} strokes" }
  if not was.was_seen_fitted() or seal.wear.session == was.wear.session { return none }

  lost = seal.wear.unconfirmed - was.wear.unconfirmed
  "the counter was reset, so up to {lost.with_commas()} strokes aren't counted"
}
