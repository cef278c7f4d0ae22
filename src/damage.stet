// Finds counts that no real trial can have.
import ./design { Design }
import ./specimen { Rules, Specimen }
import ./trial { Trial }

// A few counts of this size can still be added up. A real one would take over 100 million resets of
// a counter, each of which lost the most strokes that it can.
const max_count = 1_000_000_000_000_000_000

pub table Damage   | message: LogLine {
  past_target      | "more confirmed strokes than the target"
  past_check       | "more confirmed strokes than its last leak check allows"
  too_large        | "a count that's too large to work with"
  impossible_check | "a leak check at a count that it can't have had"
}

pub fn in_seal(seal: Specimen, rules: Rules) -> Damage? {
  claim never panics

  counts = seal.wear
  if counts.confirmed > rules.target_strokes { return :past_target }
  if counts.confirmed - seal.sound_at > rules.check_every_strokes { return :past_check }
  if counts.unconfirmed > max_count or counts.ordered > max_count { return :too_large }
  if not 0 <= seal.sound_at_most <= counts.at_most() { return :impossible_check }
  none
}

pub spec fn is_absent_from(results: Trial) -> Bool {
  every tried in results.designs {
    every seal in tried.specimens { in_seal(seal, results.rules) is none }
  }
}

// Returns the label of the first seal that has an impossible count, and what that is.
pub fn find(results: Trial) -> (Text, Damage)? {
  claim (result is none) == is_absent_from(results)

  for tried in results.designs {
    for seal in tried.specimens {
      if in_seal(seal, results.rules) is some(found) { return (seal.label, found) }
    }
  }

  none
}

// The seal's counts are ones that the program itself may make. They're possible now, and will still
// be once its rig has carried out its highest order.
pub spec fn counts_can_arise(seal: Specimen, rules: Rules) -> Bool {
  furthest = seal.wear.confirmed + seal.wear.ordered - seal.wear.seen
  furthest <= rules.target_strokes
    and furthest <= seal.sound_at + rules.check_every_strokes
    and 0 <= seal.sound_at_most <= seal.wear.confirmed + seal.wear.unconfirmed
}

pub spec fn all_counts_can_arise(designs: [Design], rules: Rules) -> Bool {
  every tried in designs {
    every seal in tried.specimens { counts_can_arise(seal, rules) }
  }
}

// A change adds no damage: if all the counts could arise before it, they still can.
pub spec fn adds_none(before: [Design], after: [Design], rules: Rules) -> Bool {
  if all_counts_can_arise(before, rules) { all_counts_can_arise(after, rules) } else { true }
}

// `Trial.new` claims that all its counts can arise, and each method that changes a trial claims
// `adds_none`. So the program's own counts are never taken for damage, short of `max_count`
// strokes in doubt.
pub proof fn real_counts_are_accepted(seal: Specimen, rules: Rules) {
  require counts_can_arise(seal, rules) and seal.wear.unconfirmed <= max_count
  claim in_seal(seal, rules) is none
}
