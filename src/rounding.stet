// Rounds counts of strokes for the report, to multiples of a step.
//
// The results are u64s, since the multiple above a count may not fit in an Int.
import ./specimen { Specimen, Strokes }

// This step leaves every count as it is.
pub const exact: Strokes = 1

// A half goes up.
pub fn nearest(count: Int, step: Strokes) -> u64 {
  require count >= 0

  (u64(count) + step / 2).round_down(step)
}

// Returns the range within which a leaked seal failed. It's rounded outward, because an end's
// nearest multiple could leave the failure outside it.
pub fn failure_range(seal: Specimen, step: Strokes) -> (u64, u64) {
  (u64(seal.sound_at).round_down(step), u64(seal.wear.at_most()).round_up(step))
}
