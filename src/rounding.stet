// Rounds counts of strokes for the report, to multiples of a step.
//
// The results are u64s, since the multiple above a count may not fit in an Int.
import ./specimen { Specimen }

pub type Step = Int where 1 <= it <= 4_294_967_295

// This step leaves every count as it is.
pub const exact: Step = 1

// A half goes up.
pub fn nearest(count: Int, step: Step) -> u64 {
  require count >= 0

  (u64(count) + u64(step / 2)).round_down(u64(step))
}

// Returns the range within which a leaked seal failed. It's rounded outward, because an end's
// nearest multiple could leave the failure outside it.
pub fn failure_range(seal: Specimen, step: Step) -> (u64, u64) {
  (u64(seal.sound_at).round_down(u64(step)), u64(seal.wear.at_most()).round_up(u64(step)))
}
