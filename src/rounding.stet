// Rounds counts of strokes for the report, to multiples of a step.
//
// The results are u64s, since the multiple above a count may not fit in an Int.
import ./specimen { Rules, Specimen }
import ./truth

pub type Step = Int where 1 <= it <= 4_294_967_295

// This step leaves every count as it is.
pub const exact: Step = 1

// A half goes up.
pub fn nearest(count: Int, step: Step) -> u64 {
  require count >= 0
  claim result % step == 0 and -step < 2 * (result - count) <= step
  claim if step == exact { result == count }

  (u64(count) + u64(step / 2)).round_down(u64(step))
}

// Returns the range within which a leaked seal failed. It's rounded outward, because an end's
// nearest multiple could leave the failure outside it.
pub fn failure_range(seal: Specimen, step: Step) -> (u64, u64) {
  // It's the narrowest range of multiples that covers the exact one.
  claim result.0 % step == 0 and 0 <= seal.sound_at - result.0 < step
  claim result.1 % step == 0
    and 0 <= result.1 - (seal.wear.confirmed + seal.wear.unconfirmed) < step

  // However coarse the step, the seal really failed within it.
  claim every real: truth.Seal {
    every rules: Rules {
      if seal.state is :leaked and truth.is_true_to(seal, real, rules) {
        result.0 <= real.life < result.1
      }
    }
  }

  (u64(seal.sound_at).round_down(u64(step)), u64(seal.wear.at_most()).round_up(u64(step)))
}
