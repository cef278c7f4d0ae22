// Rounds counts of strokes for the report, as `--round N` asks.
//
// The results are u64s, since the multiple above a count may not fit in an Int.
import ./specimen { Rules, Specimen }
import ./truth

// The N of `--round N`.
pub type Multiple = Int where 1 <= it <= 4_294_967_295

// Rounding to this leaves every count as it is.
pub const exact: Multiple = 1

// A half goes up.
pub fn nearest(count: Int, multiple: Multiple) -> u64 {
  require count >= 0
  claim result % multiple == 0 and -multiple < 2 * (result - count) <= multiple
  claim if multiple == exact { result == count }

  (u64(count) + u64(multiple / 2)).round_down(u64(multiple))
}

// Returns the range within which a leaked seal failed. It's rounded outward, because an end's
// nearest multiple could leave the failure outside it.
pub fn failure_range(seal: Specimen, multiple: Multiple) -> (u64, u64) {
  // It's the narrowest range of multiples that covers the exact one.
  claim result.0 % multiple == 0 and 0 <= seal.sound_at - result.0 < multiple
  claim result.1 % multiple == 0
    and 0 <= result.1 - (seal.wear.confirmed + seal.wear.unconfirmed) < multiple

  // However coarse the rounding, the seal really failed within it.
  claim every real: truth.Seal {
    every rules: Rules {
      if seal.state is :leaked and truth.is_true_to(seal, real, rules) {
        result.0 <= real.life < result.1
      }
    }
  }

  (u64(seal.sound_at).round_down(u64(multiple)), u64(seal.wear.at_most()).round_up(u64(multiple)))
}
