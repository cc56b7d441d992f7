// The constants, random inputs and tolerance rule that the tests share. runs.tests runs a search.
import crossing { Tolerance }
import random

pub const lowest = Int.min_value()
pub const highest = Int.max_value()

pub const tiny = F64.from_bits(1)
pub const huge = F64.max_value()
pub const infinity = F64.infinity()

pub const full = Tolerance {}
pub const fine = Tolerance { absolute: 1e-9 }
pub const coarse_absolute = Tolerance { absolute: 0.25 }
pub const coarse_relative = Tolerance { relative: 0.001 }

// A failure of the user's own function.
pub data Diverged {}

// Returns a float of either sign, whose exponent is near `scale` half of the time.
pub fn wild(edit rng: random.Rng, scale: Int) -> F64 {
  exponent = if rng.below(2) == 0 { scale - rng.below(4) } else { rng.below(2098) - 1073 }
  (2.0 * rng.float() - 1.0).ldexp(min(exponent, 1023))
}

// Gives each mix of an absolute and a relative tolerance, at sizes that matter for this range.
pub fn wild_tolerance(edit rng: random.Rng, from: F64, to: F64) -> Tolerance {
  Tolerance {
    absolute: each(0.0, (from / 2.0 - to / 2.0).abs().ldexp(-rng.below(60))),
    relative: each(0.0, rng.float().ldexp(-rng.below(60))),
  }
}

// The README's rule for a tolerance.
pub fn is_narrow(low: F64, high: F64, tolerance: Tolerance) -> Bool {
  from_zero = max(0.0, max(low, -high))
  high - low <= max(tolerance.absolute, tolerance.relative * from_zero)
    or low.nextafter(infinity) >= high
}
