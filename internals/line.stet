// The arithmetic of a best point, which has to hold up across the whole range of floats.

import math { exact_sum }
import ../crossing { Point }

// Returns the x at which the line through two finite points reaches `target`, which is strictly
// between their values.
pub fn line_crossing(a: Point<F64, F64>, b: Point<F64, F64>, target: F64) -> F64 {
  // A step from the nearer point is at most half of the way, so it can't overflow, and a distant
  // point costs no precision.
  (near, far) = if is_nearer(b.value, a.value, target) { (b, a) } else { (a, b) }

  // A difference may overflow and a ratio may underflow, so the exponents are kept apart.
  (miss, miss_exponent) = split_difference(target, near.value)
  (rise, rise_exponent) = split_difference(far.value, near.value)
  (run, run_exponent) = split_difference(far.x, near.x)
  near.x + (miss / rise * run).ldexp(miss_exponent - rise_exponent + run_exponent)
}

// Returns a - b as a fraction and a power of two, even if it's too large for a float.
fn split_difference(a: F64, b: F64) -> (F64, Int) {
  if (a - b).is_finite() { return (a - b).frexp() }

  (fraction, exponent) = (a / 2.0 - b / 2.0).frexp()
  (fraction, exponent + 1)
}

// Returns whether `a` is strictly nearer to a finite target than `b` is, in exact arithmetic.
pub fn is_nearer(a: F64, b: F64, target: F64) -> Bool {
  claim if result { (a - target).abs() <= (b - target).abs() }
  claim if (a - target).abs() < (b - target).abs() { result }

  (a_error, b_error) = (a - target, b - target)
  if a_error.abs() != b_error.abs() { return a_error.abs() < b_error.abs() }

  // Unequal distances may have rounded or overflowed to the same float.
  (a_side, b_side) = (a_error.sign(), b_error.sign())
  exact_sum([a_side * a, -a_side * target, -b_side * b, b_side * target]) < 0.0
}
