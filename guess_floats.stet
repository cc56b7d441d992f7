// The search over floats that starts from a guess.

part of crossing

import ./internals/strides { Strides }

// Returns the most calls that `find_float_from_guess` can make to its function, whatever the guess
// and step. It's never more than 390.
pub fn float_guess_evaluation_limit(from: F64, to: F64, tolerance: Tolerance) -> Int fails Problem {
  3 * float_evaluation_limit(from, to, tolerance)
}

// Widens outward from `guess`, first by `step` and then twice as far each time, and closes in on
// the first bracket that it finds, as `find_float` would. `from` and `to` only fence it in, and
// needn't straddle the target.
//
// It calls `f` at most `budget` times. `f` may return an infinity, but not a NaN. A failure of `f`
// ends the search, and is passed on.
pub fn find_float_from_guess<E>(
  f: fn(F64) -> F64 fails E,
  target: F64,
  from: F64,
  to: F64,
  tolerance: Tolerance,
  guess: F64,
  step: F64,
  budget: Int = unlimited,
) -> Answer<F64, F64> fails Problem | E {
  ordinary_limit = float_evaluation_limit(from, to, tolerance)
  if target.is_nan() { fail Problem.nan_target }
  if not (from <= guess <= to or to <= guess <= from) { fail Problem.bad_guess }
  if not (step.is_finite() and step > 0.0) { fail Problem.bad_step }
  check_budget(budget, ordinary_limit)

  // Narrowing may need all that an ordinary search has after its endpoints. Widening gets the rest.
  most = float_guess_evaluation_limit(from, to, tolerance) - (ordinary_limit - 2)

  // A zero takes the sign of an endpoint that it equals, so that one evaluation does for both.
  start = evaluate_float(f, if guess == from { from } else if guess == to { to } else { guess })
  if start.value == target { return :exact(start.x) }

  // These are the outermost points so far.
  var from_side = start, to_side = start, used = 1
  stride = max(step, tolerance.least_stride(guess))
  var from_strides = Strides.new(guess, stride, from), to_strides = Strides.new(guess, stride, to)
  loop {
    is_from_done = from_side.x.bits() == from.bits()
    is_to_done = to_side.x.bits() == to.bits()
    if is_from_done and is_to_done { fail same_side_problem(start.value, target) }
    if used == budget {
      fail Problem.still_widening_float(min(from_side.x, to_side.x), max(from_side.x, to_side.x))
    }

    // A crossing is likeliest near the guess, so the first half of the evaluations always double.
    // The rest are spread evenly over the points that remain, if there are too many to try.
    var skipped = 0
    if used >= most / 2 {
      from_points = if is_from_done { 0 } else { from_strides.points_left() }
      to_points = if is_to_done { 0 } else { to_strides.points_left() }
      skipped = (from_points + to_points - 1) / (most - used)
    }

    is_to_behind = to_strides.doublings <= from_strides.doublings
    is_toward_to = is_from_done or (is_to_behind and not is_to_done)
    (last, end) = if is_toward_to { (to_side, to) } else { (from_side, from) }
    edit strides = if is_toward_to { to_strides } else { from_strides }
    strides.skip(skipped)

    // The endpoints are forced once they'd take all of widening's evaluations that are left.
    can_spare = used + Int(not is_from_done) + Int(not is_to_done) < most
    proposed = strides.point()
    x = if can_spare and (last.x < proposed < end or end < proposed < last.x) {
      proposed
    } else {
      end
    }

    strides.move_past(x)

    probe = evaluate_float(f, x)
    used += 1
    if probe.value == target { return :exact(x) }
    if not is_same_side(probe.value, last.value, target) {
      (near, far) = if is_toward_to { (last, probe) } else { (probe, last) }
      return narrow_float(f, target, near, far, tolerance, budget - used)
    }

    if is_toward_to { to_side = probe } else { from_side = probe }
  }
}

// Returns a stride that's within the tolerance on either side of x. A shorter one would be wasted.
fn Tolerance.least_stride(self, x: F64) -> F64 { max(@absolute, @relative * x.abs() / 2.0) }
