// The search over floats that starts from a guess.

part of crossing

// Returns the most calls that `find_float_from_guess` can make to its function, whatever the guess
// and step. It's never more than 390.
pub fn float_guess_evaluation_limit(from: F64, to: F64, tolerance: Tolerance) -> Int fails Problem {
  claim succeeds == (from.is_finite() and to.is_finite() and is_allowed(tolerance))
  claim if succeeds {
    result <= 3 * float_evaluation_limit(from, to, tolerance) and result <= 390
  }

  3 * float_evaluation_limit(from, to, tolerance)
}

// Widens outward from `guess`, first by `step` and then twice as far each time, and closes in on
// the first bracket that it finds, as `find_float` would. `from` and `to` only fence it in, and
// needn't straddle the target. If doubling would take too many evaluations to reach them, it
// doubles for as long as it can, and then goes straight to them.
//
// It calls `f` at most `budget` times. `f` may return an infinity, but not a NaN. A failure of `f`
// ends the search, and is passed on.
pub fn find_float_from_guess<E>(
  f: fn(F64) -> F64 fails E,
  target: F64,
  from: F64,
  to: F64,
  tolerance: Tolerance,
  guess: F64,
  step: F64,
  budget: Int = unlimited,
) -> Answer<F64, F64> fails Problem | E {
  spec is_valid = not target.is_nan()
    and is_between(guess, from, to)
    and step.is_finite()
    and step > 0.0
    and float_evaluation_limit(from, to, tolerance) returns ordinary
    and budget >= min(3, ordinary)

  claim if succeeds {
    is_valid and is_true_of(result, f, target) and is_within(result, from, to)
  }

  claim if succeeds and not is_narrow(from, to, tolerance) { is_smaller(result, from, to) }
  claim if succeeds and result is :narrowed(Bracket { below, above }) {
    is_narrow(below.x, above.x, tolerance)
  }

  claim if succeeds and result is :out_of_budget(_) {
    evaluate_float.calls.size == budget < float_guess_evaluation_limit(from, to, tolerance)
  }

  claim evaluate_float.calls.size <= max(budget, 0)
  claim if float_guess_evaluation_limit(from, to, tolerance) returns limit {
    evaluate_float.calls.size <= limit
  }

  // Bad arguments cost no evaluation, the guess comes first, and no place is tried twice.
  claim before evaluate_float(_, x) { is_valid and is_between(x, from, to) }
  claim before evaluate_float(_, x) { evaluate_float.calls.size > 0 or x == guess }
  claim before evaluate_float(_, x) { is_new_place(x, from, to) }

  // A search only fails for something that's really wrong with it.
  claim if fails Problem(problem) {
    match problem {
      :bad_guess => not is_between(guess, from, to)
      :bad_step => not (step.is_finite() and step > 0.0)
      :still_widening_float(_, _) => {
        evaluate_float.calls.size == budget < float_guess_evaluation_limit(from, to, tolerance)
      }
      else => is_true_float_problem(problem, f, target, from, to, tolerance, budget)
    }
  }

  claim if fails Problem(:still_widening_float(low, high)) { is_span_tried(low, high) }

  // The first NaN ends the search, and is reported.
  claim before evaluate_float(_, _) { evaluate_float never failed }
  claim every evaluate_float(_, x) failed _ {
    is_nan_reported(f, x, if fails :nan_at_float(at) { at } else { none })
  }

  claim terminates

  float_search_for_best_from_guess(f, target, from, to, tolerance, guess, step, budget).answer
}

// The search behind `find_float_from_guess` and `find_float_best_from_guess`. Without `inline`, the
// first would be slowed down by what only the second needs.
inline fn float_search_for_best_from_guess<E>(
  f: fn(F64) -> F64 fails E,
  target: F64,
  from: F64,
  to: F64,
  tolerance: Tolerance,
  guess: F64,
  step: F64,
  budget: Int,
) -> FloatAnswerForBest fails Problem | E {
  // The limit always has room for a best point.
  claim if float_guess_evaluation_limit(from, to, tolerance) returns limit {
    evaluate_float.calls.size < limit
  }

  claim if succeeds { result.used == evaluate_float.calls.size }
  claim if succeeds { evaluate_float never failed }
  claim if succeeds and result.answer is :narrowed(bracket) | :out_of_budget(bracket) {
    is_untried_between(bracket.below.x, bracket.above.x)
  }

  ordinary_limit = float_evaluation_limit(from, to, tolerance)
  if target.is_nan() { fail Problem.nan_target }
  check_guess(from, to, guess, step)
  check_budget(budget, ordinary_limit)

  // This leaves enough of the limit for the worst narrowing and for a best point.
  room = 2 * ordinary_limit + 1
  stride = max(step, tolerance.least_stride(guess))
  match widen_float(f, target, from, to, guess, stride, room, budget) {
    :hit(point, used) => hit_at(point, used)
    :straddle(near, far, used) => {
      check_inner_limit(from, to, near.x, far.x, tolerance, ordinary_limit)
      narrowing = narrow_float(f, target, near, far, tolerance, budget - used)
      proof inner_answer_is_smaller(narrowing.answer, from, to, near.x, far.x, tolerance)
      FloatAnswerForBest { ..narrowing, used: used + narrowing.used }
    }
  }
}

fn check_guess(from: F64, to: F64, guess: F64, step: F64) fails Problem {
  if not (from <= guess <= to or to <= guess <= from) { fail :bad_guess }
  if not (step.is_finite() and step > 0.0) { fail :bad_step }
}

// Returns a stride that's within the tolerance on either side of x. A shorter one would be wasted.
fn Tolerance.least_stride(self, x: F64) -> F64 { max(@absolute, @relative * x.abs() / 2.0) }

// Only the endpoints' own limit is kept for narrowing, so narrowing from `a` to `b` has to fit it.
inline fn check_inner_limit(from: F64, to: F64, a: F64, b: F64, tolerance: Tolerance, limit: Int)
    fails Problem {
  proved require from.is_finite(), to.is_finite(), tolerance.is_valid()
  proved require is_between(a, from, to), is_between(b, from, to)
  proved require limit == float_evaluation_limit(from, to, tolerance)

  claim succeeds and float_evaluation_limit(a, b, tolerance) <= limit

  proof inner_limit_is_no_more(from, to, a, b, tolerance)
  if float_evaluation_limit(a, b, tolerance) > limit {
    rounding_widened_part(from, to, a, b, tolerance)
  }
}

// IEEE 754's rounding keeps order, so any part of a narrow bracket is narrow too. The prover can't
// see that, so callers prove that they only get here if it's false.
internal fn rounding_widened_part(
  from: F64,
  to: F64,
  a: F64,
  b: F64,
  tolerance: Tolerance,
) -> never {
  proved require is_between(a, from, to), is_between(b, from, to)
  proved require is_narrow(from, to, tolerance), not is_narrow(a, b, tolerance)

  panic("rounding makes the bracket from {a} to {b} wider than that from {from} to {to}")
}

// A bracket inside the endpoints spans no more of the grid's cells than they do.
proof fn inner_limit_is_no_more(from: F64, to: F64, a: F64, b: F64, tolerance: Tolerance) {
  require from.is_finite(), to.is_finite(), tolerance.is_valid()
  require is_between(a, from, to), is_between(b, from, to)

  claim float_evaluation_limit(a, b, tolerance) <= float_evaluation_limit(from, to, tolerance)
    or (is_narrow(from, to, tolerance) and not is_narrow(a, b, tolerance))

  grid = Grid.new(tolerance.absolute, tolerance.relative)
  (low, high) = if from <= to { (from, to) } else { (to, from) }
  (inner_low, inner_high) = if a <= b { (a, b) } else { (b, a) }
  (first, last) = (grid.floor(low), grid.ceil(high))
  (inner_first, inner_last) = (grid.floor(inner_low), grid.ceil(inner_high))
  if not is_narrow(a, b, tolerance) and not is_narrow(from, to, tolerance) {
    prove first <= inner_first <= inner_last <= last by {
      points_are_ordered(grid, first, inner_first + 1)
      points_are_ordered(grid, last, inner_last - 1)
      points_are_ordered(grid, inner_last, inner_first)
    }

    prove most_steps(inner_first, inner_last) <= most_steps(first, last)
  }
}

// What narrowing claims for a bracket inside the endpoints also holds for the endpoints.
proof fn inner_answer_is_smaller(
  answer: Answer<F64, F64>,
  from: F64,
  to: F64,
  a: F64,
  b: F64,
  tolerance: Tolerance,
) {
  require from == to or from <= a < b <= to or from >= a > b >= to
  require from.is_finite(), to.is_finite(), tolerance.is_valid(), is_within(answer, a, b)
  require if answer is :narrowed(bracket) | :out_of_budget(bracket) {
    bracket.below.x != bracket.above.x or a == b
  }

  require if a == from and b == to and not is_narrow(a, b, tolerance) { is_smaller(answer, a, b) }

  claim if not is_narrow(from, to, tolerance) { is_smaller(answer, from, to) }
}
