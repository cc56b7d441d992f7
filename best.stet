// One best point, to go with a float search's answer.

part of crossing

import ./internals/line { is_nearer, line_crossing }

// `best` is the exact hit, or a point of the bracket whose value is no further from the target than
// either end's.
pub data Estimate { answer: Answer<F64, F64>, best: Point<F64, F64> }

// Returns the most calls that `find_float_best` can make to its function, which is never more than
// 131.
pub fn float_best_evaluation_limit(from: F64, to: F64, tolerance: Tolerance) -> Int fails Problem {
  claim succeeds == (from.is_finite() and to.is_finite() and is_allowed(tolerance))
  claim if succeeds { result <= 131 }

  float_evaluation_limit(from, to, tolerance) + 1
}

// Gives `find_float`'s answer, and a best point with it. If the answer is a bracket and the budget
// isn't spent, it calls `f` once more, where the line between the ends meets the target.
pub fn find_float_best<E>(
  f: fn(F64) -> F64 fails E,
  target: F64,
  from: F64,
  to: F64,
  tolerance: Tolerance,
  budget: Int = unlimited,
) -> Estimate fails Problem | E {
  claim if succeeds {
    identical(result.answer, find_float(f, target, from, to, tolerance, budget))
  }

  claim if succeeds { is_best_of(result.best, result.answer, f, target) }

  claim evaluate_float.calls.size <= max(budget, 0)
  claim if float_best_evaluation_limit(from, to, tolerance) returns limit {
    evaluate_float.calls.size <= limit
  }

  claim before evaluate_float(_, x) { is_between(x, from, to) }

  // The first NaN ends the search, and is reported.
  claim before evaluate_float(_, _) { evaluate_float never failed }
  claim every evaluate_float(_, x) failed _ {
    is_nan_reported(f, x, if fails :nan_at_float(at) { at } else { none })
  }

  claim terminates

  search = float_search_for_best(f, target, from, to, tolerance, budget)
  Estimate { answer: search.answer, best: best_point(f, target, search, budget) }
}

// Gives `find_float_from_guess`'s answer, and a best point with it, as `find_float_best` does.
// `float_guess_evaluation_limit` covers the extra call too.
pub fn find_float_best_from_guess<E>(
  f: fn(F64) -> F64 fails E,
  target: F64,
  from: F64,
  to: F64,
  tolerance: Tolerance,
  guess: F64,
  step: F64,
  budget: Int = unlimited,
) -> Estimate fails Problem | E {
  claim if succeeds {
    identical(
      result.answer,
      find_float_from_guess(f, target, from, to, tolerance, guess, step, budget),
    )
  }

  claim if succeeds { is_best_of(result.best, result.answer, f, target) }

  claim evaluate_float.calls.size <= max(budget, 0)
  claim if float_guess_evaluation_limit(from, to, tolerance) returns limit {
    evaluate_float.calls.size <= limit
  }

  claim before evaluate_float(_, x) { is_between(x, from, to) }
  claim before evaluate_float(_, x) { is_new_place(x, from, to) }

  // The first NaN ends the search, and is reported.
  claim before evaluate_float(_, _) { evaluate_float never failed }
  claim every evaluate_float(_, x) failed _ {
    is_nan_reported(f, x, if fails :nan_at_float(at) { at } else { none })
  }

  claim terminates

  search = float_search_for_best_from_guess(f, target, from, to, tolerance, guess, step, budget)
  Estimate { answer: search.answer, best: best_point(f, target, search, budget) }
}

// If the search spent the whole budget, an end has to do, since holding an evaluation back could
// have changed its answer.
fn best_point<E>(
  f: fn(F64) -> F64 fails E,
  target: F64,
  search: FloatAnswerForBest,
  budget: Int,
) -> Point<F64, F64> fails Problem | E {
  proved require is_true_of(search.answer, f, target)
  proved require is_within(search.answer, F64.min_value(), F64.max_value())
  proved require if search.answer is :exact(x) { identical(search.hit_value, f(x)) }

  claim if succeeds { is_best_of(result, search.answer, f, target) }

  Bracket { below, above } = match search.answer {
    :exact(x) => return Point { x, value: search.hit_value }
    :narrowed(bracket) | :out_of_budget(bracket) => bracket
  }

  end = if is_nearer(above.value, below.value, target) { above } else { below }
  has_line = below.value.is_finite() and above.value.is_finite()
  if not has_line or search.used >= budget { return end }

  // The crossing may round to an end, which has been evaluated already.
  x = line_crossing(below, above, target)
  if not (below.x < x < above.x or above.x < x < below.x) { return end }

  probe = evaluate_float(f, x)
  if is_nearer(probe.value, end.value, target) { probe } else { end }
}
