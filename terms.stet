// The terms that the searches' claims are written in. None of this runs.

part of crossing

// The answer's values are the function's own, and they hit or straddle the target.
pub spec fn is_true_of<X: Plain, Y: Ordered, E>(
  answer: Answer<X, Y>,
  f: fn(X) -> Y fails E,
  target: Y,
) -> Bool fails E {
  match answer {
    :exact(x) => f(x) == target
    :narrowed(Bracket { below, above }) | :out_of_budget(Bracket { below, above }) => {
      below.value == f(below.x) < target < f(above.x) == above.value
    }
  }
}

// The one other answer that an integer search may give: its budget ran out with a hit as the end
// that's nearer to `to`, before it knew whether that was the first hit.
pub spec fn is_stopped_on_hit<Y: Ordered, E>(
  answer: Answer<Int, Y>,
  f: fn(Int) -> Y fails E,
  target: Y,
  from: Int,
  to: Int,
) -> Bool fails E {
  :out_of_budget(Bracket { below, above }) = answer else return false
  if (below.x < above.x) == (from < to) {
    below.value == f(below.x) < target and above.value == f(above.x) == target
  } else {
    above.value == f(above.x) > target and below.value == f(below.x) == target
  }
}

pub spec fn is_within<X: Ordered, Y>(answer: Answer<X, Y>, from: X, to: X) -> Bool {
  match answer {
    :exact(x) => is_between(x, from, to)
    :narrowed(bracket) | :out_of_budget(bracket) => {
      is_between(bracket.below.x, from, to) and is_between(bracket.above.x, from, to)
    }
  }
}

// The answer is a hit, or at least one of its ends has moved off the endpoints.
pub spec fn is_smaller<X: Ordered, Y>(answer: Answer<X, Y>, from: X, to: X) -> Bool {
  match answer {
    :exact(_) => true
    :narrowed(Bracket { below, above }) | :out_of_budget(Bracket { below, above }) => {
      not (is_end(below.x, from, to) and is_end(above.x, from, to))
    }
  }
}

// The point holds the function's own value. It's the hit, or it's in the bracket and no further
// from the target than either end.
pub spec fn is_best_of<E>(
  best: Point<F64, F64>,
  answer: Answer<F64, F64>,
  f: fn(F64) -> F64 fails E,
  target: F64,
) -> Bool fails E {
  miss = (best.value - target).abs()
  best.value == f(best.x) and match answer {
    :exact(x) => identical(best, Point { x, value: f(x) })
    :narrowed(Bracket { below, above }) | :out_of_budget(Bracket { below, above }) => {
      is_between(best.x, below.x, above.x)
        and miss <= (below.value - target).abs()
        and miss <= (above.value - target).abs()
    }
  }
}

pub spec fn is_between<X: Ordered>(x: X, a: X, b: X) -> Bool { a <= x <= b or b <= x <= a }

pub spec fn is_inside<X: Ordered>(x: X, a: X, b: X) -> Bool { a < x < b or b < x < a }

pub spec fn is_end<X: Equal>(x: X, a: X, b: X) -> Bool { x == a or x == b }

// The ends, in either order, are as close as the tolerance asks or as floats can be.
pub spec fn is_narrow(a: F64, b: F64, tolerance: Tolerance) -> Bool {
  (low, high) = if a <= b { (a, b) } else { (b, a) }
  high - low <= tolerance.absolute
    or (low > 0.0 and high - low <= tolerance.relative * low)
    or (high < 0.0 and high - low <= tolerance.relative * -high)
    or low.nextafter(high) == high
}

pub spec fn is_allowed(tolerance: Tolerance) -> Bool {
  tolerance.absolute.is_finite() and tolerance.absolute >= 0.0 and 0.0 <= tolerance.relative <= 1.0
}

// What a failed evaluation at x means: unless `f` itself failed, it gave a NaN, and the search's
// Problem holds that very x.
spec fn is_nan_reported<X: Plain, Y: Equal, E>(f: fn(X) -> Y fails E, x: X, reported: X?) -> Bool {
  if f(x) returns value { value != value and reported is some(at) and identical(at, x) }
}

// A float search hasn't tried this place yet. Endpoints of 0.0 and -0.0 are two places.
spec fn is_new_place(x: F64, from: F64, to: F64) -> Bool {
  every evaluate_float(_, earlier) returned _ {
    earlier != x or (from == to and not identical(earlier, x))
  }
}

// A float search hasn't tried any place that's strictly between these two.
spec fn is_untried_between(a: F64, b: F64) -> Bool {
  every evaluate_float(_, x) returned _ { not is_inside(x, a, b) }
}

// These are the lowest and highest places that a float search has tried.
spec fn is_span_tried(low: F64, high: F64) -> Bool {
  (every evaluate_float(_, x) returned _ { low <= x <= high })
    and (any evaluate_float(_, x) returned _ { x == low })
    and (any evaluate_float(_, x) returned _ { x == high })
}

// What's really wrong with a search that fails with this problem, for the problems that integers
// and floats share.
spec fn is_true_problem<X: Plain, Y: Ordered, E>(
  problem: Problem,
  f: fn(X) -> Y fails E,
  target: Y,
  from: X,
  to: X,
) -> Bool fails E {
  match problem {
    :both_below => f(from) < target and f(to) < target
    :both_above => f(from) > target and f(to) > target
    :nan_target => target != target
    else => false
  }
}

// This adds the other problems that both integer searches may give.
spec fn is_true_int_problem<Y: Ordered, E>(
  problem: Problem,
  f: fn(Int) -> Y fails E,
  target: Y,
  from: Int,
  to: Int,
  budget: Int,
) -> Bool fails E {
  match problem {
    :nan_at_int(x) => is_between(x, from, to) and f(x) != f(x)
    :budget_below(least) => budget < least == min(3, int_evaluation_limit(from, to))
    else => is_true_problem(problem, f, target, from, to)
  }
}

// And this adds those that both float searches may give.
spec fn is_true_float_problem<E>(
  problem: Problem,
  f: fn(F64) -> F64 fails E,
  target: F64,
  from: F64,
  to: F64,
  tolerance: Tolerance,
  budget: Int,
) -> Bool fails Problem | E {
  match problem {
    :endpoint_not_finite => not (from.is_finite() and to.is_finite())
    :nan_at_float(x) => is_between(x, from, to) and f(x).is_nan()
    :bad_tolerance => not is_allowed(tolerance)
    :budget_below(least) => budget < least == min(3, float_evaluation_limit(from, to, tolerance))
    else => is_true_problem(problem, f, target, from, to)
  }
}
