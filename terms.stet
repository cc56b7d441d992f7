// The terms that the searches' claims are written in. None of this runs.

part of crossing

// The answer's values are the function's own, and they hit or straddle the target.
pub spec fn is_true_of<X: Plain, Y: Ordered, E>(
  answer: Answer<X, Y>,
  f: fn(X) -> Y fails E,
  target: Y,
) -> Bool fails E {
  match answer {
    :exact(x) => f(x) == target
    :narrowed(Bracket { below, above }) | :out_of_budget(Bracket { below, above }) => {
      below.value == f(below.x) < target < f(above.x) == above.value
    }
  }
}

// The one other answer that an integer search may give: its budget ran out with a hit as the end
// that's nearer to `to`, before it knew whether that was the first hit.
pub spec fn is_stopped_on_hit<Y: Ordered, E>(
  answer: Answer<Int, Y>,
  f: fn(Int) -> Y fails E,
  target: Y,
  from: Int,
  to: Int,
) -> Bool fails E {
  :out_of_budget(Bracket { below, above }) = answer else return false
  if (below.x < above.x) == (from < to) {
    below.value == f(below.x) < target and above.value == f(above.x) == target
  } else {
    above.value == f(above.x) > target and below.value == f(below.x) == target
  }
}

pub spec fn is_within<X: Ordered, Y>(answer: Answer<X, Y>, from: X, to: X) -> Bool {
  match answer {
    :exact(x) => is_between(x, from, to)
    :narrowed(bracket) | :out_of_budget(bracket) => {
      is_between(bracket.below.x, from, to) and is_between(bracket.above.x, from, to)
    }
  }
}

// The answer is a hit, or at least one of its ends has moved off the endpoints.
pub spec fn is_smaller<X: Ordered, Y>(answer: Answer<X, Y>, from: X, to: X) -> Bool {
  match answer {
    :exact(_) => true
    :narrowed(Bracket { below, above }) | :out_of_budget(Bracket { below, above }) => {
      not (is_end(below.x, from, to) and is_end(above.x, from, to))
    }
  }
}

// The point holds the function's own value. It's the hit, or it's in the bracket and no further
// from the target than either end.
pub spec fn is_best_of<E>(
  best: Point<F64, F64>,
  answer: Answer<F64, F64>,
  f: fn(F64) -> F64 fails E,
  target: F64,
) -> Bool fails E {
  miss = (best.value - target).abs()
  best.value == f(best.x) and match answer {
    :exact(x) => identical(best, Point { x, value: f(x) })
    :narrowed(Bracket { below, above }) | :out_of_budget(Bracket { below, above }) => {
      is_between(best.x, below.x, above.x)
        and miss <= (below.value - target).abs()
        and miss <= (above.value - target).abs()
    }
  }
}

pub spec fn is_between<X: Ordered>(x: X, a: X, b: X) -> Bool { a <= x <= b or b <= x <= a }

pub spec fn is_inside<X: Ordered>(x: X, a: X, b: X) -> Bool { a < x < b or b < x < a }

pub spec fn is_end<X: Equal>(x: X, a: X, b: X) -> Bool { x == a or x == b }

// The ends, in either order, are as close as the tolerance asks or as floats can be.
pub spec fn is_narrow(a: F64, b: F64, tolerance: Tolerance) -> Bool {
  (low, high) = if a <= b { (a, b) } else { (b, a) }
  high - low <= tolerance.absolute
    or (low > 0.0 and high - low <= tolerance.relative * low)
    or (high < 0.0 and high - low <= tolerance.relative * -high)
    or low.nextafter(high) == high
}

pub spec fn is_allowed(tolerance: Tolerance) -> Bool {
  tolerance.absolute.is_finite() and tolerance.absolute >= 0.0 and 0.0 <= tolerance.relative <= 1.0
}
