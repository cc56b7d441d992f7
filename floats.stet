// The ordinary search over floats, and the narrowing that every float search ends with.

part of crossing

import ./internals/brent { Brent, Sample }
import ./internals/exact { is_exactly_narrow }
import ./internals/grid { Grid, cell_is_narrow, narrow_spans_few_cells, points_are_ordered }

// How wide the final bracket may be: `absolute`, or the fraction `relative` of its distance from 0,
// whichever is more. Neighboring floats always pass, so `Tolerance {}` asks for full precision.
pub data Tolerance { absolute: F64 = 0.0, relative: F64 = 0.0 }

// A float search's answer, with the two things that a best point needs besides.
data FloatAnswerForBest {
  answer: Answer<F64, F64>,
  hit_value: F64 = 0.0,  // Only an exact hit has one. It may be -0.0 where the target is 0.0.
  used: Int,             // The evaluations that the answer took.
}

fn hit_at(point: Point<F64, F64>, used: Int) -> FloatAnswerForBest {
  FloatAnswerForBest { answer: :exact(point.x), hit_value: point.value, used }
}

// Returns the most calls that `find_float` can make to its function, which is never more than 130.
pub fn float_evaluation_limit(from: F64, to: F64, tolerance: Tolerance) -> Int fails Problem {
  claim succeeds == (from.is_finite() and to.is_finite() and is_allowed(tolerance))
  claim if succeeds { 2 <= result <= 130 }
  claim if succeeds and is_narrow(from, to, tolerance) { result == 2 }

  if not (from.is_finite() and to.is_finite()) { fail :endpoint_not_finite }
  if not tolerance.is_valid() { fail :bad_tolerance }

  (low, high) = if from <= to { (from, to) } else { (to, from) }
  if tolerance.accepts(low, high) { return 2 }

  grid = Grid.new(tolerance.absolute, tolerance.relative)
  2 + most_steps(grid.floor(low), grid.ceil(high))
}

// Returns the most steps that narrowing may take between these two points of the grid. Bisection
// can finish in half of them, so Brent's method is free to waste the rest.
fn most_steps(first: Int, last: Int) -> Int { 2 * halvings(distance(first, last)) }

// Closes in on a crossing by Brent's method. `from` and `to` may be any finite floats, in either
// order.
//
// It calls `f` at most `budget` times, counting the endpoints. `f` may return an infinity, but not
// a NaN. A failure of `f` ends the search, and is passed on.
pub fn find_float<E>(
  f: fn(F64) -> F64 fails E,
  target: F64,
  from: F64,
  to: F64,
  tolerance: Tolerance,
  budget: Int = unlimited,
) -> Answer<F64, F64> fails Problem | E {
  claim if succeeds {
    budget >= min(3, float_evaluation_limit(from, to, tolerance))
      and (f(from) == target or is_between(target, f(from), f(to)))
  }

  claim if succeeds {
    is_true_of(result, f, target) and is_within(result, from, to)
  }

  claim if succeeds and not is_narrow(from, to, tolerance) { is_smaller(result, from, to) }
  claim if succeeds and result is :narrowed(Bracket { below, above }) {
    is_narrow(below.x, above.x, tolerance)
  }

  claim if succeeds and result is :out_of_budget(_) {
    evaluate_float.calls.size == budget < float_evaluation_limit(from, to, tolerance)
  }

  claim evaluate_float.calls.size <= max(budget, 0)
  claim if float_evaluation_limit(from, to, tolerance) returns most {
    evaluate_float.calls.size <= most
  }

  claim before evaluate_float(_, x) { is_between(x, from, to) }

  // Bad arguments cost no evaluation, and a hit at `from` costs only that one.
  claim before evaluate_float(_, _) {
    not target.is_nan()
      and float_evaluation_limit(from, to, tolerance) returns most
      and budget >= min(3, most)
  }

  claim before evaluate_float(_, x) {
    if evaluate_float.calls.size == 0 { identical(x, from) } else { f(from) != target }
  }

  // A search is only refused for something that's really wrong with it.
  claim if fails Problem(problem) {
    is_true_float_problem(problem, f, target, from, to, tolerance, budget)
  }

  // The first NaN ends the search, and is reported.
  claim before evaluate_float(_, _) { evaluate_float never failed }
  claim every evaluate_float(_, x) failed _ {
    is_nan_reported(f, x, if fails :nan_at_float(at) { at } else { none })
  }

  claim terminates

  float_search_for_best(f, target, from, to, tolerance, budget).answer
}

// The search behind `find_float` and `find_float_best`. Without `inline`, the first would be slowed
// down by what only the second needs.
inline fn float_search_for_best<E>(
  f: fn(F64) -> F64 fails E,
  target: F64,
  from: F64,
  to: F64,
  tolerance: Tolerance,
  budget: Int,
) -> FloatAnswerForBest fails Problem | E {
  claim if succeeds { result.used == evaluate_float.calls.size }

  limit = float_evaluation_limit(from, to, tolerance)
  if target.is_nan() { fail Problem.nan_target }
  check_budget(budget, limit)

  start = evaluate_float(f, from)
  if start.value == target { return hit_at(start, used: 1) }
  end = evaluate_float(f, to)
  if end.value == target { return hit_at(end, used: 2) }
  check_sides(start, end, target)

  narrowing = narrow_float(f, target, start, end, tolerance, budget - 2)
  FloatAnswerForBest { ..narrowing, used: 2 + narrowing.used }
}

// Closes in between two points that have been evaluated, and whose values straddle the target, with
// at most `spare` more evaluations.
fn narrow_float<E>(
  f: fn(F64) -> F64 fails E,
  target: F64,
  start: Point<F64, F64>,
  end: Point<F64, F64>,
  tolerance: Tolerance,
  spare: Int,
) -> FloatAnswerForBest fails Problem | E {
  proved require start.value == f(start.x) and end.value == f(end.x)
  proved require start.value < target < end.value or start.value > target > end.value
  proved require start.x.is_finite(), end.x.is_finite(), tolerance.is_valid(), spare >= 0

  claim if succeeds {
    is_true_of(result.answer, f, target) and is_within(result.answer, start.x, end.x)
  }

  claim if succeeds and result.answer is :exact(x) { identical(result.hit_value, f(x)) }
  claim if succeeds and not is_narrow(start.x, end.x, tolerance) {
    is_smaller(result.answer, start.x, end.x) or (spare == 0 and result.answer is :out_of_budget(_))
  }

  claim if succeeds and result.answer is :narrowed(Bracket { below, above }) {
    is_narrow(below.x, above.x, tolerance)
  }

  // The values alone don't show this, since a function can tell 0.0 from -0.0.
  claim if succeeds and result.answer is :narrowed(bracket) | :out_of_budget(bracket) {
    bracket.below.x != bracket.above.x or start.x == end.x
  }

  claim if succeeds and result.answer is :out_of_budget(_) {
    evaluate_float.calls.size == spare < float_evaluation_limit(start.x, end.x, tolerance) - 2
  }

  claim if succeeds {
    result.used == evaluate_float.calls.size and 0 <= result.used <= spare
  }

  claim if succeeds { evaluate_float never failed }
  claim evaluate_float.calls.size <= spare
  claim evaluate_float.calls.size <= float_evaluation_limit(start.x, end.x, tolerance) - 2
  claim before evaluate_float(_, x) {
    is_inside(x, start.x, end.x) and every evaluate_float(_, earlier) returned _ { earlier != x }
  }

  claim if succeeds and result.answer is :narrowed(bracket) | :out_of_budget(bracket) {
    is_untried_between(bracket.below.x, bracket.above.x)
  }

  claim if fails Problem(problem) {
    problem is :nan_at_float(x) and is_inside(x, start.x, end.x) and f(x).is_nan()
  }

  claim before evaluate_float(_, _) { evaluate_float never failed }
  claim every evaluate_float(_, x) failed _ {
    is_nan_reported(f, x, if fails :nan_at_float(at) { at } else { none })
  }

  (from, to) = (start.x, end.x)

  // Only the grid's points are tried, and those between `first` and `last` are in the bracket.
  grid = Grid.new(tolerance.absolute, tolerance.relative)
  var low = if from <= to { start } else { end }, high = if from <= to { end } else { start }
  var first = grid.floor(low.x), last = grid.ceil(high.x)
  var brent = Brent.new(sample_of(start, target), sample_of(end, target))
  most = most_steps(first, last)
  var used = 0
  spec limit = float_evaluation_limit(from, to, tolerance)
  prove tolerance.accepts(low.x, high.x) or limit == 2 + most by {
    unfold float_evaluation_limit
    cases from <= to
  }

  while not tolerance.accepts(low.x, high.x) {
    // The bracket straddles the target with the function's own values, and shrinks at each step.
    invariant low.value < target < high.value or low.value > target > high.value
    invariant low.value == f(low.x) and high.value == f(high.x)
    invariant is_between(low.x, from, to) and is_between(high.x, from, to) and low.x <= high.x
    invariant low.x < high.x or from == to
    invariant used == 0 or not (is_end(low.x, from, to) and is_end(high.x, from, to))
    invariant used > 0 or is_narrow(from, to, tolerance) == tolerance.accepts(low.x, high.x)

    // Its ends are in the cell after `first` and the cell before `last`.
    invariant -grid.last_index() <= first < grid.last_index()
    invariant -grid.last_index() < last <= grid.last_index()
    invariant grid.point(first) <= low.x < grid.point(first + 1)
    invariant grid.point(last - 1) < high.x <= grid.point(last)

    // Nothing inside it has been tried.
    invariant every evaluate_float(_, x) returned _ { not (low.x < x < high.x) }

    // Bisection could still finish within the limit.
    invariant evaluate_float.calls.size == used and 0 <= used <= spare and used <= limit - 2
    invariant tolerance.accepts(low.x, high.x)
      or used + halvings(distance(first, last)) <= most == limit - 2
    decreases limit - used

    if i128(last) - first <= 1 {
      proof {
        points_are_ordered(grid, first + 1, last)
        cell_is_narrow(grid, tolerance.absolute, tolerance.relative, first, low.x, high.x)
      }

      rounding_broke_order(low.x, high.x, tolerance)
    }

    if used == spare {
      return FloatAnswerForBest { answer: :out_of_budget(bracket_of(low, high)), used }
    }

    // Bisection is forced whenever it would take all the evaluations that are left.
    index = if used + halvings(distance(first, last)) >= most {
      midpoint(first, last)
    } else {
      inner_index(grid, brent.propose(tolerance.width_at(brent.best.x) / 2.0), first, last)
    }

    x = grid.point(index)
    prove grid.point(index - 1) < x < grid.point(index + 1) and low.x < x < high.x by {
      points_are_ordered(grid, index - 1, index)
      points_are_ordered(grid, index, index + 1)
      points_are_ordered(grid, index, first + 1)
      points_are_ordered(grid, last - 1, index)
    }

    probe = evaluate_float(f, x)
    used += 1
    if probe.value == target { return hit_at(probe, used) }

    brent.record(sample_of(probe, target))
    if is_same_side(probe.value, low.value, target) {
      low = probe
      first = index
    } else {
      high = probe
      last = index
    }
  }

  FloatAnswerForBest { answer: :narrowed(bracket_of(low, high)), used }
}

// The claims count this helper's calls, so the search has to call `f` through it.
fn evaluate_float<E>(f: fn(F64) -> F64 fails E, x: F64) -> Point<F64, F64> fails Problem | E {
  claim if f(x) returns value { fails == value.is_nan() }

  value = f(x)
  if value.is_nan() { fail Problem.nan_at_float(x) }
  Point { x, value }
}

// IEEE 754's rounding keeps order, so a bracket that's narrow in exact arithmetic is also narrow in
// floats. The prover can't see that, so callers prove that they only get here if it's false.
internal fn rounding_broke_order(low: F64, high: F64, tolerance: Tolerance) -> never {
  proved require is_exactly_narrow(low, high, tolerance.absolute, tolerance.relative)
  proved require not is_narrow(low, high, tolerance)

  panic("the bracket from {low} to {high} only fails the tolerance because of rounding")
}

fn sample_of(point: Point<F64, F64>, target: F64) -> Sample {
  Sample { x: point.x, error: point.value - target }
}

// Returns the index of a point near `guess` that's strictly between `first` and `last`. Moving off
// the ends is also Brent's minimum step, which closes the bracket once its best end has converged.
fn inner_index(grid: Grid, guess: F64, first: Int, last: Int) -> Int {
  if guess.is_finite() {
    grid.floor(guess).clamp(first + 1, last - 1)
  } else {
    midpoint(first, last)
  }
}

// A relative tolerance above 1 is most likely a percentage, and would pass a useless bracket.
fn Tolerance.is_valid(self) -> Bool {
  0.0 <= @absolute <= F64.max_value() and 0.0 <= @relative <= 1.0
}

// Returns about how wide a finished bracket around x would be.
fn Tolerance.width_at(self, x: F64) -> F64 {
  max(@absolute, max(@relative, F64.epsilon()) * x.abs())
}

fn Tolerance.accepts(self, low: F64, high: F64) -> Bool {
  require low <= high, low.is_finite(), high.is_finite(), @is_valid()

  claim result == is_narrow(low, high, self) and result == is_narrow(high, low, self)

  // These tie the proofs' exact arithmetic to floats. Rounding can only pass a bracket that's a
  // little too wide, which at worst is by a third, among the smallest floats.
  tested claim if is_exactly_narrow(low, high, @absolute, @relative) { result }
  tested claim if result {
    is_exactly_narrow(low, high, 1.5 * @absolute, 1.5 * @relative)
  }

  gap_to_zero = if low > 0.0 { low } else if high < 0.0 { -high } else { 0.0 }
  width = high - low
  width <= @absolute or width <= @relative * gap_to_zero or low.nextafter(high) == high
}
