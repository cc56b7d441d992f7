// Finds where a function crosses a target, between two endpoints whose values lie on opposite sides
// of it.

pub module

part best, bisection, floats, guess_floats, guess_ints, terms

// The default budget, which leaves only the search's own evaluation limit.
pub const unlimited: Int = Int.max_value()

// An input of the function, with the value that the function gave for it.
pub data Point<X, Y> { x: X, value: Y }

// Two points whose values straddle the target. They're named for their values, so `below` has the
// larger x where the function is falling. What lies between them may be a crossing, a jump, or
// several of those.
pub data Bracket<X, Y> { below: Point<X, Y>, above: Point<X, Y> }

// - `exact`: the function equals the target there.
// - `narrowed`: the search finished, and neither end equals the target.
// - `out_of_budget`: the narrowest bracket that the budget paid for. In an integer search, the end
//   that's nearer to `to` may equal the target, since it isn't yet known to be the first hit.
pub type Answer<X, Y> = exact(X) | narrowed(Bracket<X, Y>) | out_of_budget(Bracket<X, Y>)

// Every search fails with this one type, so that a function can use several without catching any.
pub type Problem =
  | both_below
  | both_above
  | endpoint_not_finite
  | nan_target
  | nan_at_int(Int)  // These two hold the x for which the function gave a NaN.
  | nan_at_float(F64)
  | bad_tolerance
  | budget_below(Int)  // It holds the smallest budget that would have been accepted.
  | bad_guess
  | bad_step
  | still_widening_int(Int, Int)  // These two hold the lowest and highest x that were tried.
  | still_widening_float(F64, F64)

Problem is Shown {
  fn text(self) -> Text {
    match self {
      :both_below => "the function is below the target at both endpoints"
      :both_above => "the function is above the target at both endpoints"
      :endpoint_not_finite => "an endpoint is infinite or NaN"
      :nan_target => "the target is NaN"
      :nan_at_int(x) => "the function is NaN at {x}"
      :nan_at_float(x) => "the function is NaN at {x}"
      :bad_tolerance => "a tolerance has to be finite and at least 0, and a relative one at most 1"
      :budget_below(least) => "the budget has to be at least {least} evaluations"
      :bad_guess => "the guess is NaN or outside the endpoints"
      :bad_step => "the step has to be finite and above 0"
      :still_widening_int(low, high) => "the budget ran out after widening from {low} to {high}"
      :still_widening_float(low, high) => "the budget ran out after widening from {low} to {high}"
    }
  }
}

// Returns the smaller x of the two ends.
pub fn Bracket.low<X: Ordered + Plain, Y>(self) -> X {
  claim if @below.x <= @above.x { result == @below.x }
  claim if @above.x <= @below.x { result == @above.x }

  if @below.x < @above.x { @below.x } else { @above.x }
}

// Returns the larger x of the two ends.
pub fn Bracket.high<X: Ordered + Plain, Y>(self) -> X {
  claim if @below.x <= @above.x { result == @above.x }
  claim if @above.x <= @below.x { result == @below.x }

  if @below.x < @above.x { @above.x } else { @below.x }
}

// Returns the most calls that `find_int` can make to its function, which is never more than 66.
pub fn int_evaluation_limit(from: Int, to: Int) -> Int {
  claim 2 <= result <= 66
  claim max(from - to, to - from) <= 1 << (result - 2)
  claim result == 2 or max(from - to, to - from) > 1 << (result - 3)

  2 + halvings(distance(from, to))
}

// Bisects the integers between `from` and `to`, which may be any Ints, in either order.
//
// If `f` is monotone, this finds the first x at which a scan from `from` toward `to` would reach or
// pass the target. It calls `f` at most `budget` times, counting the endpoints. A failure of `f`
// ends the search, and is passed on.
pub fn find_int<Y: Ordered + Copy + Owned, E>(
  f: fn(Int) -> Y fails E,
  target: Y,
  from: Int,
  to: Int,
  budget: Int = unlimited,
) -> Answer<Int, Y> fails Problem | E {
  spec limit = int_evaluation_limit(from, to)

  claim if succeeds {
    budget >= min(3, limit) and (f(from) == target or is_between(target, f(from), f(to)))
  }

  claim if succeeds {
    is_true_of(result, f, target) or is_stopped_on_hit(result, f, target, from, to)
  }

  claim if succeeds { is_within(result, from, to) }

  claim if succeeds and result is :narrowed(Bracket { below, above }) {
    below.x == above.x + 1 or above.x == below.x + 1
  }

  claim if succeeds and result is :exact(x) and x != from {
    f(from) != target and f(if from < to { x - 1 } else { x + 1 }) != target
  }

  claim if succeeds and result is :out_of_budget(_) { evaluate_int.calls.size == budget < limit }
  claim if succeeds and limit > 2 { is_smaller(result, from, to) }
  claim evaluate_int.calls.size <= min(limit, max(budget, 0))
  claim before evaluate_int<Y>(_, x) { is_between(x, from, to) }

  // Bad arguments cost no evaluation, and a hit at `from` costs only that one.
  claim if target != target or budget < min(3, limit) { evaluate_int never called }
  claim before evaluate_int<Y>(_, x) {
    if evaluate_int.calls.size == 0 { x == from } else { f(from) != target }
  }

  // A search is only refused for something that's really wrong with it.
  claim if fails Problem(problem) {
    match problem {
      :both_below => f(from) < target and f(to) < target
      :both_above => f(from) > target and f(to) > target
      :nan_target => target != target
      :nan_at_int(x) => is_between(x, from, to) and f(x) != f(x)
      :budget_below(least) => budget < least == min(3, limit)
      else => false
    }
  }

  // The first NaN ends the search, and is reported.
  claim before evaluate_int<Y>(_, _) { evaluate_int never failed }
  claim every evaluate_int<Y>(_, x) failed _ {
    if f(x) returns value { fails :nan_at_int(x) and value != value }
  }

  claim terminates

  if is_nan(target) { fail Problem.nan_target }
  check_budget(budget, int_evaluation_limit(from, to))

  start = evaluate_int(f, from)
  if start.value == target { return :exact(from) }
  end = evaluate_int(f, to)
  check_sides(start, end, target)

  narrow_int(f, target, start, end, budget - 2)
}

// Bisects between two points that have been evaluated, with at most `spare` more evaluations. `end`
// may be a hit, and the search looks for the one that's nearest to `start`.
fn narrow_int<Y: Ordered + Copy + Owned, E>(
  f: fn(Int) -> Y fails E,
  target: Y,
  start: Point<Int, Y>,
  end: Point<Int, Y>,
  spare: Int,
) -> Answer<Int, Y> fails Problem | E {
  proved require start.value == f(start.x) and end.value == f(end.x)
  proved require start.value < target <= end.value or start.value > target >= end.value
  proved require spare >= 0

  spec most = halvings(distance(start.x, end.x))

  claim before evaluate_int<Y>(_, x) {
    is_inside(x, start.x, end.x) and every evaluate_int<Y>(_, earlier) returned _ { earlier != x }
  }

  // A hit doesn't end the search, since there may be another that's nearer to `start`.
  var near = start, far = end, used = 0
  while distance(near.x, far.x) > 1 {
    // The bracket straddles the target with the function's own values, and shrinks at each step.
    invariant near.value == f(near.x) and far.value == f(far.x)
    invariant near.value < target <= far.value or near.value > target >= far.value
    invariant start.x <= near.x < far.x <= end.x or start.x >= near.x > far.x >= end.x
    invariant used == 0 or near.x != start.x or far.x != end.x
    invariant used > 0 or near.x == start.x and far.x == end.x

    // Nothing inside it has been tried.
    invariant every evaluate_int<Y>(_, x) returned _ { not is_inside(x, near.x, far.x) }

    // What's left of the limit is enough to finish.
    invariant evaluate_int.calls.size == used and 0 <= used <= spare
    invariant used + halvings(distance(near.x, far.x)) <= most
    decreases most - used

    if used >= spare { return :out_of_budget(bracket_of(near, far)) }

    middle = evaluate_int(f, midpoint(near.x, far.x))
    used += 1
    if is_same_side(middle.value, near.value, target) { near = middle } else { far = middle }
  }

  if far.value == target { :exact(far.x) } else { :narrowed(bracket_of(near, far)) }
}

// The claims count this helper's calls, so the search has to call `f` through it.
fn evaluate_int<Y: Ordered + Owned, E>(f: fn(Int) -> Y fails E, x: Int) -> Point<Int, Y>
    fails Problem | E {
  claim if f(x) returns value { fails == (value != value) }

  value = f(x)
  if is_nan(value) { fail Problem.nan_at_int(x) }
  Point { x, value }
}

// A NaN is the one value that doesn't equal itself, so this works for any type that may hold one.
fn is_nan<Y: Equal>(value: Y) -> Bool { value != value }

fn is_same_side<Y: Ordered>(a: Y, b: Y, target: Y) -> Bool {
  (a < target and b < target) or (a > target and b > target)
}

// The endpoints take two evaluations, and it takes a third to answer with a smaller bracket.
fn check_budget(budget: Int, limit: Int) fails Problem {
  least = min(3, limit)
  if budget < least { fail Problem.budget_below(least) }
}

fn check_sides<X, Y: Ordered>(a: Point<X, Y>, b: Point<X, Y>, target: Y) fails Problem {
  if is_same_side(a.value, b.value, target) { fail same_side_problem(a.value, target) }
}

fn same_side_problem<Y: Ordered>(value: Y, target: Y) -> Problem {
  if value < target { :both_below } else { :both_above }
}

fn bracket_of<X, Y: Ordered>(take a: Point<X, Y>, take b: Point<X, Y>) -> Bracket<X, Y> {
  if a.value < b.value { Bracket { below: a, above: b } } else { Bracket { below: b, above: a } }
}

// The distance between two Ints may not fit in an Int, and nor may their sum.
fn distance(a: Int, b: Int) -> u64 { u64((i128(a) - b).abs()) }

fn midpoint(a: Int, b: Int) -> Int { Int((i128(a) + b) / 2) }

// Returns how many bisections it can take to get from this many gaps down to one.
fn halvings(gaps: u64) -> Int {
  if gaps <= 1 { 0 } else { (gaps - 1).bit_width() }
}
