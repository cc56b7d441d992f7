// The ordinary search over integers, and the bisection that both integer searches end with.

part of crossing

// Returns the most calls that `find_int` can make to its function, which is never more than 66.
pub fn int_evaluation_limit(from: Int, to: Int) -> Int {
  claim 2 <= result <= 66
  claim max(from - to, to - from) <= 1 << (result - 2)
  claim result == 2 or max(from - to, to - from) > 1 << (result - 3)

  2 + halvings(distance(from, to))
}

// Bisects the integers between `from` and `to`, which may be any Ints, in either order.
//
// If `f` is monotone, this finds the first x at which a scan from `from` toward `to` would reach or
// pass the target. It calls `f` at most `budget` times, counting the endpoints. A failure of `f`
// ends the search, and is passed on.
pub fn find_int<Y: Ordered + Copy + Owned, E>(
  f: fn(Int) -> Y fails E,
  target: Y,
  from: Int,
  to: Int,
  budget: Int = unlimited,
) -> Answer<Int, Y> fails Problem | E {
  spec limit = int_evaluation_limit(from, to)

  claim if succeeds {
    budget >= min(3, limit) and (f(from) == target or is_between(target, f(from), f(to)))
  }

  claim if succeeds {
    is_true_of(result, f, target) or is_stopped_on_hit(result, f, target, from, to)
  }

  claim if succeeds { is_within(result, from, to) }

  claim if succeeds and result is :narrowed(Bracket { below, above }) {
    below.x == above.x + 1 or above.x == below.x + 1
  }

  claim if succeeds and result is :exact(x) and x != from {
    f(from) != target and f(if from < to { x - 1 } else { x + 1 }) != target
  }

  claim if succeeds and result is :out_of_budget(_) { evaluate_int.calls.size == budget < limit }
  claim if succeeds and limit > 2 { is_smaller(result, from, to) }
  claim evaluate_int.calls.size <= min(limit, max(budget, 0))
  claim before evaluate_int<Y>(_, x) { is_between(x, from, to) }

  // Bad arguments cost no evaluation, and a hit at `from` costs only that one.
  claim if target != target or budget < min(3, limit) { evaluate_int never called }
  claim before evaluate_int<Y>(_, x) {
    if evaluate_int.calls.size == 0 { x == from } else { f(from) != target }
  }

  // A search is only refused for something that's really wrong with it.
  claim if fails Problem(problem) { is_true_int_problem(problem, f, target, from, to, budget) }

  // The first NaN ends the search, and is reported.
  claim before evaluate_int<Y>(_, _) { evaluate_int never failed }
  claim every evaluate_int<Y>(_, x) failed _ {
    is_nan_reported(f, x, if fails :nan_at_int(at) { at } else { none })
  }

  claim terminates

  if is_nan(target) { fail Problem.nan_target }
  check_budget(budget, int_evaluation_limit(from, to))

  start = evaluate_int(f, from)
  if start.value == target { return :exact(from) }
  end = evaluate_int(f, to)
  check_sides(start, end, target)

  narrow_int(f, target, start, end, budget - 2)
}

// Bisects between two points that have been evaluated, with at most `spare` more evaluations. `end`
// may be a hit, and the search looks for the one that's nearest to `start`.
fn narrow_int<Y: Ordered + Copy + Owned, E>(
  f: fn(Int) -> Y fails E,
  target: Y,
  start: Point<Int, Y>,
  end: Point<Int, Y>,
  spare: Int,
) -> Answer<Int, Y> fails Problem | E {
  proved require start.value == f(start.x) and end.value == f(end.x)
  proved require start.value < target <= end.value or start.value > target >= end.value
  proved require spare >= 0

  spec most = halvings(distance(start.x, end.x))

  claim before evaluate_int<Y>(_, x) {
    is_inside(x, start.x, end.x) and every evaluate_int<Y>(_, earlier) returned _ { earlier != x }
  }

  // A hit doesn't end the search, since there may be another that's nearer to `start`.
  var near = start, far = end, used = 0
  while distance(near.x, far.x) > 1 {
    // The bracket straddles the target with the function's own values, and shrinks at each step.
    invariant near.value == f(near.x) and far.value == f(far.x)
    invariant near.value < target <= far.value or near.value > target >= far.value
    invariant start.x <= near.x < far.x <= end.x or start.x >= near.x > far.x >= end.x
    invariant used == 0 or near.x != start.x or far.x != end.x
    invariant used > 0 or near.x == start.x and far.x == end.x

    // Nothing inside it has been tried.
    invariant every evaluate_int<Y>(_, x) returned _ { not is_inside(x, near.x, far.x) }

    // What's left of the limit is enough to finish.
    invariant evaluate_int.calls.size == used and 0 <= used <= spare
    invariant used + halvings(distance(near.x, far.x)) <= most
    decreases most - used

    if used >= spare { return :out_of_budget(bracket_of(near, far)) }

    middle = evaluate_int(f, midpoint(near.x, far.x))
    used += 1
    if is_same_side(middle.value, near.value, target) { near = middle } else { far = middle }
  }

  if far.value == target { :exact(far.x) } else { :narrowed(bracket_of(near, far)) }
}

// The claims count this helper's calls, so the search has to call `f` through it.
fn evaluate_int<Y: Ordered + Owned, E>(f: fn(Int) -> Y fails E, x: Int) -> Point<Int, Y>
    fails Problem | E {
  claim if f(x) returns value { fails == (value != value) }

  value = f(x)
  if is_nan(value) { fail Problem.nan_at_int(x) }
  Point { x, value }
}
