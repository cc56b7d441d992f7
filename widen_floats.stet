// How a float search widens outward from its guess, until it has something to narrow.

part of crossing

import ./internals/strides { Strides }

// What widening found, and how many evaluations it took. A straddle's two points are in order from
// `from` to `to`.
type Widened = hit(Point<F64, F64>, Int) | straddle(Point<F64, F64>, Point<F64, F64>, Int)

// One side of the guess. `last` is its outermost point so far, and `end` is its endpoint.
type Side { last: Point<F64, F64>, end: F64, strides: Strides }

// Tries the guess, and then points further and further out, until one hits or passes the target.
// The sides take turns, and each doubles its stride for as long as `room`, which is the most
// evaluations that widening may take, would still leave one for each endpoint that isn't reached.
inline fn widen_float<E>(
  f: fn(F64) -> F64 fails E,
  target: F64,
  from: F64,
  to: F64,
  guess: F64,
  stride: F64,
  room: Int,
  budget: Int,
) -> Widened fails Problem | E {
  proved require not target.is_nan(), is_between(guess, from, to), room >= 3, budget >= 1

  claim evaluate_float.calls.size <= min(room, budget)
  claim if succeeds and result is :hit(_, used) | :straddle(_, _, used) {
    used == evaluate_float.calls.size and 1 <= used <= min(room, budget)
  }

  claim if succeeds { evaluate_float never failed }
  claim if succeeds and result is :hit(point, _) {
    identical(point.value, f(point.x)) and point.value == target and is_between(point.x, from, to)
  }

  claim if succeeds and result is :straddle(near, far, _) {
    near.value == f(near.x) and far.value == f(far.x) and is_inside(target, near.value, far.value)
  }

  // A straddle is inside the endpoints, and only as wide as they are if it cost two evaluations.
  claim if succeeds and result is :straddle(near, far, used) {
    (from <= near.x <= far.x <= to or from >= near.x >= far.x >= to)
      and (near.x != far.x or from == to)
      and (near.x != from or far.x != to or used == 2)
      and is_untried_between(near.x, far.x)
  }

  claim if fails Problem(problem) {
    match problem {
      :nan_at_float(x) => is_between(x, from, to) and f(x).is_nan()
      :still_widening_float(low, high) => {
        evaluate_float.calls.size == budget < room and is_span_tried(low, high)
      }
      else => is_true_problem(problem, f, target, from, to)
    }
  }

  // A zero takes the sign of an endpoint that it equals, so that one evaluation does for both.
  start = evaluate_float(f, if guess == from { from } else if guess == to { to } else { guess })
  if start.value == target { return :hit(start, 1) }

  var from_side = Side { last: start, end: from, strides: Strides.new(guess, stride, from) }
  var to_side = Side { last: start, end: to, strides: Strides.new(guess, stride, to) }
  var used = 1
  loop {
    spec near = from_side.last
    spec far = to_side.last

    // The outermost points hold the function's own values, on the guess's side of the target.
    invariant near.value == f(near.x) and far.value == f(far.x)
    invariant is_same_side(near.value, start.value, target)
    invariant is_same_side(far.value, start.value, target)

    // They're inside the endpoints, and all that's been tried is between them.
    invariant identical(from_side.end, from) and identical(to_side.end, to)
    invariant from <= near.x <= far.x <= to or from >= near.x >= far.x >= to
    invariant near.x != from or identical(near.x, from)
    invariant far.x != to or identical(far.x, to) or from == to
    invariant every evaluate_float(_, x) returned _ { is_between(x, near.x, far.x) }
    invariant any evaluate_float(_, x) returned _ { x == near.x }
    invariant any evaluate_float(_, x) returned _ { x == far.x }
    invariant evaluate_float never failed
    invariant used == 1 or near.x != far.x or (from == to and identical(far.x, to))
    invariant used > 1 or every evaluate_float(_, x) returned _ { identical(x, far.x) }

    // There are still enough evaluations to try both endpoints.
    invariant evaluate_float.calls.size == used and 1 <= used <= budget
    invariant used + Int(not identical(near.x, from)) + Int(not identical(far.x, to)) <= room
    decreases room - used

    if from_side.is_done() and to_side.is_done() { fail same_side_problem(start.value, target) }
    if used == budget {
      (a, b) = (from_side.last.x, to_side.last.x)
      fail Problem.still_widening_float(min(a, b), max(a, b))
    }

    can_double = used + Int(not from_side.is_done()) + Int(not to_side.is_done()) < room
    is_toward_to = to_side.goes_before(from_side)
    edit side = if is_toward_to { to_side } else { from_side }
    probe = evaluate_float(f, side.next_x(can_double))
    used += 1

    if probe.value == target { return :hit(probe, used) }
    if not is_same_side(probe.value, side.last.value, target) {
      (first, second) = if is_toward_to { (side.last, probe) } else { (probe, side.last) }
      return :straddle(first, second, used)
    }

    side.last = probe
  }
}

// The bits are compared, since a search from one zero to the other has to try both.
fn Side.is_done(self) -> Bool { @last.x.bits() == @end.bits() }

// Of two sides that aren't done, the one that has doubled less goes next. This one wins a tie.
fn Side.goes_before(self, other: Side) -> Bool {
  other.is_done() or (@strides.doublings <= other.strides.doublings and not @is_done())
}

// Returns the next doubling's point, or the endpoint if that point isn't short of it, or if there's
// no room to double.
inline fn Side.next_x(edit self, can_double: Bool) -> F64 {
  doubled = @strides.point()
  is_short = @last.x < doubled < @end or @end < doubled < @last.x
  x = if can_double and is_short { doubled } else { @end }
  @strides.move_past(x)
  x
}
