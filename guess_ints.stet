// The search over integers that starts from a guess.

part of crossing

// Returns the most calls that `find_int_from_guess` can make to its function, whatever the guess
// and step. It's never more than 198.
pub fn int_guess_evaluation_limit(from: Int, to: Int) -> Int {
  claim result <= 3 * int_evaluation_limit(from, to) and result <= 198

  // Widening each side, and then narrowing, each cost at most about as much as a bisection.
  3 * int_evaluation_limit(from, to)
}

// Widens outward from `guess`, first by `step` and then twice as far each time, and bisects the
// first bracket that it finds. `from` and `to` only fence it in, and needn't straddle the target.
//
// If `f` is monotone, this finds what `find_int` does. It calls `f` at most `budget` times. A
// failure of `f` ends the search, and is passed on.
pub fn find_int_from_guess<Y: Ordered + Copy + Owned, E>(
  f: fn(Int) -> Y fails E,
  target: Y,
  from: Int,
  to: Int,
  guess: Int,
  step: Int = 1,
  budget: Int = unlimited,
) -> Answer<Int, Y> fails Problem | E {
  spec limit = int_guess_evaluation_limit(from, to)
  spec least_budget = min(3, int_evaluation_limit(from, to))
  spec is_valid =
    target == target and is_between(guess, from, to) and step > 0 and budget >= least_budget

  claim if succeeds { is_valid and is_within(result, from, to) }
  claim if succeeds {
    is_true_of(result, f, target) or is_stopped_on_hit(result, f, target, from, to)
  }

  claim if succeeds and result is :narrowed(Bracket { below, above }) {
    below.x == above.x + 1 or above.x == below.x + 1
  }

  claim if succeeds and result is :exact(x) and x != from {
    f(if from < to { x - 1 } else { x + 1 }) != target
  }

  claim if succeeds and result is :out_of_budget(_) { evaluate_int.calls.size == budget < limit }
  claim if succeeds and least_budget > 2 { is_smaller(result, from, to) }
  claim evaluate_int.calls.size <= min(limit, max(budget, 0))

  // Bad arguments cost no evaluation, the guess comes first, and no place is tried twice.
  claim before evaluate_int<Y>(_, x) { is_valid and is_between(x, from, to) }
  claim before evaluate_int<Y>(_, x) { evaluate_int.calls.size > 0 or x == guess }
  claim before evaluate_int<Y>(_, x) {
    every evaluate_int<Y>(_, earlier) returned _ { earlier != x }
  }

  // A search only fails for something that's really wrong with it.
  claim if fails Problem(problem) {
    match problem {
      :bad_guess => not is_between(guess, from, to)
      :bad_step => step <= 0
      :still_widening_int(_, _) => evaluate_int.calls.size == budget < limit
      else => is_true_int_problem(problem, f, target, from, to, budget)
    }
  }

  claim if fails Problem(:still_widening_int(low, high)) {
    (every evaluate_int<Y>(_, x) returned _ { low <= x <= high })
      and (any evaluate_int<Y>(_, x) returned _ { x == low })
      and (any evaluate_int<Y>(_, x) returned _ { x == high })
  }

  // The first NaN ends the search, and is reported.
  claim before evaluate_int<Y>(_, _) { evaluate_int never failed }
  claim every evaluate_int<Y>(_, x) failed _ {
    is_nan_reported(f, x, if fails :nan_at_int(at) { at } else { none })
  }

  claim terminates

  if is_nan(target) { fail Problem.nan_target }
  if not (min(from, to) <= guess <= max(from, to)) { fail Problem.bad_guess }
  if step <= 0 { fail Problem.bad_step }
  check_budget(budget, int_evaluation_limit(from, to))

  // These are the outermost points so far. Once `from_side` is a hit, only that side goes on.
  var from_side = evaluate_int(f, guess)
  var to_side = from_side, used = 1
  loop {
    // They hold the function's own values, and all that's been tried is between them.
    invariant from_side.value == f(from_side.x) and to_side.value == f(to_side.x)
    invariant from_side.value == target or is_same_side(from_side.value, to_side.value, target)
    invariant from <= from_side.x <= guess <= to_side.x <= to
      or from >= from_side.x >= guess >= to_side.x >= to
    invariant every evaluate_int<Y>(_, x) returned _ { is_between(x, from_side.x, to_side.x) }
    invariant any evaluate_int<Y>(_, x) returned _ { x == from_side.x }
    invariant any evaluate_int<Y>(_, x) returned _ { x == to_side.x }
    invariant evaluate_int never failed

    // Each evaluation has doubled a side's reach, or finished that side.
    invariant evaluate_int.calls.size == used and 1 <= used <= budget
    invariant used == 1 or from_side.x != to_side.x
    invariant used <= 1 + most_points(guess, from_side.x, from) + most_points(guess, to_side.x, to)
    decreases limit - used

    is_from_done = from_side.x == from
    is_to_done = to_side.x == to or from_side.value == target
    if is_from_done and is_to_done { break }
    if used == budget {
      fail Problem.still_widening_int(min(from_side.x, to_side.x), max(from_side.x, to_side.x))
    }

    used += 1
    is_to_behind = distance(guess, to_side.x) <= distance(guess, from_side.x)
    if is_from_done or (is_to_behind and not is_to_done) {
      probe = evaluate_int(f, next_outward(guess, step, to_side.x, to))
      if not is_same_side(probe.value, to_side.value, target) {
        return narrow_int(f, target, to_side, probe, budget - used)
      }

      to_side = probe
    } else {
      probe = evaluate_int(f, next_outward(guess, step, from_side.x, from))
      if probe.value != target and not is_same_side(probe.value, from_side.value, target) {
        return narrow_int(f, target, probe, from_side, budget - used)
      }

      from_side = probe
    }
  }

  if from_side.value == target { return :exact(from) }
  fail same_side_problem(from_side.value, target)
}

// Returns the point after `last` on the way from `guess` to `end`.
fn next_outward(guess: Int, step: Int, last: Int, end: Int) -> Int {
  require step > 0
  proved require is_between(last, guess, end), last != end

  claim result != last and is_between(result, last, end)
  claim most_points(guess, result, end) > most_points(guess, last, end)

  reach = if last == guess { i128(step) } else { 2 * i128(distance(guess, last)) }
  Int(if guess < end { min(guess + reach, end) } else { max(guess - reach, end) })
}

// The most points that a side can have tried by the time that it gets to `last`.
spec fn most_points(guess: Int, last: Int, end: Int) -> Int {
  distance(guess, last).bit_width() + Int(last == end)
}
