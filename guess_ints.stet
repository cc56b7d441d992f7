// The search over integers that starts from a guess.

part of crossing

// Returns the most calls that `find_int_from_guess` can make to its function, whatever the guess
// and step. It's never more than 198.
pub fn int_guess_evaluation_limit(from: Int, to: Int) -> Int {
  // Widening each side, and then narrowing, each cost at most about as much as a bisection.
  3 * int_evaluation_limit(from, to)
}

// Widens outward from `guess`, first by `step` and then twice as far each time, and bisects the
// first bracket that it finds. `from` and `to` only fence it in, and needn't straddle the target.
//
// If `f` is monotone, this finds what `find_int` does. It calls `f` at most `budget` times. A
// failure of `f` ends the search, and is passed on.
pub fn find_int_from_guess<Y: Ordered + Copy + Owned, E>(
  f: fn(Int) -> Y fails E,
  target: Y,
  from: Int,
  to: Int,
  guess: Int,
  step: Int = 1,
  budget: Int = unlimited,
) -> Answer<Int, Y> fails Problem | E {
  if is_nan(target) { fail Problem.nan_target }
  if not (min(from, to) <= guess <= max(from, to)) { fail Problem.bad_guess }
  if step <= 0 { fail Problem.bad_step }
  check_budget(budget, int_evaluation_limit(from, to))

  // These are the outermost points so far. Once `from_side` is a hit, only that side goes on.
  var from_side = evaluate_int(f, guess)
  var to_side = from_side, used = 1
  loop {
    is_from_done = from_side.x == from
    is_to_done = to_side.x == to or from_side.value == target
    if is_from_done and is_to_done { break }
    if used == budget {
      fail Problem.still_widening_int(min(from_side.x, to_side.x), max(from_side.x, to_side.x))
    }

    used += 1
    is_to_behind = distance(guess, to_side.x) <= distance(guess, from_side.x)
    if is_from_done or (is_to_behind and not is_to_done) {
      probe = evaluate_int(f, next_outward(guess, step, to_side.x, to))
      if not is_same_side(probe.value, to_side.value, target) {
        return narrow_int(f, target, to_side, probe, budget - used)
      }

      to_side = probe
    } else {
      probe = evaluate_int(f, next_outward(guess, step, from_side.x, from))
      if probe.value != target and not is_same_side(probe.value, from_side.value, target) {
        return narrow_int(f, target, probe, from_side, budget - used)
      }

      from_side = probe
    }
  }

  if from_side.value == target { return :exact(from) }
  fail same_side_problem(from_side.value, target)
}

// Returns the point after `last` on the way from `guess` to `end`.
fn next_outward(guess: Int, step: Int, last: Int, end: Int) -> Int {
  reach = if last == guess { i128(step) } else { 2 * i128(distance(guess, last)) }
  Int(if guess < end { min(guess + reach, end) } else { max(guess - reach, end) })
}
