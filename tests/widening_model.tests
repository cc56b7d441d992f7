// Compares float widening with a model of its rule, which shares no code with it.
import crossing { Tolerance, float_evaluation_limit }
import random
import ./helpers { coarse_relative, fine, full }
import ./runs { FloatSearch, wild_guess_search }

// The model: every point that widening tries, if it never meets the target.
fn widening(search: FloatSearch) -> List<F64> {
  (from, to) = (search.from, search.to)
  guess = search.guess else panic("there's no guess")
  room = 2 * float_evaluation_limit(from, to, search.tolerance) + 1
  var points: List<F64> = [guess], doublings = 0
  while not (points.has(from) and points.has(to)) {
    for end in [to, from] {
      x = doubled_point(search, guess, doublings, end)
      if points.has(x) or points.has(end) { continue }

      unreached = [to, from].count(endpoint => not points.has(endpoint))
      points.push(if room - points.size == unreached { end } else { x })
    }

    doublings += 1
  }

  points
}

// Returns the point that's this many doublings of the step from the guess, stopping at `end`.
fn doubled_point(search: FloatSearch, guess: F64, doublings: Int, end: F64) -> F64 {
  least = max(search.tolerance.absolute, search.tolerance.relative * guess.abs() / 2.0)
  step = max(search.step, least).copysign(end - guess)
  x = if step.ldexp(doublings).is_finite() {
    guess + step.ldexp(doublings)
  } else {
    2.0 * (guess / 2.0 + step.ldexp(doublings - 1))
  }

  x.clamp(min(guess, end), max(guess, end))
}

test "it passes over no doubling, until the endpoints take the last of its room" (seed: u64) {
  var rng = random.new(seed)
  (from, to) = (-rng.float().ldexp(rng.below(300)), rng.float().ldexp(rng.below(300)))
  search = FloatSearch {
    from,
    to,
    tolerance: each(full, fine, coarse_relative),
    guess: each(from, 0.0, min(to, 1.0)),
    step: 1.0 + rng.float(),
  }

  expect search.run(_ => 1.0, 0.0).tried == widening(search)
}

test "it widens by the same rule at any scale" (seed: u64) {
  var rng = random.new(seed)
  search = wild_guess_search(edit rng)
  expect search.run(_ => 1.0, 0.0).tried == widening(search)
}

// Random endpoints are seldom on a doubling, or just where the room runs out.
test "it widens by the same rule wherever an endpoint falls among the doublings" {
  step = each(1.0, 3.0)
  (near, far) = (each(1.0, -99_999.0), (step * each(1.0, 1.5)).ldexp(each(0..100)))
  (from, to) = each((near, far), (far, near))
  search = FloatSearch { from, to, tolerance: Tolerance { relative: 0.01 }, guess: 1.0, step }
  expect search.run(_ => 1.0, 0.0).tried == widening(search)
}
