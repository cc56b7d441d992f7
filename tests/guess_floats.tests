// The float search from a guess. widening_model.tests and widening_reach.tests say more about the
// points that it tries.
import crossing {
  Tolerance, find_float, find_float_from_guess, float_evaluation_limit,
  float_guess_evaluation_limit, unlimited,
}
import random
import ./helpers { Diverged, fine, full, huge, infinity, is_narrow, tiny, wild }
import ./runs { FloatSearch, Outcome, ends, wild_guess_search }

fn refusal(search: FloatSearch, target: F64 = 1.0) -> Outcome<F64, F64> {
  search.run(_ => panic("called"), target).outcome
}

// Is mostly above 0, so that a search often has to widen for a while.
fn noise(x: F64, seed: u64) -> F64 {
  var rng = random.new(seed ^ x.bits())
  if rng.below(1 << Int(seed % 10)) == 0 { F64(rng.below(41) - 20) } else { 1.0 + rng.float() }
}

test "it widens on each side in turn, and narrows the first bracket" {
  run = FloatSearch { from: 0.0, to: 1e9, guess: 10.0 }.run(x => x * x, 200.0)
  expect run.tried[..8] == [10.0, 11.0, 9.0, 12.0, 8.0, 14.0, 6.0, 18.0]
  expect run.tried[8..].all(x => 14.0 < x < 18.0) and run.tried.size <= 16
  (low, high) = ends(run.answer())
  expect low <= (200.0).sqrt() <= high and high - low <= 1e-9

  ordinary = FloatSearch { from: 0.0, to: 1e9 }.run(x => x * x, 200.0)
  expect ordinary.outcome is :answered(_) and ordinary.tried.size == 50
}

test "a budget that runs out gives the bracket if there is one, or else how far it got" {
  expect find_float_from_guess(x => x * x, 200.0, 0.0, 1e9, fine, 10.0, 1.0, budget: 8)
      is :out_of_budget(bracket)
    and bracket.low() == 14.0
    and bracket.high() == 18.0

  (from, to) = each((0.0, 1e9), (1e9, 0.0))
  expect FloatSearch { from, to, guess: 10.0, budget: 5 }.run(x => x * x, 200.0).outcome
    == :failed(:still_widening_float(8.0, 12.0))
}

test "the endpoints needn't straddle the target, and the side toward `to` goes first" {
  sign = each(1.0, -1.0)
  run = FloatSearch { from: -10.0 * sign, to: 10.0 * sign, guess: 0.0 }.run(x => x * x, 4.0)
  expect run.tried == [0.0, sign, -sign, 2.0 * sign]
    and run.outcome == :answered(:exact(2.0 * sign))
  expect find_float(x => x * x, 4.0, -10.0 * sign, 10.0 * sign, fine) fails :both_above
}

test "a side stops at its endpoint, and the other goes on alone" {
  run = FloatSearch { from: -5.0, to: 3.0, guess: 0.0, budget: each(8, unlimited) }.run(
    x => x * x,
    -1.0,
  )
  expect run.tried == [0.0, 1.0, -1.0, 2.0, -2.0, 3.0, -4.0, -5.0]
  expect run.outcome == :failed(:both_above)

  alone = FloatSearch { from: 3.0, to: 3.0, guess: 3.0 }.run(x => x, 4.0)
  expect alone.tried == [3.0] and alone.outcome == :failed(:both_below)
}

test "the endpoints may span every float" {
  expect find_float_from_guess(x => x, 1e300, -huge, huge, full, 0.0, 1e-300) == :exact(1e300)
  expect float_guess_evaluation_limit(-huge, huge, full) == 390

  run = FloatSearch { from: -huge, to: huge, tolerance: full, guess: 1e20 }.run(x => x, 1.0001e20)
  expect run.outcome == :answered(:exact(1.0001e20)) and run.tried.count(x => x == 1e20) == 1
}

test "a point that rounds to one already tried is skipped" {
  // Floats are twice as far apart above 1 as below it.
  gap = F64.epsilon()
  search = FloatSearch {
    from: 0.0,
    to: 2.0,
    tolerance: full,
    guess: 1.0,
    step: 0.3 * gap,
    budget: 5,
  }

  expect search.run(x => x, 9.0).tried
    == [1.0, 1.0 - gap / 2.0, 1.0 + gap, 1.0 - gap, 1.0 + 2.0 * gap]
}

test "a stride that's too long for a float still lands in the right place" {
  expect FloatSearch { from: -huge, to: huge, guess: -1e308, step: 1e308 }.run(_ => 1.0, 0.0).tried
    == [-1e308, 0.0, -huge, 1e308, huge]
}

test "a zero that equals an endpoint is evaluated as that endpoint" {
  run = FloatSearch { from: -0.0, to: 1.0, guess: each(0.0, 1.0) }.run(x => 1.0 / x, 0.0)
  expect ends(run.answer()).0 == 0.0 and run.tried.count(x => x == 0.0) == 1
  expect FloatSearch { from: -0.0, to: 0.0, guess: each(0.0, -0.0) }.run(x => 1.0 / x, 0.0).outcome
    == :answered(find_float(x => 1.0 / x, 0.0, -0.0, 0.0, fine))
}

test "a NaN is reported if the search meets it, and the endpoints can keep it out" {
  search = FloatSearch { from: -100.0, to: 1000.0, guess: 1.0, step: 2.0 }
  bad = search.run(x => x.sqrt(), 10.0)
  expect bad.tried == [1.0, 3.0, -1.0] and bad.outcome == :failed(:nan_at_float(-1.0))

  good = FloatSearch { ..search, from: 0.0 }.run(x => x.sqrt(), 10.0)
  expect good.tried[..9] == [1.0, 3.0, 0.0, 5.0, 9.0, 17.0, 33.0, 65.0, 129.0]
  (low, high) = ends(good.answer())
  expect low <= 100.0 <= high and high - low <= 1e-9
}

test "the function's own failure is passed on, while it widens or narrows" {
  bad_call = each(1..=10)
  var calls = 0
  expect find_float_from_guess(x => {
    calls += 1
    if calls == bad_call { fail Diverged {} } else { x * x }
  }, 200.0, 0.0, 1e9, fine, 10.0, 1.0) fails Diverged {}

  expect calls == bad_call
}

test "bad arguments are refused before any call" {
  good = FloatSearch { from: 0.0, to: 10.0, guess: 5.0 }
  for guess in [11.0, -1.0, F64.nan()] {
    expect refusal(FloatSearch { ..good, guess }) == :failed(:bad_guess)
  }

  for step in [0.0, -1.0, infinity, F64.nan()] {
    expect refusal(FloatSearch { ..good, step }) == :failed(:bad_step)
  }

  expect refusal(FloatSearch { ..good, budget: 2 }) == :failed(:budget_below(3))
  expect refusal(FloatSearch { ..good, tolerance: Tolerance { absolute: 10.0 }, budget: 1 })
    == :failed(:budget_below(2))
  expect refusal(FloatSearch { ..good, to: infinity }) == :failed(:endpoint_not_finite)
  expect refusal(FloatSearch { ..good, tolerance: Tolerance { relative: 5.0 } })
    == :failed(:bad_tolerance)
  expect refusal(good, target: F64.nan()) == :failed(:nan_target)
}

test "a function with many crossings gets a true answer, and a smaller budget the start of it" (
  seed: u64,
) {
  var rng = random.new(seed)
  search = wild_guess_search(edit rng)
  (from, to, tolerance) = (search.from, search.to, search.tolerance)
  all = search.run(x => noise(x, seed), 0.0).tried
  limit = float_guess_evaluation_limit(from, to, tolerance)
  expect all.size <= limit <= 3 * float_evaluation_limit(from, to, tolerance)
  expect all.all(x => min(from, to) <= x <= max(from, to))
  expect Set.of(all.map(x => x.bits())).size == all.size

  for budget in [limit, max(3, all.size), 3 + rng.below(all.size)] {
    run = FloatSearch { ..search, budget }.run(x => noise(x, seed), 0.0)
    expect run.tried == all.first_items(budget)
    match run.outcome {
      :answered(:exact(x)) => expect noise(x, seed) == 0.0 and run.tried.last() == x
      :answered(:narrowed(bracket)) | :answered(:out_of_budget(bracket)) => {
        (low, high) = (bracket.low(), bracket.high())
        expect noise(bracket.below.x, seed) < 0.0 < noise(bracket.above.x, seed)
        expect not run.tried.any(x => low < x < high or noise(x, seed) == 0.0)
        expect limit == 6 or low > min(from, to) or high < max(from, to)
        expect (run.outcome is :answered(:narrowed(_))) == is_narrow(low, high, tolerance)
        expect is_narrow(low, high, tolerance) == (budget >= all.size)
      }
      :failed(:still_widening_float(low, high)) => {
        expect run.tried.min() == low and run.tried.max() == high and budget < all.size
      }
      :failed(problem) => {
        expect problem == if noise(from, seed) < 0.0 { :both_below } else { :both_above }
        expect run.tried.has(from) and run.tried.has(to)
        expect run.tried.all(x => noise(x, seed) * noise(from, seed) > 0.0)
      }
    }
  }
}

test "it narrows just as an ordinary search of its first bracket would" {
  (from, to, near, far) = each((-100.0, 100.0, 0.0, 4.0), (100.0, -100.0, 4.0, 0.0))
  target = F64(each(1..64))
  ordinary = FloatSearch { from: near, to: far }.run(x => x * x * x, target)
  run = FloatSearch { from, to, guess: 0.0, step: 4.0 }.run(x => x * x * x, target)
  expect run.answer() == ordinary.answer()
  expect run.tried.filter(x => 0.0 < x < 4.0) == ordinary.tried[2..]
}

test "a step that's finer than the tolerance is lengthened" {
  tolerance = each(Tolerance { absolute: 0.5 }, Tolerance { relative: 0.125 })
  search = FloatSearch { from: 0.0, to: 100.0, tolerance, guess: 8.0, step: 1e-300, budget: 5 }
  expect search.run(_ => 1.0, 0.0).tried == [8.0, 8.5, 7.5, 9.0, 7.0]
}

// These are the README's figures.
test "a guess costs more the further off it is" {
  (error, average) = each((0.1, 7), (10.0, 17), (1e3, 36), (1e6, 73))
  var calls = 0
  for target in 1..=1000 {
    search = FloatSearch { from: 0.0, to: 1e9, guess: F64(target).sqrt() + error }
    calls += search.run(x => x * x, F64(target)).tried.size
  }

  expect (calls + 500) / 1000 == average
}

test "endpoints that are already close enough leave nothing to narrow" (seed: u64) {
  var rng = random.new(seed)
  from = wild(edit rng, 0)
  to = from * (1.0 - rng.float().ldexp(-1 - rng.below(53)))
  (low, high) = (min(from, to), max(from, to))
  guess = (low + rng.float() * (high - low)).clamp(low, high)
  tolerance = each(
    Tolerance { absolute: high - low },
    Tolerance { relative: min(1.0, ((high - low) / to.abs()).nextafter(2.0)) },
  )

  if from == to or to == 0.0 or not is_narrow(low, high, tolerance) { return }

  jump = each(low, guess.clamp(low, high.nextafter(low)), high.nextafter(low))
  search = FloatSearch { from, to, tolerance, guess, step: tiny }
  run = search.run(x => if x <= jump { -1.0 } else { 1.0 }, 0.0)
  (below, above) = ends(run.answer())
  expect below <= jump < above and run.tried.size <= 6
}
