// Searches at the edges of what's allowed, with their exact answers and costs.
import crossing { Bracket, Point, Tolerance, float_evaluation_limit }
import ./helpers { coarse_relative, huge, infinity }
import ./runs { FloatSearch, IntSearch, ends }

test "equal endpoints that miss the target are evaluated twice" {
  floats = FloatSearch { from: 3.0, to: 3.0 }.run(x => x, 4.0)
  expect floats.tried == [3.0, 3.0] and floats.outcome == :failed(:both_below)

  ints = IntSearch { from: 3, to: 3 }.run(x => x, 4)
  expect ints.tried == [3, 3] and ints.outcome == :failed(:both_below)
}

test "the target may be infinite" {
  hit = FloatSearch { from: 1.0, to: 0.0 }.run(x => 1.0 / x, infinity)
  expect hit.answer() == :exact(0.0) and hit.tried.size == 2
  expect FloatSearch { from: 1.0, to: 2.0 }.run(x => 1.0 / x, infinity).outcome
    == :failed(:both_below)

  guessed = FloatSearch { from: 0.0, to: 4.0, guess: 2.0 }.run_for_best(x => 1.0 / x, infinity)
  expect guessed.tried == [2.0, 3.0, 1.0, 4.0, 0.0] and guessed.answer() == :exact(0.0)
  expect guessed.best == Point { x: 0.0, value: infinity }
}

test "a relative tolerance may be exactly 1, and no more" {
  search = FloatSearch { from: 1.0, to: 2.0, tolerance: Tolerance { relative: 1.0 } }
  run = search.run(x => x, 1.5)
  expect ends(run.answer()) == (1.0, 2.0) and run.tried.size == 2

  tolerance = Tolerance { relative: (1.0).nextafter(2.0) }
  refused = FloatSearch { ..search, tolerance }.run(x => x, 1.5)
  expect refused.outcome == :failed(:bad_tolerance) and refused.tried.is_empty()
}

test "neighboring floats finish a search, even if they're further apart than the tolerance" {
  (low, high) = ends(FloatSearch { from: 0.0, to: 1e11 }.run(x => x * x, 3e20).answer())
  expect (low, high) == (17320508075.68877, 17320508075.688774)
  expect low.nextafter(infinity) == high and (high - low).is_near(3.8e-6, 0.05e-6)
}

test "a width that rounds to the tolerance is narrow enough" {
  search = FloatSearch { from: -1e-20, to: 1.0, tolerance: Tolerance { absolute: 1.0 } }
  run = search.run(x => x, 0.5)
  expect ends(run.answer()) == (-1e-20, 1.0) and run.tried.size == 2
}

test "a guess at an endpoint gives all of widening's room to the other side" {
  expect float_evaluation_limit(0.0, huge, coarse_relative) == 46

  search = FloatSearch { from: 0.0, to: huge, tolerance: coarse_relative, guess: 0.0 }
  run = search.run(x => x * x, -1.0)
  expect run.tried == [0.0] + List.filled_by(91, power => (1.0).ldexp(power)) + [huge]
  expect run.tried.size == 93 and run.outcome == :failed(:both_above)
}

test "asking for a best point takes none of widening's room" {
  search = FloatSearch { from: -huge, to: huge, tolerance: coarse_relative, guess: 0.0 }
  (plain, run) = (search.run(x => x, 1e20), search.run_for_best(x => x, 1e20))
  expect plain.answer() is :narrowed(_) and plain.tried.size == 98
  expect run.answer() == plain.answer() and run.tried[95] == huge
  expect run.tried == plain.tried + [1e20] and run.best == Point { x: 1e20, value: 1e20 }
}

test "an integer search from a guess may run out of budget with a hit as the end nearer `to`" {
  search = IntSearch { from: 1000, to: 0, guess: 55 }
  short = IntSearch { ..search, budget: 8 }.run(n => n / 10, 4)
  expect short.tried == [55, 54, 56, 53, 57, 51, 59, 47]
  (below, above) = (Point { x: 47, value: 4 }, Point { x: 51, value: 5 })
  expect short.answer() == :out_of_budget(Bracket { below, above })

  whole = search.run(n => n / 10, 4)
  expect whole.tried == short.tried + [49, 50] and whole.answer() == :exact(49)
}
