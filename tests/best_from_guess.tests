import crossing { Point, Tolerance, unlimited }
import ./runs { FloatSearch, ends }

const tolerance = Tolerance { absolute: 0.01 }
const near_ten = FloatSearch { from: 0.0, to: 1e9, tolerance, guess: 10.0 }
const near_zero = FloatSearch { from: -10.0, to: 10.0, tolerance, guess: 0.0 }

test "a search from a guess gives a best point for one more evaluation" {
  run = FloatSearch { ..near_ten, budget: each(12, unlimited) }.run_for_best(x => x * x, 200.0)
  expect ends(run.answer()) == (14.140625, 14.1484375) and run.tried.size == 12
  best = try run.best
  expect (best.x - 14.142135287).abs() < 5e-10 and (best.value - 199.99999048).abs() < 5e-9
}

test "widening counts toward the budget, which may leave only the ends" {
  run = FloatSearch { ..near_ten, budget: 11 }.run_for_best(x => x * x, 200.0)
  expect run.answer() is :narrowed(_) and run.best?.x == 14.140625 and run.tried.size == 11

  short = FloatSearch { ..near_ten, budget: 7 }.run_for_best(x => x * x, 200.0)
  expect short.outcome is :failed(:still_widening_float(_, _))
}

test "a hit while widening is the best point" {
  run = near_zero.run_for_best(x => x * x, 4.0)
  expect run.answer() == :exact(2.0) and run.best == Point { x: 2.0, value: 4.0 }
  expect run.tried.size == 4
}

test "a hit keeps the function's own zero" {
  root = each(0.0, 2.0, 3.0)
  best = try near_zero.run_for_best(x => -(x - root), 0.0).best
  expect best.x == root and best.value.bits() == (-0.0).bits()
}

test "a NaN at the new point is reported, and a bad guess is refused" {
  search = FloatSearch { from: 0.0, to: 1.0, tolerance, guess: 0.0 }
  hole = 1.0 / 512.0
  expect search.run_for_best(x => if x == hole { F64.nan() } else { x }, hole).outcome
    == :failed(:nan_at_float(hole))
  expect FloatSearch { ..search, guess: 2.0 }.run_for_best(_ => panic("called"), 0.5).outcome
    == :failed(:bad_guess)
}
