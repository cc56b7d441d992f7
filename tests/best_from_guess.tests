import crossing { Estimate, Point, Tolerance, find_float_best_from_guess, unlimited }

const tolerance = Tolerance { absolute: 0.01 }

// Returns the estimate, and the places that were tried.
fn run(
  f: fn(F64) -> F64,
  target: F64,
  from: F64,
  to: F64,
  guess: F64,
  budget: Int = unlimited,
) -> (Estimate, List<F64>) {
  var tried = List<F64>()
  estimate = find_float_best_from_guess(
    x => {
      tried.push(x)
      f(x)
    },
    target,
    from,
    to,
    tolerance,
    guess,
    1.0,
    budget,
  )

  (estimate, tried)
}

test "a search from a guess gives a best point for one more evaluation" {
  (Estimate { answer, best }, tried) = run(x => x * x, 200.0, 0.0, 1e9, 10.0, each(12, unlimited))
  expect answer is :narrowed(bracket)
    and bracket.low() == 14.140625
    and bracket.high() == 14.1484375
  expect (best.x - 14.142135287).abs() < 5e-10 and (best.value - 199.99999048).abs() < 5e-9
  expect tried.size == 12
}

test "widening counts toward the budget, which may leave only the ends" {
  (estimate, tried) = run(x => x * x, 200.0, 0.0, 1e9, 10.0, budget: 11)
  expect estimate.answer is :narrowed(_) and estimate.best.x == 14.140625 and tried.size == 11
  expect run(x => x * x, 200.0, 0.0, 1e9, 10.0, budget: 7) fails :still_widening_float(_, _)
}

test "a hit while widening is the best point" {
  (estimate, tried) = run(x => x * x, 4.0, -10.0, 10.0, 0.0)
  expect estimate == Estimate { answer: :exact(2.0), best: Point { x: 2.0, value: 4.0 } }
  expect tried.size == 4
}

test "a hit keeps the function's own zero" {
  root = each(0.0, 2.0, 3.0)
  best = run(x => -(x - root), 0.0, -10.0, 10.0, 0.0).0.best
  expect best.x == root and best.value.bits() == (-0.0).bits()
}

test "a NaN at the new point is reported, and a bad guess is refused" {
  hole = 1.0 / 512.0
  expect run(x => if x == hole { F64.nan() } else { x }, hole, 0.0, 1.0, 0.0) fails :nan_at_float(
    at
  ) and at == hole
  expect run(_ => panic("called"), 0.5, 0.0, 1.0, 2.0) fails :bad_guess
}
