import crossing {
  Bracket, Point, Tolerance, find_float, find_float_best, float_best_evaluation_limit,
  float_evaluation_limit,
}
import ./helpers { Diverged, coarse_absolute, huge, infinity }
import ./runs { FloatSearch, ends }

const unit = FloatSearch { from: 0.0, to: 1.0, tolerance: coarse_absolute }

fn payment(yearly_rate: F64) -> F64 {
  rate = yearly_rate / 12.0
  if rate == 0.0 { 250_000.0 / 360.0 } else { 250_000.0 * rate / (1.0 - (1.0 + rate).powi(-360)) }
}

test "one more evaluation brings a loan's payment within a hundredth of a cent" {
  search = FloatSearch { ..unit, tolerance: Tolerance { absolute: 0.0001 } }
  run = search.run_for_best(payment, 1500.0)
  expect ends(run.answer()) == (0.06005859375, 0.06011962890625) and run.tried.size == 8
  best = try run.best
  expect (best.x - 0.0600698988).abs() < 5e-11 and (best.value - 1499.99998).abs() < 5e-6
}

test "a new point that hits the target is the best, and the answer is still the bracket" {
  (from, to) = each((0.0, 1.0), (1.0, 0.0))
  sign = each(1.0, -1.0)
  run = FloatSearch { ..unit, from, to }.run_for_best(x => sign * 2.0 * x, sign * 0.625)
  expect ends(run.answer()) == (0.25, 0.5) and run.tried.size == 5
  expect run.best == Point { x: 0.3125, value: sign * 0.625 }
}

test "an exact hit is the best point, with the function's own zero and no more evaluations" {
  (root, calls) = each((0.0, 1), (1.0, 2), (0.5, 3))
  run = unit.run_for_best(x => -(x - root), 0.0)
  expect run.answer() == :exact(root) and run.tried.size == calls
  best = try run.best
  expect best.x == root and best.value.bits() == (-0.0).bits()
}

test "ties go to the end below the target, then to the end above" {
  rising = unit.run_for_best(x => if x < 0.3 { -1.0 } else { 1.0 }, 0.0)
  expect ends(rising.answer()) == (0.25, 0.5) and rising.tried.last() == 0.375
  expect rising.best == Point { x: 0.25, value: -1.0 }

  falling = unit.run_for_best(x => if x < 0.3 { 1.0 } else { -1.0 }, 0.0)
  expect falling.best == Point { x: 0.5, value: -1.0 }

  uneven = unit.run_for_best(x => if x < 0.3 { -3.0 } else { 1.0 }, 0.0)
  expect uneven.tried.last() == 0.4375 and uneven.best == Point { x: 0.5, value: 1.0 }
}

test "distances that only round or overflow to the same float don't tie" {
  (below, target, above) = each((-1.0, 1e-20, 1.0), (-infinity, -huge, huge))
  run = unit.run_for_best(x => if x < 0.3 { below } else { above }, target)
  expect run.best == Point { x: 0.5, value: above }
}

test "near a pole, an end can beat the new point" {
  run = unit.run_for_best(x => 1.0 / (x - 0.3), 0.0)
  expect ends(run.answer()) == (0.25, 0.5)
    and run.tried.last() is some(x)
    and x.is_near(0.45, 1e-12)
  expect run.best == Point { x: 0.5, value: 5.0 }
}

test "an infinite value at either end leaves no line" {
  sign = each(1.0, -1.0)
  run = unit.run_for_best(x => sign * x.ln(), sign * -3.0)
  expect ends(run.answer()) == (0.0, 0.25) and run.tried.size == 4
  expect run.best == Point { x: 0.25, value: sign * (0.25).ln() }

  both = unit.run_for_best(x => if x < 0.3 { infinity } else { -infinity }, 0.0)
  expect both.best == Point { x: 0.5, value: -infinity } and both.tried.size == 4
}

test "finite values have a line, however far apart they are" {
  run = unit.run_for_best(x => if x == 0.375 { 0.0 } else { huge.copysign(x - 0.375) }, 0.0)
  expect ends(run.answer()) == (0.25, 0.5) and run.best == Point { x: 0.375, value: 0.0 }
}

test "a new point that rounds to an end isn't evaluated again" {
  search = FloatSearch { ..unit, from: 0.25, to: 0.5 }
  run = search.run_for_best(x => if x < 0.3 { -1e-30 } else { 1.0 }, 0.0)
  expect run.tried == [0.25, 0.5] and run.best?.x == 0.25
}

test "a search that spends its budget gives the nearer end" {
  unfinished = FloatSearch { ..unit, budget: 3 }.run_for_best(x => 2.0 * x, 0.625)
  expect unfinished.answer() is :out_of_budget(_) and unfinished.tried.size == 3
  expect unfinished.best == Point { x: 0.25, value: 0.5 }

  finished = FloatSearch { ..unit, budget: 4 }.run_for_best(x => 2.0 * x, 0.625)
  expect ends(finished.answer()) == (0.25, 0.5) and finished.tried.size == 4
  expect finished.best == Point { x: 0.25, value: 0.5 }

  expect FloatSearch { ..unit, budget: 5 }.run_for_best(x => 2.0 * x, 0.625).best?.x == 0.3125
}

test "the limit has room for the new point, even if the search takes all of its own" {
  (tolerance, limit) = each((Tolerance { absolute: 1e-6 }, 49), (Tolerance { absolute: 5.0 }, 3))
  expect float_best_evaluation_limit(-1.0, 4.0, tolerance) == limit
  expect float_evaluation_limit(-1.0, 4.0, tolerance) == limit - 1

  search = FloatSearch { from: -1.0, to: 4.0, tolerance, budget: limit }
  run = search.run_for_best(x => (x - 0.3).powi(9), 0.0)
  expect run.outcome is :answered(_) and run.tried.size == limit
}

fn with_hole(x: F64) -> F64 {
  if 0.3 < x < 0.35 { F64.nan() } else { x }
}

test "a NaN or a failure at the new point is reported" {
  expect find_float(with_hole, 0.3125, 0.0, 1.0, coarse_absolute)
      is :narrowed(Bracket { below, above })
    and (below.x, above.x) == (0.25, 0.5)
  expect find_float_best(with_hole, 0.3125, 0.0, 1.0, coarse_absolute) fails :nan_at_float(at)
    and at == 0.3125
  expect find_float_best(
    x => if x == 0.3125 { fail Diverged {} } else { x },
    0.3125,
    0.0,
    1.0,
    coarse_absolute,
  ) fails Diverged {}
}

test "refusals are as without a best point" {
  expect unit.run_for_best(x => x, 2.0).outcome == :failed(:both_below)
  expect unit.run_for_best(_ => panic("called"), F64.nan()).outcome == :failed(:nan_target)
  expect FloatSearch { ..unit, to: infinity }.run_for_best(_ => panic("called"), 0.5).outcome
    == :failed(:endpoint_not_finite)
  expect FloatSearch { ..unit, budget: 2 }.run_for_best(_ => panic("called"), 0.5).outcome
    == :failed(:budget_below(3))
  expect FloatSearch { ..unit, to: 0.25, budget: 2 }.run_for_best(x => x, 0.2).best?.x == 0.25
  expect float_best_evaluation_limit(0.0, 1.0, Tolerance { relative: 5.0 }) fails :bad_tolerance
}
