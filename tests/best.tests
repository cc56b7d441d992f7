import crossing {
  Answer, Bracket, Estimate, Point, Tolerance, find_float, find_float_best,
  float_best_evaluation_limit, float_evaluation_limit, unlimited,
}

const huge = F64.max_value()
const infinity = F64.infinity()
const coarse = Tolerance { absolute: 0.25 }

type Search {
  from: F64 = 0.0,
  to: F64 = 1.0,
  tolerance: Tolerance = coarse,
  budget: Int = unlimited,
}

type Run { tried: List<F64>, answer: Answer<F64, F64>, best: Point<F64, F64> }

fn Search.run(self, f: fn(F64) -> F64, target: F64) -> Run {
  var tried = List<F64>()
  Estimate { answer, best } = find_float_best(
    x => {
      tried.push(x)
      f(x)
    },
    target,
    @from,
    @to,
    @tolerance,
    @budget,
  )

  expect answer == find_float(f, target, @from, @to, @tolerance, @budget)
  Run { tried, answer, best }
}

fn Run.ends(self) -> (F64, F64) {
  :narrowed(bracket) = @answer else panic("the answer isn't a narrowed bracket")
  (bracket.low(), bracket.high())
}

fn payment(yearly_rate: F64) -> F64 {
  rate = yearly_rate / 12.0
  if rate == 0.0 { 250_000.0 / 360.0 } else { 250_000.0 * rate / (1.0 - (1.0 + rate).powi(-360)) }
}

test "one more evaluation brings a loan's payment within a hundredth of a cent" {
  run = Search { tolerance: Tolerance { absolute: 0.0001 } }.run(payment, 1500.0)
  expect run.ends() == (0.06005859375, 0.06011962890625) and run.tried.size == 8
  expect (run.best.x - 0.0600698988).abs() < 5e-11 and (run.best.value - 1499.99998).abs() < 5e-6
}

test "a new point that hits the target is the best, and the answer is still the bracket" {
  (from, to) = each((0.0, 1.0), (1.0, 0.0))
  sign = each(1.0, -1.0)
  run = Search { from, to }.run(x => sign * 2.0 * x, sign * 0.625)
  expect run.ends() == (0.25, 0.5) and run.tried.size == 5
  expect run.best == Point { x: 0.3125, value: sign * 0.625 }
}

test "an exact hit is the best point, with the function's own zero and no more evaluations" {
  (root, calls) = each((0.0, 1), (1.0, 2), (0.5, 3))
  run = Search {}.run(x => -(x - root), 0.0)
  expect run.answer == :exact(root) and run.tried.size == calls
  expect run.best.x == root and run.best.value.bits() == (-0.0).bits()
}

test "ties go to the end below the target, then to the end above" {
  rising = Search {}.run(x => if x < 0.3 { -1.0 } else { 1.0 }, 0.0)
  expect rising.ends() == (0.25, 0.5) and rising.tried.last() == 0.375
  expect rising.best == Point { x: 0.25, value: -1.0 }

  falling = Search {}.run(x => if x < 0.3 { 1.0 } else { -1.0 }, 0.0)
  expect falling.best == Point { x: 0.5, value: -1.0 }

  uneven = Search {}.run(x => if x < 0.3 { -3.0 } else { 1.0 }, 0.0)
  expect uneven.tried.last() == 0.4375 and uneven.best == Point { x: 0.5, value: 1.0 }
}

test "distances that only round or overflow to the same float don't tie" {
  (below, target, above) = each((-1.0, 1e-20, 1.0), (-infinity, -huge, huge))
  run = Search {}.run(x => if x < 0.3 { below } else { above }, target)
  expect run.best == Point { x: 0.5, value: above }
}

test "near a pole, an end can beat the new point" {
  run = Search {}.run(x => 1.0 / (x - 0.3), 0.0)
  expect run.ends() == (0.25, 0.5) and run.tried.last() is some(x) and x.is_near(0.45, 1e-12)
  expect run.best == Point { x: 0.5, value: 5.0 }
}

test "an infinite value at either end leaves no line" {
  sign = each(1.0, -1.0)
  run = Search {}.run(x => sign * x.ln(), sign * -3.0)
  expect run.ends() == (0.0, 0.25) and run.tried.size == 4
  expect run.best == Point { x: 0.25, value: sign * (0.25).ln() }

  both = Search {}.run(x => if x < 0.3 { infinity } else { -infinity }, 0.0)
  expect both.best == Point { x: 0.5, value: -infinity } and both.tried.size == 4
}

test "finite values have a line, however far apart they are" {
  run = Search {}.run(x => if x == 0.375 { 0.0 } else { huge.copysign(x - 0.375) }, 0.0)
  expect run.ends() == (0.25, 0.5) and run.best == Point { x: 0.375, value: 0.0 }
}

test "a new point that rounds to an end isn't evaluated again" {
  run = Search { from: 0.25, to: 0.5 }.run(x => if x < 0.3 { -1e-30 } else { 1.0 }, 0.0)
  expect run.tried == [0.25, 0.5] and run.best.x == 0.25
}

test "a search that spends its budget gives the nearer end" {
  unfinished = Search { budget: 3 }.run(x => 2.0 * x, 0.625)
  expect unfinished.answer is :out_of_budget(_) and unfinished.tried.size == 3
  expect unfinished.best == Point { x: 0.25, value: 0.5 }

  finished = Search { budget: 4 }.run(x => 2.0 * x, 0.625)
  expect finished.ends() == (0.25, 0.5) and finished.tried.size == 4
  expect finished.best == Point { x: 0.25, value: 0.5 }

  expect Search { budget: 5 }.run(x => 2.0 * x, 0.625).best.x == 0.3125
}

test "the limit has room for the new point, even if the search takes all of its own" {
  (tolerance, limit) = each((Tolerance { absolute: 1e-6 }, 49), (Tolerance { absolute: 5.0 }, 3))
  expect float_best_evaluation_limit(-1.0, 4.0, tolerance) == limit
  expect float_evaluation_limit(-1.0, 4.0, tolerance) == limit - 1

  run = Search { from: -1.0, to: 4.0, tolerance, budget: limit }.run(x => (x - 0.3).powi(9), 0.0)
  expect run.tried.size == limit
}

fn with_hole(x: F64) -> F64 {
  if 0.3 < x < 0.35 { F64.nan() } else { x }
}

type Diverged {}

test "a NaN or a failure at the new point is reported" {
  expect find_float(with_hole, 0.3125, 0.0, 1.0, coarse) is :narrowed(Bracket { below, above })
    and (below.x, above.x) == (0.25, 0.5)
  expect find_float_best(with_hole, 0.3125, 0.0, 1.0, coarse) fails :nan_at_float(at)
    and at == 0.3125
  expect find_float_best(
    x => if x == 0.3125 { fail Diverged {} } else { x },
    0.3125,
    0.0,
    1.0,
    coarse,
  ) fails Diverged {}
}

test "refusals are as without a best point" {
  expect Search {}.run(x => x, 2.0) fails :both_below
  expect Search {}.run(_ => panic("called"), F64.nan()) fails :nan_target
  expect Search { to: infinity }.run(_ => panic("called"), 0.5) fails :endpoint_not_finite
  expect Search { budget: 2 }.run(_ => panic("called"), 0.5) fails :budget_below(3)
  expect Search { to: 0.25, budget: 2 }.run(x => x, 0.2).best.x == 0.25
  expect float_best_evaluation_limit(0.0, 1.0, Tolerance { relative: 5.0 }) fails :bad_tolerance
}
