import crossing { Bracket, Point, Tolerance, find_float, float_evaluation_limit }
import random
import ./helpers { Diverged, full, huge, infinity, is_narrow, tiny, wild, wild_tolerance }
import ./runs { FloatSearch, ends }

fn step(x: F64, jump: F64) -> F64 {
  if x < jump { -1.0 } else { 1.0 }
}

test "a crossing is found to an absolute tolerance, in either direction" {
  (from, to) = each((0.0, 2.0), (2.0, 0.0))
  sign = each(1.0, -1.0)
  (low, high) =
    ends(find_float(x => sign * x * x, sign * 2.0, from, to, Tolerance { absolute: 1e-6 }))
  expect low < (2.0).sqrt() < high and high - low <= 1e-6
}

test "a relative tolerance follows the size of the crossing" {
  jump = each(3e-320, 3e-200, -3.0, 3e200)
  (low, high) = ends(find_float(x => step(x, jump), 0.0, -huge, huge, Tolerance { relative: 1e-3 }))
  expect low < jump <= high and high - low <= 1e-3 * jump.abs()
}

test "with no tolerance, a jump is pinned between neighboring floats" {
  jump = each(-1e308, -0.1, 0.0, tiny, 1.0, huge)
  below = Point { x: jump.nextafter(-infinity), value: -1.0 }
  above = Point { x: jump, value: 1.0 }
  expect find_float(x => step(x, jump), 0.0, -huge, huge, full)
    == :narrowed(Bracket { below, above })
}

// A power of two leaves a cell no room to spare, so any rounding in the wrong direction would show.
test "a tolerance that a cell only just meets is met, at any scale" {
  jump = each(1.0, -1.0) * each(3.0 * tiny, 1024.0 * tiny, F64.smallest_normal(), 1.0, huge / 2.0)
  for power in [0, 1, 2, 9, 10, 11, 51, 52, 53] {
    for fraction in [(1.0).ldexp(-power), (1.0).ldexp(-power).nextafter(0.0)] {
      for tolerance in [
        Tolerance { absolute: fraction * jump.abs() },
        Tolerance { relative: fraction },
      ] {
        (low, high) = ends(find_float(x => step(x, jump), 0.0, -huge, huge, tolerance))
        expect low < jump <= high and is_narrow(low, high, tolerance)
      }
    }
  }
}

test "an exact hit is found inside the range and at either end" {
  root = each(0.0, 1.5, 4.0)
  expect find_float(x => x * x, root * root, 0.0, 4.0, full) == :exact(root)
}

test "a hit at `from` is the answer, and `to` isn't evaluated" {
  (from, to) = each((1.0, 4.0), (4.0, 1.0))
  expect find_float(x => if x == from { 0.0 } else { panic("called") }, 0.0, from, to, full)
    == :exact(from)
}

test "a hit at any step ends the search, even on the last evaluation of the budget" {
  hit_call = each(3..=40)
  search = FloatSearch { from: -1.0, to: 4.0, tolerance: full, budget: each(hit_call, 130) }
  var calls = 0
  run = search.run(x => {
    calls += 1
    if calls == hit_call { 0.0 } else { step(x, 0.3) }
  }, 0.0)

  expect run.tried.size == hit_call and run.answer() == :exact(run.tried[hit_call - 1])
}

test "a coarse tolerance gives a bracket, even for a straight line" {
  expect ends(find_float(x => x, 0.3, 0.0, 1.0, Tolerance { absolute: 0.25 })) == (0.25, 0.5)
}

test "endpoints that are already close enough are all that's evaluated" {
  tolerance = Tolerance { absolute: 0.5 }
  expect float_evaluation_limit(0.9, 1.2, tolerance) == 2
  expect ends(find_float(x => x, 1.1, 0.9, 1.2, tolerance, budget: 2)) == (0.9, 1.2)
  expect ends(find_float(x => 1.0 / x, 0.0, -0.0, 0.0, full, budget: 2)) == (0.0, 0.0)
}

test "infinite values, and values too small to multiply, still have a side" {
  expect ends(find_float(x => x.ln(), 0.0, 0.0, 9.0, full)) == (1.0, 1.0)

  size = each(tiny, huge, infinity)
  expect ends(find_float(x => size * step(x, 0.3), 0.0, 0.0, 1.0, full)).1 == 0.3
}

test "bad endpoints are refused" {
  bad = each(infinity, -infinity, F64.nan())
  expect find_float(_ => panic("called"), 0.0, bad, 1.0, full) fails :endpoint_not_finite
  expect find_float(_ => panic("called"), 0.0, 1.0, bad, full) fails :endpoint_not_finite
  expect float_evaluation_limit(bad, 1.0, full) fails :endpoint_not_finite
  expect find_float(x => x, 2.0, 0.0, 1.0, full) fails :both_below
  expect find_float(x => x * x, 0.5, -1.0, 1.0, full) fails :both_above
  expect find_float(x => x, 2.0, 1.0, 1.0, full) fails :both_below
}

test "a NaN target, or a bad tolerance or budget, is refused before any call" {
  expect find_float(_ => panic("called"), F64.nan(), 0.0, 1.0, full) fails :nan_target

  bad = each(-tiny, infinity, F64.nan())
  for tolerance in [
    Tolerance { absolute: bad },
    Tolerance { relative: bad },
    Tolerance { relative: 5.0 },
  ] {
    expect find_float(_ => panic("called"), 0.0, 0.0, 1.0, tolerance) fails :bad_tolerance
  }

  expect find_float(_ => panic("called"), 0.0, 0.0, 1.0, full, budget: 2) fails :budget_below(3)
}

fn place_of_nan(f: fn(F64) -> F64, from: F64, to: F64) -> F64? {
  _ = find_float(f, 0.0, from, to, full) catch :nan_at_float(x) { return x }
  none
}

test "a NaN is reported with the place where it came up" {
  expect find_float(x => x, F64.nan(), 0.0, 1.0, full) fails :nan_target
  expect place_of_nan(x => x.sqrt() - 1.0, -1.0, 4.0) == -1.0
  expect place_of_nan(x => x.sqrt() - 1.0, 4.0, -1.0) == -1.0
  expect place_of_nan(x => x / x.abs(), -1.0, 1.0) == 0.0
}

test "a NaN at any step is reported, and ends the search" {
  bad_call = each(1..=40)
  var calls = 0
  run = FloatSearch { from: -1.0, to: 4.0, tolerance: full }.run(x => {
    calls += 1
    if calls == bad_call { F64.nan() } else { step(x, 0.3) }
  }, 0.0)

  expect run.tried.size == bad_call
  expect run.outcome == :failed(:nan_at_float(run.tried[bad_call - 1]))
}

test "the function's own failure is passed on" {
  expect find_float(
    x => if 0.0 < x < 1.0 { fail Diverged {} } else { x },
    0.5,
    0.0,
    1.0,
    full,
  ) fails Diverged {}
}

// Is below 0 at `from`, above it at `to`, and random in between.
fn noise(x: F64, from: F64, to: F64, seed: u64) -> F64 {
  var rng = random.new(seed ^ x.bits())
  value = if rng.below(100) == 0 { 0.0 } else { wild(edit rng, 0) }
  if x == from { -1.0 - value.abs() } else if x == to { 1.0 + value.abs() } else { value }
}

test "a function with many crossings gets a true answer within its budget" (seed: u64) {
  var rng = random.new(seed)
  scale = rng.below(2098) - 1073
  from = wild(edit rng, scale)
  to = wild(edit rng, scale)
  if from == to { return }

  tolerance = wild_tolerance(edit rng, from, to)
  limit = float_evaluation_limit(from, to, tolerance)
  budget = each(limit, 3 + rng.below(limit))
  run = FloatSearch { from, to, tolerance, budget }.run(x => noise(x, from, to, seed), 0.0)
  (tried, answer) = (run.tried, run.answer())
  expect tried.size <= min(budget, limit)
  expect tried.all(x => min(from, to) <= x <= max(from, to) and tried.count(y => y == x) == 1)
  match answer {
    :exact(x) => expect noise(x, from, to, seed) == 0.0
    :narrowed(bracket) | :out_of_budget(bracket) => {
      expect noise(bracket.below.x, from, to, seed) < 0.0 < noise(bracket.above.x, from, to, seed)

      (low, high) = (bracket.low(), bracket.high())
      expect not tried.any(x => low < x < high)
      expect limit == 2 or low > min(from, to) or high < max(from, to)
      expect (answer is :narrowed(_)) == is_narrow(low, high, tolerance)
      expect answer is :narrowed(_) or (tried.size == budget and budget < limit)
    }
  }
}
