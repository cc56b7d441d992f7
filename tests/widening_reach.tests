// How far float widening reaches, and what distant endpoints do and don't change.
import crossing { Tolerance, find_float, float_guess_evaluation_limit }
import random
import ./helpers { coarse_relative, fine, full, huge, is_narrow, tiny, wild }
import ./runs { FloatSearch, Run, ends }

// Returns a finite float that's at least as far from `guess` as `end` is, on the same side.
fn further_out(edit rng: random.Rng, guess: F64, end: F64) -> F64 {
  (end + wild(edit rng, 1023).copysign(end - guess)).clamp(-huge, huge)
}

fn logistic(x: F64) -> F64 { x.exp() / (1.0 + x.exp()) }

// The search narrows to this bracket at this cost, by the same points as from -1e12 to 1e12.
fn expect_across_every_float(
  f: fn(F64) -> F64,
  target: F64,
  guess: F64,
  bracket: (F64, F64),
  cost: Int,
) {
  run = FloatSearch { from: -huge, to: huge, tolerance: coarse_relative, guess }.run(f, target)
  expect run.outcome is :answered(:narrowed(_))
  expect ends(run.answer()) == bracket and run.tried.size == cost
  expect run
    == FloatSearch { from: -1e12, to: 1e12, tolerance: coarse_relative, guess }.run(f, target)
}

test "endpoints that it didn't evaluate can move further out, and nothing changes" (seed: u64) {
  var rng = random.new(seed)
  step = (1.0 + rng.float()).ldexp(rng.below(1800) - 1000)
  guess = each(0.0, (step * (rng.float() - 0.5)).ldexp(rng.below(60)))
  span = rng.below(140)
  reach = each(step, -step).ldexp(span)
  (from, to) = (guess - reach * (1.0 + rng.float()), guess + reach * (1.0 + rng.float()))
  jump = guess + (reach * (rng.float() - 0.5)).ldexp(-rng.below(span + 1))

  search = FloatSearch { from, to, tolerance: each(full, fine, coarse_relative), guess, step }
  run = search.run(x => if x <= jump { -1.0 } else { 2.0 }, 0.0)
  if run.tried.has(from) or run.tried.has(to) { return }

  (outer_from, outer_to) = (further_out(edit rng, guess, from), further_out(edit rng, guess, to))
  for outer in [(outer_from, to), (from, outer_to), (outer_from, outer_to)] {
    wider = FloatSearch { ..search, from: outer.0, to: outer.1 }
    expect wider.run(x => if x <= jump { -1.0 } else { 2.0 }, 0.0) == run
  }
}

test "when doubling has used its room, it goes straight to the endpoints" {
  search = FloatSearch { from: -huge, to: huge, tolerance: coarse_relative, guess: 0.0 }
  expect float_guess_evaluation_limit(-huge, huge, coarse_relative) == 144

  var doubled: List<F64> = [0.0]
  for doublings in 0..=46 {
    doubled.extend([(1.0).ldexp(doublings), (-1.0).ldexp(doublings)])
  }

  expect search.run(x => x * x, -1.0)
    == Run<F64, F64> { tried: doubled + [huge, -huge], outcome: :failed(:both_above) }

  reach = (1.0).ldexp(46)
  expect FloatSearch { ..search, budget: 95 }.run(x => x * x, -1.0).outcome
    == :failed(:still_widening_float(-reach, reach))

  far = search.run(x => x, 1e20)
  expect far.tried[..96] == doubled + [huge] and far.tried[96..].all(x => reach < x < huge)
  expect far.outcome == :answered(find_float(x => x, 1e20, reach, huge, coarse_relative))

  // The README warns of this.
  expect search.run(x => logistic(x / 1e14), 0.9).outcome == :failed(:nan_at_float(huge))
}

test "a crossing beyond the reach of doubling is found from an endpoint" {
  target = each(1e-200, 1.0, -1.0, 1e200)
  search = FloatSearch { from: -huge, to: huge, tolerance: full, guess: 0.0, step: 1e-300 }
  run = search.run(x => x, target)
  expect run.outcome == :answered(:exact(target)) and run.tried.has(huge.copysign(target))
}

test "the longest widening leaves enough for the hardest narrowing, and for a best point" {
  tolerance = each(full, fine, Tolerance { relative: 1e-3 }, Tolerance { relative: 1.0 })
  jump = each(-huge, -1e305, 1e305, huge.nextafter(0.0))
  search = FloatSearch { from: -huge, to: huge, tolerance, guess: 0.0, step: tiny }
  run = search.run(x => if x <= jump { -1.0 } else { 1.0 }, 0.0)
  (low, high) = ends(run.answer())
  expect low <= jump < high and is_narrow(low, high, tolerance)
  expect run.tried.size < float_guess_evaluation_limit(-huge, huge, tolerance)
}

test "endpoints that span every float don't lose a pair of crossings" {
  expect_across_every_float(x => (x - 1e7) * (x - 1e11), 0.0, 0.0, (9_994_240.0, 10_002_432.0), 52)
}

test "endpoints that span every float don't lead to where the function overflows" {
  expect_across_every_float(x => logistic(x / 1e7), 0.9, 0.0, (21_970_944.0, 21_987_328.0), 57)
}

test "endpoints that span every float don't cost more" {
  expect_across_every_float(x => x * x * x, 2e26, 10.0, (584_581_120.0, 585_105_408.0), 66)
}

test "a doubling that there's room for isn't skipped" {
  (from, to, tolerance) = (-99_999.0, (3.0).ldexp(63), Tolerance { relative: 0.01 })
  expect float_guess_evaluation_limit(from, to, tolerance) == 120

  run = FloatSearch { from, to, tolerance, guess: 1.0, step: 3.0 }.run(
    x => (x - 2e7) * (x - 3e7),
    0.0,
  )
  expect run.tried.find(12_582_913.0) is some(at) and run.tried[at + 1] == 25_165_825.0
  expect run.outcome is :answered(:narrowed(_))
  expect ends(run.answer()) == (19_922_944.0, 20_054_016.0) and run.tried.size == 48
}
