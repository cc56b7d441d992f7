// Runs each float search with and without a best point, on random functions, and compares the two.
import crossing { Bracket, Point }
import random
import ./helpers { infinity, wild, wild_tolerance }
import ./runs { FloatSearch }

fn noise(x: F64, seed: u64) -> F64 {
  var rng = random.new(seed ^ x.bits())
  value = wild(edit rng, 0)
  match rng.below(100) {
    0 => (0.0).copysign(value)
    1..=9 => infinity.copysign(value)
    else => value
  }
}

// Returns how many evaluations the search took without a best point.
fn compare(search: FloatSearch, seed: u64) -> Int {
  plain = search.run(x => noise(x, seed), 0.0)
  run = search.run_for_best(x => noise(x, seed), 0.0)
  (alone, tried) = (plain.tried, run.tried)
  expect run.outcome == plain.outcome
  best = run.best else {
    expect tried == alone
    return alone.size
  }

  expect tried.first_items(alone.size) == alone
  expect tried.size <= min(search.budget, search.best_limit())
  expect best.value.bits() == noise(best.x, seed).bits()
  match run.answer() {
    :exact(x) => expect best.x == x and tried == alone
    :narrowed(bracket) | :out_of_budget(bracket) => {
      Bracket { below, above } = bracket
      added = tried[alone.size..].map(x => Point { x, value: noise(x, seed) })
      expect added.size <= Int(below.value.is_finite() and above.value.is_finite())
      expect added.all(point => bracket.low() < point.x < bracket.high() and not alone.has(point.x))

      // The sort is stable, so it breaks ties in this order.
      candidates: List<Point<F64, F64>> = [below, above]
      expect best == (candidates + added).sorted_by(point => point.value.abs())[0]
    }
  }

  alone.size
}

test "a best point only adds one new place to the same search, within any budget" (seed: u64) {
  var rng = random.new(seed)
  scale = rng.below(2098) - 1073
  places = List.filled_by(3, _ => wild(edit rng, scale)).sorted()
  (from, to) = each((places[0], places[2]), (places[2], places[0]))
  search = FloatSearch {
    from,
    to,
    tolerance: wild_tolerance(edit rng, from, to),
    guess: if each(true, false) { places[1] } else { none },
    step: wild(edit rng, scale).abs(),
  }

  // Only a budget, and not the limit, should ever cost a user the new point.
  needed = compare(search, seed)
  expect needed < search.best_limit()
  for budget in [rng.below(needed + 1), needed - 1, needed, needed + 1] {
    _ = compare(FloatSearch { ..search, budget }, seed)
  }
}
