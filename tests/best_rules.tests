// Runs each float search with and without a best point, on random functions, and compares the two.
import crossing {
  Answer, Bracket, Estimate, Point, Tolerance, find_float, find_float_best,
  find_float_best_from_guess, find_float_from_guess, float_best_evaluation_limit,
  float_guess_evaluation_limit, unlimited,
}
import random
import ./helpers { wild, wild_tolerance }

type Search { seed: u64, from: F64, to: F64, tolerance: Tolerance, guess: F64?, step: F64 }

fn Search.at(self, x: F64) -> F64 {
  var rng = random.new(@seed ^ x.bits())
  value = wild(edit rng, 0)
  match rng.below(100) {
    0 => (0.0).copysign(value)
    1..=9 => F64.infinity().copysign(value)
    else => value
  }
}

fn Search.try_at(self, x: F64, edit tried: List<F64>) -> F64 {
  tried.push(x)
  @at(x)
}

// Returns how many evaluations the search took without a best point.
fn Search.compare(self, budget: Int) -> Int {
  var alone = List<F64>(), tried = List<F64>()
  estimate = @estimate(budget, edit tried) catch problem {
    expect @answer(budget, edit alone) fails same and same == problem
    expect tried == alone
    return alone.size
  }

  expect estimate.answer == @answer(budget, edit alone)
  expect tried.first_items(alone.size) == alone and tried.size <= min(budget, @limit())

  best = estimate.best
  expect best.value.bits() == @at(best.x).bits()
  match estimate.answer {
    :exact(x) => expect best.x == x and tried == alone
    :narrowed(bracket) | :out_of_budget(bracket) => {
      Bracket { below, above } = bracket
      added = tried[alone.size..].map(x => Point { x, value: @at(x) })
      expect added.size <= Int(below.value.is_finite() and above.value.is_finite())
      expect added.all(point => bracket.low() < point.x < bracket.high() and not alone.has(point.x))

      // The sort is stable, so it breaks ties in this order.
      candidates: List<Point<F64, F64>> = [below, above]
      expect best == (candidates + added).sorted_by(point => point.value.abs())[0]
    }
  }

  alone.size
}

fn Search.answer(self, budget: Int, edit tried: List<F64>) -> Answer<F64, F64> {
  if @guess is some(guess) {
    find_float_from_guess(
      x => @try_at(x, edit tried),
      0.0,
      @from,
      @to,
      @tolerance,
      guess,
      @step,
      budget,
    )
  } else {
    find_float(x => @try_at(x, edit tried), 0.0, @from, @to, @tolerance, budget)
  }
}

fn Search.estimate(self, budget: Int, edit tried: List<F64>) -> Estimate {
  if @guess is some(guess) {
    find_float_best_from_guess(
      x => @try_at(x, edit tried),
      0.0,
      @from,
      @to,
      @tolerance,
      guess,
      @step,
      budget,
    )
  } else {
    find_float_best(x => @try_at(x, edit tried), 0.0, @from, @to, @tolerance, budget)
  }
}

fn Search.limit(self) -> Int {
  if @guess is none {
    float_best_evaluation_limit(@from, @to, @tolerance)
  } else {
    float_guess_evaluation_limit(@from, @to, @tolerance)
  }
}

test "a best point only adds one new place to the same search, within any budget" (seed: u64) {
  var rng = random.new(seed)
  scale = rng.below(2098) - 1073
  places = List.filled_by(3, _ => wild(edit rng, scale)).sorted()
  (from, to) = each((places[0], places[2]), (places[2], places[0]))
  search = Search {
    seed,
    from,
    to,
    tolerance: wild_tolerance(edit rng, from, to),
    guess: if each(true, false) { places[1] } else { none },
    step: wild(edit rng, scale).abs(),
  }

  // Only a budget, and not the limit, should ever cost a user the new point.
  needed = search.compare(unlimited)
  expect needed < search.limit()
  for budget in [rng.below(needed + 1), needed - 1, needed, needed + 1] {
    _ = search.compare(budget)
  }
}
