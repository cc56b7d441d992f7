import crossing { find_int_from_guess, int_evaluation_limit, int_guess_evaluation_limit }
import random
import ./helpers { Diverged, highest, lowest }
import ./runs { IntSearch }

test "a run of hits gives the one that's nearest to `from`, whatever the guess" {
  guess = each(0, 40, 45, 49, 1000)
  expect find_int_from_guess(n => n / 10, 4, 0, 1000, guess) == :exact(40)
  expect find_int_from_guess(n => n / 10, 4, 1000, 0, guess) == :exact(49)
}

test "after a hit at the guess, it only widens toward `from`" {
  search = IntSearch { from: 0, to: 1000, guess: 45 }
  expect search.run(n => n / 10, 4).tried == [45, 44, 43, 41, 37, 39, 40]
  expect find_int_from_guess(n => n / 10, 4, 0, 1000, 45, budget: 4) fails :still_widening_int(
    41,
    45,
  )
}

test "a hit on the `from` side stops the other side, and one on the `to` side starts narrowing" {
  expect IntSearch { from: 0, to: 1000, guess: 51 }.run(n => n / 10, 4).tried
    == [51, 52, 50, 53, 49, 47, 43, 35, 39, 41, 40]
  expect IntSearch { from: 0, to: 1000, guess: 37 }.run(n => n / 10, 4).tried
    == [37, 38, 36, 39, 35, 41, 40]
  expect find_int_from_guess(n => n / 10, 4, 0, 1000, 51, budget: 6) fails :still_widening_int(
    47,
    53,
  )
}

test "a side stops at its endpoint, and the other goes on alone" {
  run = IntSearch { from: -20, to: 5, guess: 0, step: 3, budget: 7 }.run(n => n * n, -1)
  expect run.tried == [0, 3, -3, 5, -6, -12, -20] and run.outcome == :failed(:both_above)
  expect find_int_from_guess(n => n, 9, 3, 3, 3) fails :both_below
  expect find_int_from_guess(n => n, 3, 3, 3, 3) == :exact(3)
}

test "the endpoints needn't straddle the target" {
  expect find_int_from_guess(n => n * n, 49, -100, 100, 0) == :exact(7)
  expect find_int_from_guess(n => n * n, 49, 100, -100, 0) == :exact(-7)
}

test "the endpoints may span every Int" {
  near = IntSearch { from: lowest, to: highest, guess: 1_000_000 }.run(n => n, 1_000_005)
  expect near.outcome == :answered(:exact(1_000_005)) and near.tried.size == 10
  expect find_int_from_guess(n => n, lowest, lowest, highest, highest) == :exact(lowest)
  expect find_int_from_guess(n => n, highest, lowest, highest, lowest, highest) == :exact(highest)
  expect int_guess_evaluation_limit(lowest, highest) == 198
}

test "bad arguments are refused before any call" {
  expect find_int_from_guess(_ => panic("called"), 1, 0, 10, each(11, -1)) fails :bad_guess
  expect find_int_from_guess(_ => panic("called"), 1, 10, 0, each(11, -1)) fails :bad_guess
  expect find_int_from_guess(_ => panic("called"), 1, 0, 10, 5, each(0, -1)) fails :bad_step
  expect find_int_from_guess(_ => panic("called"), 1, 0, 10, 5, budget: 2) fails :budget_below(3)
  expect find_int_from_guess(_ => panic("called"), 1, 0, 1, 0, budget: 1) fails :budget_below(2)
  expect find_int_from_guess(_ => panic("called"), F64.nan(), 0, 10, 5) fails :nan_target
}

test "a NaN or a failure ends the search, while it widens or narrows" {
  bad = each(10, 11, 9, 18, 16)
  expect find_int_from_guess(
    n => if n == bad { F64.nan() } else { F64(n) },
    16.5,
    0,
    99,
    10,
  ) fails :nan_at_int(bad)
  expect find_int_from_guess(
    n => if n == bad { fail Diverged {} } else { n },
    17,
    0,
    99,
    10,
  ) fails Diverged {}
}

test "values can be Bools or text" {
  expect find_int_from_guess(n => n >= 1234, true, 0, highest, 5000) == :exact(1234)

  words: List<Text> = ["ant", "bee", "cat", "dog"]
  expect find_int_from_guess(at => words[at], "cat", 0, 3, 1) == :exact(2)
}

// With so few values, runs of equal ones are common.
type Level = Int where 0 <= it <= 4

test "a monotone function gives the ordinary answer from any guess" (
  first: Level,
  rest: List<Level>,
  seed: u64,
) {
  rising = (rest.map(level => Int(level)) + [first]).sorted()
  values = if each(false, true) { rising.reversed() } else { rising }
  (from, to) = each((0, values.size - 1), (values.size - 1, 0))
  var rng = random.new(seed)
  for target in -1..=5 {
    search = IntSearch { from, to, guess: rng.below(values.size), step: 1 + rng.below(4) }
    ordinary = IntSearch { from, to }.run(x => values[x], target)
    expect search.run(x => values[x], target).outcome == ordinary.outcome
  }
}

// Returns an Int of any length, and now and then an extreme one.
fn wild_int(edit rng: random.Rng) -> Int {
  size = (if rng.below(3) == 0 { highest } else { rng.below(highest) }) >> (rng.below(8) * 9)
  if rng.below(2) == 0 { size } else { -1 - size }
}

fn wild_search(edit rng: random.Rng) -> IntSearch {
  (a, b, c) = (wild_int(edit rng), wild_int(edit rng), wild_int(edit rng))
  step = if rng.below(2) == 0 { 1 } else { max(1, wild_int(edit rng)) }
  IntSearch { from: a, to: b, guess: c.clamp(min(a, b), max(a, b)), step }
}

test "a monotone function gives the ordinary answer anywhere in the range" (seed: u64) {
  var rng = random.new(seed)
  search = wild_search(edit rng)
  (low, high) = (wild_int(edit rng), wild_int(edit rng))
  run = search.run(x => Int(x >= low) + Int(x > high), 1)
  ordinary = IntSearch { ..search, guess: none }.run(x => Int(x >= low) + Int(x > high), 1)
  expect run.outcome == ordinary.outcome
  expect run.tried.size <= int_guess_evaluation_limit(search.from, search.to)
}

// Is mostly above 0, so that a search often has to widen for a while.
fn noise(x: Int, seed: u64) -> Int {
  var rng = random.new(seed ^ u64.wrap(x))
  if rng.below(1 << Int(seed % 8)) == 0 { rng.below(3) - 1 } else { 1 }
}

test "a function with many crossings gets a true answer, and every budget the start of it" (
  seed: u64,
) {
  var rng = random.new(seed)
  search = wild_search(edit rng)
  (from, to) = (search.from, search.to)
  all = search.run(x => noise(x, seed), 0).tried
  expect all.size <= int_guess_evaluation_limit(from, to) <= 3 * int_evaluation_limit(from, to)
  expect all.all(x => min(from, to) <= x <= max(from, to)) and Set.of(all).size == all.size

  for budget in 3..=all.size + 1 {
    run = IntSearch { ..search, budget }.run(x => noise(x, seed), 0)
    expect run.tried == all.first_items(budget)
    match run.outcome {
      :answered(:exact(x)) => expect noise(x, seed) == 0 and budget >= all.size
      :answered(:narrowed(bracket)) => {
        expect noise(bracket.below.x, seed) < 0 < noise(bracket.above.x, seed)
        expect bracket.low() + 1 == bracket.high() and budget >= all.size
      }
      :answered(:out_of_budget(bracket)) => {
        expect noise(bracket.below.x, seed) < noise(bracket.above.x, seed) and budget < all.size
        expect not run.tried.any(x => bracket.low() < x < bracket.high())
      }
      :failed(:still_widening_int(low, high)) => {
        expect run.tried.min() == low and run.tried.max() == high and budget < all.size
      }
      :failed(problem) => {
        expect problem == if noise(from, seed) < 0 { :both_below } else { :both_above }
        expect run.tried.has(from) and run.tried.has(to)
        expect run.tried.all(x => noise(x, seed) * noise(from, seed) == 1)
      }
    }
  }
}

test "endpoints that it didn't evaluate can move further out, and nothing changes" (seed: u64) {
  var rng = random.new(seed)
  search = wild_search(edit rng)
  run = search.run(x => noise(x, seed), 0)
  if run.tried.has(search.from) or run.tried.has(search.to) { return }

  (from, to) = if search.from < search.to { (lowest, highest) } else { (highest, lowest) }
  wider = IntSearch { ..search, from: each(search.from, from), to: each(search.to, to) }
  expect wider.run(x => noise(x, seed), 0) == run
}
