import crossing { Answer, Bracket, Point, find_int, int_evaluation_limit }
import random
import ./helpers { highest, lowest }
import ./runs { IntSearch }

fn between<Y>(take below: (Int, Y), take above: (Int, Y)) -> Bracket<Int, Y> {
  Bracket {
    below: Point { x: below.0, value: below.1 },
    above: Point { x: above.0, value: above.1 },
  }
}

test "an exact hit is found inside the range and at either end" {
  root = each(0, 1, 37, 99, 100)
  expect find_int(x => x * x, root * root, 0, 100) == :exact(root)
  expect find_int(x => x * x, root * root, 100, 0) == :exact(root)
}

test "a hit at `from` is the answer, and `to` isn't evaluated" {
  (from, to) = each((1, 9), (9, 1))
  expect find_int(x => if x == from { 0 } else { panic("called") }, 0, from, to) == :exact(from)
}

test "a target between two values gives the neighbors on either side" {
  expect find_int(x => x * x, 50, 0, 100) == :narrowed(between((7, 49), (8, 64)))
  expect find_int(x => x * x, 50, -100, 0) == :narrowed(between((-7, 49), (-8, 64)))
}

test "low and high order a bracket's ends by x" {
  bracket = each(between((7, 0), (8, 1)), between((8, 0), (7, 1)))
  expect bracket.low() == 7 and bracket.high() == 8
}

test "a run of hits gives the one that's nearest to the start" {
  expect find_int(x => x / 10, 4, 0, 100) == :exact(40)
  expect find_int(x => x / 10, 4, 100, 0) == :exact(49)
  expect find_int(x => x / 10, 4, 0, 45) == :exact(40)
}

test "any Int can be found in the whole range" (x: Int) {
  wanted = each(x, lowest, lowest + 1, -1, 0, highest - 1, highest)
  expect find_int(n => n, wanted, lowest, highest) == :exact(wanted)
  expect find_int(n => n, wanted, highest, lowest) == :exact(wanted)
}

test "values can be floats, Bools or text" {
  expect find_int(x => F64(x) / 4.0, 1.1, 0, 9) == :narrowed(between((4, 1.0), (5, 1.25)))
  expect find_int(x => x >= 1234, true, 0, highest) == :exact(1234)

  words: List<Text> = ["ant", "bee", "cat", "dog"]
  expect find_int(at => words[at], "cat", 0, 3) == :exact(2)
}

test "endpoints on the same side are refused" {
  expect find_int(x => x, 10, 0, 9) fails :both_below
  expect find_int(x => x * x, 1, -5, 5) fails :both_above
  expect find_int(x => x, 10, 3, 3) fails :both_below
  expect find_int(x => x, 3, 3, 3) == :exact(3)
}

test "a NaN is reported with the place where it came up" {
  bad = each(0, 8, 4, 6)
  expect find_int(x => if x == bad { F64.nan() } else { F64(x) }, 6.5, 0, 8) fails :nan_at_int(bad)
  expect find_int(x => F64(x), F64.nan(), 0, 8) fails :nan_target
}

test "a NaN at any step is reported, and ends the search" {
  bad_call = each(1..=66)
  var calls = 0
  run = IntSearch { from: lowest, to: highest }.run(x => {
    calls += 1
    if calls == bad_call { F64.nan() } else { F64(x) }
  }, -0.5)

  expect run.tried.size == bad_call
  expect run.outcome == :failed(:nan_at_int(run.tried[bad_call - 1]))
}

test "a NaN target is refused before any call" {
  expect find_int(_ => panic("called"), F64.nan(), 0, 8) fails :nan_target
}

type Unmeasurable { size: Int }

test "the function's own failure is passed on" {
  expect find_int(
    size => if size == 4 { fail Unmeasurable { size } } else { size },
    3,
    0,
    8,
  ) fails Unmeasurable { size: 4 }
}

// The model: walks from one end of `values` until it reaches or passes the target.
fn scan(values: [Int], target: Int, is_backward: Bool) -> Answer<Int, Int>? {
  var before: (Int, Int)? = none
  for step in 0..values.size {
    x = if is_backward { values.size - 1 - step } else { step }
    here = (x, values[x])
    if here.1 == target { return :exact(x) }
    if before is some(last) {
      if last.1 < target < here.1 { return :narrowed(between(last, here)) }
      if here.1 < target < last.1 { return :narrowed(between(here, last)) }
    }

    before = here
  }

  none
}

// With so few values, runs of equal ones are common.
type Level = Int where 0 <= it <= 6

test "a monotone function gives what a linear scan gives" (first: Level, rest: List<Level>) {
  rising = (rest.map(level => Int(level)) + [first]).sorted()
  values = if each(false, true) { rising.reversed() } else { rising }
  is_backward = each(false, true)
  (from, to) = if is_backward { (values.size - 1, 0) } else { (0, values.size - 1) }

  for target in -1..=7 {
    if scan(values, target, is_backward) is some(expected) {
      expect find_int(x => values[x], target, from, to) == expected
    } else if values[0] < target {
      expect find_int(x => values[x], target, from, to) fails :both_below
    } else {
      expect find_int(x => values[x], target, from, to) fails :both_above
    }
  }
}

test "the limit is the two endpoints and one evaluation for each halving" {
  expect int_evaluation_limit(5, 5) == 2 and int_evaluation_limit(5, 6) == 2
  expect int_evaluation_limit(0, 2) == 3
  expect int_evaluation_limit(0, 1024) == 12 and int_evaluation_limit(1025, 0) == 13
  expect int_evaluation_limit(lowest, highest) == 66
}

test "some function needs the whole limit, and none needs more" {
  width = each(1..70)
  var worst = 0
  for jump in 1..=width {
    run = IntSearch { from: 0, to: width }.run(x => x >= jump, true)
    expect run.outcome is :answered(_)
    worst = max(worst, run.tried.size)
  }

  expect worst == int_evaluation_limit(0, width)
}

test "a budget that runs out leaves the bracket that was reached" {
  expect find_int(x => x * x, 50, 0, 100, budget: 3) == :out_of_budget(between((0, 0), (50, 2500)))
  expect find_int(x => x / 10, 5, 0, 100, budget: 4) == :out_of_budget(between((25, 2), (50, 5)))
  expect find_int(x => x * x, 50, 0, 100, budget: 9) == :narrowed(between((7, 49), (8, 64)))
}

test "a budget that can't narrow anything is refused before any call" {
  expect find_int(_ => panic("called"), 1, 0, 9, budget: each(lowest, 0, 2)) fails :budget_below(3)
  expect find_int(x => 2 * x, 1, 0, 1, budget: 1) fails :budget_below(2)
  expect find_int(x => 2 * x, 1, 0, 1, budget: 2) == :narrowed(between((0, 0), (1, 2)))
}

type Budget = Int where 3 <= it <= 70

test "a function with many crossings gets a true answer within its budget" (
  from: Int,
  to: Int,
  seed: u64,
  budget: Budget,
) {
  if from == to { return }

  run = IntSearch { from, to, budget }.run(x => noise(x, from, to, seed), 0)
  (tried, answer) = (run.tried, run.answer())
  limit = int_evaluation_limit(from, to)
  expect tried.size <= min(budget, limit)
  expect tried.all(x => min(from, to) <= x <= max(from, to) and tried.count(n => n == x) == 1)
  match answer {
    :exact(x) => expect noise(x, from, to, seed) == 0
    :narrowed(bracket) => {
      expect noise(bracket.below.x, from, to, seed) < 0 < noise(bracket.above.x, from, to, seed)
      expect bracket.low() + 1 == bracket.high()
    }
    :out_of_budget(bracket) => {
      expect noise(bracket.below.x, from, to, seed) < 0 <= noise(bracket.above.x, from, to, seed)
      expect tried.size == budget and budget < limit
      expect not tried.any(x => bracket.low() < x < bracket.high())
      expect bracket.low() > min(from, to) or bracket.high() < max(from, to)
    }
  }
}

// Is below 0 at `from`, above it at `to`, and random in between.
fn noise(x: Int, from: Int, to: Int, seed: u64) -> Int {
  if x == from { return -1 }
  if x == to { return 1 }
  var rng = random.new(seed ^ u64.wrap(x))
  rng.below(5) - 2
}
