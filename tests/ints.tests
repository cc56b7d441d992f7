import crossing { Answer, Bracket, Point, find_int }

const lowest = Int.min_value()
const highest = Int.max_value()

fn between<Y>(take below: (Int, Y), take above: (Int, Y)) -> Bracket<Int, Y> {
  Bracket {
    below: Point { x: below.0, value: below.1 },
    above: Point { x: above.0, value: above.1 },
  }
}

test "an exact hit is found inside the range and at either end" {
  root = each(0, 1, 37, 99, 100)
  expect find_int(x => x * x, root * root, 0, 100) == :exact(root)
  expect find_int(x => x * x, root * root, 100, 0) == :exact(root)
}

test "a target between two values gives the neighbors on either side" {
  expect find_int(x => x * x, 50, 0, 100) == :narrowed(between((7, 49), (8, 64)))
  expect find_int(x => x * x, 50, -100, 0) == :narrowed(between((-7, 49), (-8, 64)))
}

test "low and high order a bracket's ends by x" {
  bracket = each(between((7, 0), (8, 1)), between((8, 0), (7, 1)))
  expect bracket.low() == 7 and bracket.high() == 8
}

test "a run of hits gives the one that's nearest to the start" {
  expect find_int(x => x / 10, 4, 0, 100) == :exact(40)
  expect find_int(x => x / 10, 4, 100, 0) == :exact(49)
  expect find_int(x => x / 10, 4, 0, 45) == :exact(40)
}

test "any Int can be found in the whole range" (x: Int) {
  wanted = each(x, lowest, lowest + 1, -1, 0, highest - 1, highest)
  expect find_int(n => n, wanted, lowest, highest) == :exact(wanted)
  expect find_int(n => n, wanted, highest, lowest) == :exact(wanted)
}

test "values can be floats, Bools or text" {
  expect find_int(x => F64(x) / 4.0, 1.1, 0, 9) == :narrowed(between((4, 1.0), (5, 1.25)))
  expect find_int(x => x >= 1234, true, 0, highest) == :exact(1234)

  words: List<Text> = ["ant", "bee", "cat", "dog"]
  expect find_int(at => words[at], "cat", 0, 3) == :exact(2)
}

test "endpoints on the same side are refused" {
  expect find_int(x => x, 10, 0, 9) fails :both_below
  expect find_int(x => x * x, 1, -5, 5) fails :both_above
  expect find_int(x => x, 10, 3, 3) fails :both_below
  expect find_int(x => x, 3, 3, 3) == :exact(3)
}

test "a NaN is reported with the place where it came up" {
  bad = each(0, 8, 4, 6)
  expect find_int(x => if x == bad { F64.nan() } else { F64(x) }, 6.5, 0, 8) fails :nan_value(bad)
  expect find_int(x => F64(x), F64.nan(), 0, 8) fails :nan_target
}

type Unmeasurable { size: Int }

test "the function's own failure is passed on" {
  expect find_int(
    size => if size == 4 { fail Unmeasurable { size } } else { size },
    3,
    0,
    8,
  ) fails Unmeasurable { size: 4 }
}

// The model: walks from one end of `values` until it reaches or passes the target.
fn scan(values: [Int], target: Int, is_backward: Bool) -> Answer<Int, Int>? {
  var before: (Int, Int)? = none
  for step in 0..values.size {
    x = if is_backward { values.size - 1 - step } else { step }
    here = (x, values[x])
    if here.1 == target { return :exact(x) }
    if before is some(last) {
      if last.1 < target < here.1 { return :narrowed(between(last, here)) }
      if here.1 < target < last.1 { return :narrowed(between(here, last)) }
    }

    before = here
  }

  none
}

// With so few values, runs of equal ones are common.
type Level = Int where 0 <= it <= 6

test "a monotone function gives what a linear scan gives" (first: Level, rest: List<Level>) {
  rising = (rest.map(level => Int(level)) + [first]).sorted()
  values = if each(false, true) { rising.reversed() } else { rising }
  is_backward = each(false, true)
  (from, to) = if is_backward { (values.size - 1, 0) } else { (0, values.size - 1) }

  for target in -1..=7 {
    if scan(values, target, is_backward) is some(expected) {
      expect find_int(x => values[x], target, from, to) == expected
    } else if values[0] < target {
      expect find_int(x => values[x], target, from, to) fails :both_below
    } else {
      expect find_int(x => values[x], target, from, to) fails :both_above
    }
  }
}
