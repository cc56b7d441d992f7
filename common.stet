// The helpers that the integer and float searches share.

part of crossing

// A NaN is the one value that doesn't equal itself, so this works for any type that may hold one.
fn is_nan<Y: Equal>(value: Y) -> Bool { value != value }

fn is_same_side<Y: Ordered>(a: Y, b: Y, target: Y) -> Bool {
  (a < target and b < target) or (a > target and b > target)
}

// The endpoints take two evaluations, and it takes a third to answer with a smaller bracket.
fn check_budget(budget: Int, limit: Int) fails Problem {
  least = min(3, limit)
  if budget < least { fail Problem.budget_below(least) }
}

fn check_sides<X, Y: Ordered>(a: Point<X, Y>, b: Point<X, Y>, target: Y) fails Problem {
  if is_same_side(a.value, b.value, target) { fail same_side_problem(a.value, target) }
}

fn same_side_problem<Y: Ordered>(value: Y, target: Y) -> Problem {
  if value < target { :both_below } else { :both_above }
}

fn bracket_of<X, Y: Ordered>(take a: Point<X, Y>, take b: Point<X, Y>) -> Bracket<X, Y> {
  if a.value < b.value { Bracket { below: a, above: b } } else { Bracket { below: b, above: a } }
}

// The distance between two Ints may not fit in an Int, and nor may their sum.
fn distance(a: Int, b: Int) -> u64 { u64((i128(a) - b).abs()) }

fn midpoint(a: Int, b: Int) -> Int { Int((i128(a) + b) / 2) }

// Returns how many bisections it can take to get from this many gaps down to one.
fn halvings(gaps: u64) -> Int {
  if gaps <= 1 { 0 } else { (gaps - 1).bit_width() }
}
