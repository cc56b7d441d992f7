// Finds where a function crosses a target, between two endpoints whose values lie on opposite sides
// of it.

pub module

// An input of the function, with the value that the function gave for it.
pub data Point<X, Y> { x: X, value: Y }

// Two points whose values straddle the target. They're named for their values, so `below` has the
// larger x where the function is falling. What lies between them may be a crossing, a jump, or
// several of those.
pub data Bracket<X, Y> { below: Point<X, Y>, above: Point<X, Y> }

// - `exact`: the function equals the target there.
// - `narrowed`: the search finished, and neither end equals the target.
pub type Answer<X, Y> = exact(X) | narrowed(Bracket<X, Y>)

pub type Problem<X> = both_below | both_above | nan_target | nan_value(X)

Problem<X: Shown> is Shown {
  fn text(self) -> Text {
    match self {
      :both_below => "the function is below the target at both endpoints"
      :both_above => "the function is above the target at both endpoints"
      :nan_target => "the target is NaN"
      :nan_value(x) => "the function is NaN at {x}"
    }
  }
}

// Returns the smaller x of the two ends.
pub fn Bracket.low<X: Ordered + Plain, Y>(self) -> X {
  if @below.x < @above.x { @below.x } else { @above.x }
}

// Returns the larger x of the two ends.
pub fn Bracket.high<X: Ordered + Plain, Y>(self) -> X {
  if @below.x < @above.x { @above.x } else { @below.x }
}

// Bisects the integers between `from` and `to`, which may be any Ints, in either order.
//
// If `f` is monotone, this finds the first x at which a scan from `from` toward `to` would reach or
// pass the target. A failure of `f` ends the search, and is passed on.
pub fn find_int<Y: Ordered + Copy + Owned, E>(
  f: fn(Int) -> Y fails E,
  target: Y,
  from: Int,
  to: Int,
) -> Answer<Int, Y> fails Problem<Int> | E {
  if is_nan(target) { fail Problem<Int>.nan_target }

  var near = evaluate(f, from)
  if near.value == target { return :exact(from) }
  var far = evaluate(f, to)
  check_sides(near, far, target)

  // A hit doesn't end the search, since there may be another that's nearer to `from`.
  while distance(near.x, far.x) > 1 {
    middle = evaluate(f, midpoint(near.x, far.x))
    if is_same_side(middle.value, near.value, target) { near = middle } else { far = middle }
  }

  if far.value == target { :exact(far.x) } else { :narrowed(bracket_of(near, far)) }
}

fn evaluate<X: Plain, Y: Ordered + Owned, E>(f: fn(X) -> Y fails E, x: X) -> Point<X, Y>
    fails Problem<X> | E {
  value = f(x)
  if is_nan(value) { fail Problem<X>.nan_value(x) }
  Point { x, value }
}

// A NaN is the one value that doesn't equal itself, so this works for any type that may hold one.
fn is_nan<Y: Equal>(value: Y) -> Bool { value != value }

fn is_same_side<Y: Ordered>(a: Y, b: Y, target: Y) -> Bool {
  (a < target and b < target) or (a > target and b > target)
}

fn check_sides<X: Plain, Y: Ordered>(a: Point<X, Y>, b: Point<X, Y>, target: Y) fails Problem<X> {
  if is_same_side(a.value, b.value, target) {
    fail if a.value < target { Problem<X>.both_below } else { Problem<X>.both_above }
  }
}

fn bracket_of<X, Y: Ordered>(take a: Point<X, Y>, take b: Point<X, Y>) -> Bracket<X, Y> {
  if a.value < b.value { Bracket { below: a, above: b } } else { Bracket { below: b, above: a } }
}

// The distance between two Ints may not fit in an Int, and nor may their sum.
fn distance(a: Int, b: Int) -> u64 { u64((i128(a) - b).abs()) }

fn midpoint(a: Int, b: Int) -> Int { Int((i128(a) + b) / 2) }
