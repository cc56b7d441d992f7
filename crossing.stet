// Finds where a function crosses a target, either between two endpoints whose values lie on
// opposite sides of it, or by searching outward from a guess. This file has the types that every
// search shares, and the searches are in its parts.

pub module

part ints, floats, guess_ints, guess_floats, widen_floats, best, common, terms, float_limit_proofs

// The default budget, which leaves only the search's own evaluation limit.
pub const unlimited: Int = Int.max_value()

// An input of the function, with the value that the function gave for it.
pub data Point<X, Y> { x: X, value: Y }

// Two points whose values straddle the target. They're named for their values, so `below` has the
// larger x where the function is falling. What lies between them may be a crossing, a jump, or
// several of those.
pub data Bracket<X, Y> { below: Point<X, Y>, above: Point<X, Y> }

// - `exact`: the function equals the target there.
// - `narrowed`: the search finished, and neither end equals the target.
// - `out_of_budget`: the narrowest bracket that the budget paid for. In an integer search, the end
//   that's nearer to `to` may equal the target, since it isn't yet known to be the first hit.
pub type Answer<X, Y> = exact(X) | narrowed(Bracket<X, Y>) | out_of_budget(Bracket<X, Y>)

// Every search fails with this one type, so that a function can use several without catching any.
pub type Problem =
  | both_below
  | both_above
  | endpoint_not_finite
  | nan_target
  | nan_at_int(Int)  // These two hold the x for which the function gave a NaN.
  | nan_at_float(F64)
  | bad_tolerance
  | budget_below(Int)  // It holds the smallest budget that would have been accepted.
  | bad_guess
  | bad_step
  | still_widening_int(Int, Int)  // These two hold the lowest and highest x that were tried.
  | still_widening_float(F64, F64)

Problem is Shown {
  fn text(self) -> Text {
    match self {
      :both_below => "the function is below the target at both endpoints"
      :both_above => "the function is above the target at both endpoints"
      :endpoint_not_finite => "an endpoint is infinite or NaN"
      :nan_target => "the target is NaN"
      :nan_at_int(x) => "the function is NaN at {x}"
      :nan_at_float(x) => "the function is NaN at {x}"
      :bad_tolerance => "a tolerance has to be finite and at least 0, and a relative one at most 1"
      :budget_below(least) => "the budget has to be at least {least} evaluations"
      :bad_guess => "the guess is NaN or outside the endpoints"
      :bad_step => "the step has to be finite and above 0"
      :still_widening_int(low, high) => "the budget ran out after widening from {low} to {high}"
      :still_widening_float(low, high) => "the budget ran out after widening from {low} to {high}"
    }
  }
}

// Returns the smaller x of the two ends.
pub fn Bracket.low<X: Ordered + Plain, Y>(self) -> X {
  claim if @below.x <= @above.x { result == @below.x }
  claim if @above.x <= @below.x { result == @above.x }

  if @below.x < @above.x { @below.x } else { @above.x }
}

// Returns the larger x of the two ends.
pub fn Bracket.high<X: Ordered + Plain, Y>(self) -> X {
  claim if @below.x <= @above.x { result == @above.x }
  claim if @above.x <= @below.x { result == @below.x }

  if @below.x < @above.x { @above.x } else { @below.x }
}
