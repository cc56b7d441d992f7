// This file is only here for its proofs, and the package's users can't import it. A generic search
// is proved for the types and functions that it's given, so these give it any function at all.

part proved_imports

pub fn search_ints_by_ints(f: fn(Int) -> Int, target: Int, from: Int, to: Int, budget: Int?) {
  _ = search_ints(f, target, from, to, budget)
}

pub fn search_ints_by_floats(f: fn(Int) -> F64, target: F64, from: Int, to: Int, budget: Int?) {
  _ = search_ints(f, target, from, to, budget)
}

pub fn search_ints_by_bools(f: fn(Int) -> Bool, target: Bool, from: Int, to: Int, budget: Int?) {
  _ = search_ints(f, target, from, to, budget)
}

fn search_ints<Y: Ordered + Plain>(
  f: fn(Int) -> Y,
  target: Y,
  from: Int,
  to: Int,
  budget: Int?,
) -> Answer<Int, Y> {
  spec least_budget = if -1 <= to - from <= 1 { 2 } else { 3 }
  spec can_afford = (budget else least_budget) >= least_budget

  // With a function that's never NaN, the search is refused exactly when something is wrong.
  claim if is_never_nan(f) { succeeds == (can_afford and straddles(f, target, from, to)) }

  // For a monotone function, a scan from `from` would meet nothing before it got to the answer.
  claim if is_monotone(f, min(from, to), max(from, to))
      and can_afford
      and straddles(f, target, from, to) {
    succeeds
  }

  claim if succeeds and is_monotone(f, min(from, to), max(from, to)) {
    match result {
      :exact(x) => f(x) == target and is_clear_before(f, target, from, x)
      :narrowed(Bracket { below, above }) => {
        passed = if f(from) < target { above.x } else { below.x }
        is_clear_before(f, target, from, passed)
      }
      :out_of_budget(_) => budget is not none
    }
  }

  claim never panics

  if budget is some(most) {
    crossing.find_int(f, target, from, to, most)
  } else {
    crossing.find_int(f, target, from, to)
  }
}

pub fn guess_ints_by_ints(f: fn(Int) -> Int, target: Int, search: GuessedInts) {
  _ = guess_ints(f, target, search)
}

pub fn guess_ints_by_floats(f: fn(Int) -> F64, target: F64, search: GuessedInts) {
  _ = guess_ints(f, target, search)
}

pub fn guess_ints_by_bools(f: fn(Int) -> Bool, target: Bool, search: GuessedInts) {
  _ = guess_ints(f, target, search)
}

pub data GuessedInts { from: Int, to: Int, guess: Int, step: Int, budget: Int }

fn guess_ints<Y: Ordered + Plain>(
  f: fn(Int) -> Y,
  target: Y,
  search: GuessedInts,
) -> Answer<Int, Y> {
  spec from = search.from
  spec to = search.to
  spec is_valid = is_between(search.guess, from, to) and search.step > 0
  spec can_finish = is_valid and search.budget >= crossing.int_guess_evaluation_limit(from, to)

  // With a function that's never NaN, it finds a crossing whenever the endpoints straddle one.
  claim if can_finish and straddles(f, target, from, to) and is_never_nan(f) {
    succeeds and result is not :out_of_budget(_)
  }

  // For a monotone function, it gives the ordinary search's answer, and fails if that does.
  claim if can_finish and is_monotone(f, min(from, to), max(from, to)) {
    succeeds == straddles(f, target, from, to)
      and if succeeds { result == crossing.find_int(f, target, from, to) }
  }

  claim never panics

  crossing.find_int_from_guess(
    f, target, search.from, search.to, search.guess, search.step, search.budget,
  )
}

// With a function that's never NaN, the search is refused exactly when something is wrong with it.
pub fn search_floats(
  f: fn(F64) -> F64,
  target: F64,
  from: F64,
  to: F64,
  tolerance: Tolerance,
  budget: Int,
) -> Answer<F64, F64> {
  spec is_valid = from.is_finite()
    and to.is_finite()
    and tolerance.absolute.is_finite()
    and tolerance.absolute >= 0.0
    and 0.0 <= tolerance.relative <= 1.0
  spec least_budget = if is_valid and is_narrow(from, to, tolerance) { 2 } else { 3 }

  claim if budget >= least_budget and is_never_nan(f) {
    succeeds == (is_valid and straddles(f, target, from, to))
  }

  claim never panics except [crossing.rounding_broke_order]

  crossing.find_float(f, target, from, to, tolerance, budget)
}

// With a function that's never NaN, it finds a crossing whenever the endpoints straddle one.
pub fn guess_floats(
  f: fn(F64) -> F64,
  target: F64,
  from: F64,
  to: F64,
  tolerance: Tolerance,
  guess: F64,
  step: F64,
  budget: Int,
) -> Answer<F64, F64> {
  spec is_valid = is_between(guess, from, to) and step.is_finite() and step > 0.0
  spec can_finish = is_valid
    and crossing.float_guess_evaluation_limit(from, to, tolerance) returns limit
    and budget >= limit

  claim if can_finish and straddles(f, target, from, to) and is_never_nan(f) {
    succeeds and result is not :out_of_budget(_)
  }

  claim never panics except [crossing.rounding_broke_order, crossing.rounding_widened_part]

  crossing.find_float_from_guess(f, target, from, to, tolerance, guess, step, budget)
}

// With a function that's never NaN, asking for a best point doesn't change which searches succeed.
pub fn search_floats_for_best(
  f: fn(F64) -> F64,
  target: F64,
  from: F64,
  to: F64,
  tolerance: Tolerance,
  budget: Int,
) -> Estimate {
  claim if is_never_nan(f) {
    succeeds == (crossing.find_float(f, target, from, to, tolerance, budget) returns _)
  }

  claim never panics except [crossing.rounding_broke_order]

  crossing.find_float_best(f, target, from, to, tolerance, budget)
}

pub fn guess_floats_for_best(
  f: fn(F64) -> F64,
  target: F64,
  from: F64,
  to: F64,
  tolerance: Tolerance,
  guess: F64,
  step: F64,
  budget: Int,
) -> Estimate {
  claim if is_never_nan(f) {
    succeeds
      == (crossing.find_float_from_guess(
        f, target, from, to, tolerance, guess, step, budget,
      ) returns _)
  }

  claim never panics except [crossing.rounding_broke_order, crossing.rounding_widened_part]

  crossing.find_float_best_from_guess(f, target, from, to, tolerance, guess, step, budget)
}

// The terms of these claims.

// The values at the endpoints straddle the target, or one of them hits it.
pub spec fn straddles<X: Plain, Y: Ordered>(f: fn(X) -> Y, target: Y, from: X, to: X) -> Bool {
  f(from) <= target <= f(to) or f(to) <= target <= f(from)
}

pub spec fn is_never_nan<X: Plain, Y: Equal>(f: fn(X) -> Y) -> Bool {
  every x: X { f(x) == f(x) }
}

pub spec fn is_monotone<Y: Ordered>(f: fn(Int) -> Y, low: Int, high: Int) -> Bool {
  (every a: Int {
    every b: Int {
      if low <= a <= b <= high { f(a) <= f(b) }
    }
  })
    or (every a: Int {
      every b: Int {
        if low <= a <= b <= high { f(a) >= f(b) }
      }
    })
}

// Every value from `from` up to `end`, and not including it, is on the side where the scan began.
pub spec fn is_clear_before<Y: Ordered>(f: fn(Int) -> Y, target: Y, from: Int, end: Int) -> Bool {
  every x: Int {
    if from <= x < end or end < x <= from {
      if f(from) < target { f(x) < target } else { f(x) > target }
    }
  }
}
