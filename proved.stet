// This file is only here for its proofs, and the package's users can't import it. A generic search
// is proved for the types and functions that it's given, so these give it any function at all.
import ./crossing { Answer, Bracket, Tolerance, rounding_broke_order, find_float, find_int }

// The search is refused exactly when something is wrong with it.
pub fn search_ints(
  f: fn(Int) -> Int,
  target: Int,
  from: Int,
  to: Int,
  budget: Int,
) -> Answer<Int, Int> {
  spec least_budget = if -1 <= to - from <= 1 { 2 } else { 3 }

  claim succeeds
    == (budget >= least_budget and min(f(from), f(to)) <= target <= max(f(from), f(to)))
  claim never panics

  find_int(f, target, from, to, budget)
}

pub fn search_ints_by_floats(
  f: fn(Int) -> F64,
  target: F64,
  from: Int,
  to: Int,
  budget: Int,
) -> Answer<Int, F64> {
  claim never panics

  find_int(f, target, from, to, budget)
}

// For a monotone function, a scan from `from` would meet nothing before it got to the answer.
pub fn matches_scan(f: fn(Int) -> Int, target: Int, from: Int, to: Int) -> Answer<Int, Int> {
  claim if succeeds and is_monotone(f, min(from, to), max(from, to)) {
    match result {
      :exact(x) => f(x) == target and is_clear_before(f, target, from, x)
      :narrowed(Bracket { below, above }) => {
        passed = if f(from) < target { above.x } else { below.x }
        is_clear_before(f, target, from, passed)
      }
      :out_of_budget(_) => false
    }
  }

  find_int(f, target, from, to)
}

pub spec fn is_monotone(f: fn(Int) -> Int, low: Int, high: Int) -> Bool {
  (every a: Int {
    every b: Int {
      if low <= a <= b <= high { f(a) <= f(b) }
    }
  })
    or (every a: Int {
      every b: Int {
        if low <= a <= b <= high { f(a) >= f(b) }
      }
    })
}

// Every value from `from` up to `end`, and not including it, is on the side where the scan began.
pub spec fn is_clear_before(f: fn(Int) -> Int, target: Int, from: Int, end: Int) -> Bool {
  every x: Int {
    if from <= x < end or end < x <= from {
      if f(from) < target { f(x) < target } else { f(x) > target }
    }
  }
}

// With a function that's never NaN, the search is refused exactly when something is wrong with it.
pub fn search_floats(
  f: fn(F64) -> F64,
  target: F64,
  from: F64,
  to: F64,
  tolerance: Tolerance,
  budget: Int,
) -> Answer<F64, F64> {
  spec is_valid = from.is_finite()
    and to.is_finite()
    and tolerance.absolute.is_finite()
    and tolerance.absolute >= 0.0
    and 0.0 <= tolerance.relative <= 1.0
  spec straddles = f(from) <= target <= f(to) or f(to) <= target <= f(from)

  claim if budget >= 3 and (every x: F64 { not f(x).is_nan() }) {
    succeeds == (is_valid and straddles)
  }

  claim never panics except [rounding_broke_order]

  find_float(f, target, from, to, tolerance, budget)
}
