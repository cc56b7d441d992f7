#!/bin/sh
# A new program can restate what the float searches claim, under the promise about panics that
# callers can make, and still be released.
. test/common.sh
add_package

release << 'END'
must only panic explicitly

import local/crossing {
  Answer, Bracket, Estimate, Problem, Tolerance, is_allowed, is_best_of, is_between, is_narrow,
  is_smaller, is_true_of, is_within,
}

pub fn ordinary(
  f: fn(F64) -> F64,
  target: F64,
  from: F64,
  to: F64,
  tolerance: Tolerance,
  budget: Int,
) -> Answer<F64, F64> {
  claim if succeeds { is_true_of(result, f, target) and is_within(result, from, to) }
  claim if succeeds and not is_narrow(from, to, tolerance) { is_smaller(result, from, to) }
  claim if succeeds and result is :narrowed(Bracket { below, above }) {
    is_narrow(below.x, above.x, tolerance)
  }

  claim if succeeds and result is :out_of_budget(_) {
    budget < crossing.float_evaluation_limit(from, to, tolerance)
  }

  claim if fails Problem(problem) {
    match problem {
      :both_below => f(from) < target and f(to) < target
      :both_above => f(from) > target and f(to) > target
      :endpoint_not_finite => not (from.is_finite() and to.is_finite())
      :nan_target => target.is_nan()
      :nan_at_float(x) => is_between(x, from, to) and f(x).is_nan()
      :bad_tolerance => not is_allowed(tolerance)
      :budget_below(least) => budget < least <= 3
      else => false
    }
  }

  claim terminates

  crossing.find_float(f, target, from, to, tolerance, budget)
}

pub fn guessed(
  f: fn(F64) -> F64,
  target: F64,
  from: F64,
  to: F64,
  tolerance: Tolerance,
  guess: F64,
  step: F64,
  budget: Int,
) -> Answer<F64, F64> {
  claim if succeeds { is_true_of(result, f, target) and is_within(result, from, to) }
  claim if succeeds and not is_narrow(from, to, tolerance) { is_smaller(result, from, to) }
  claim if succeeds and result is :narrowed(Bracket { below, above }) {
    is_narrow(below.x, above.x, tolerance)
  }

  claim if succeeds and result is :out_of_budget(_) {
    budget < crossing.float_guess_evaluation_limit(from, to, tolerance)
  }

  claim if fails Problem(problem) {
    match problem {
      :both_below => f(from) < target and f(to) < target
      :both_above => f(from) > target and f(to) > target
      :endpoint_not_finite => not (from.is_finite() and to.is_finite())
      :nan_target => target.is_nan()
      :nan_at_float(x) => is_between(x, from, to) and f(x).is_nan()
      :bad_tolerance => not is_allowed(tolerance)
      :budget_below(least) => budget < least <= 3
      :bad_guess => not is_between(guess, from, to)
      :bad_step => not (step.is_finite() and step > 0.0)
      :still_widening_float(_, _) => {
        budget < crossing.float_guess_evaluation_limit(from, to, tolerance)
      }
      else => false
    }
  }

  claim terminates

  crossing.find_float_from_guess(f, target, from, to, tolerance, guess, step, budget)
}

pub fn best(
  f: fn(F64) -> F64,
  target: F64,
  from: F64,
  to: F64,
  tolerance: Tolerance,
  budget: Int,
) -> Estimate {
  claim if succeeds { is_best_of(result.best, result.answer, f, target) }
  claim if succeeds { is_true_of(result.answer, f, target) and is_within(result.answer, from, to) }
  claim if succeeds {
    identical(result.answer, crossing.find_float(f, target, from, to, tolerance, budget))
  }

  claim terminates

  crossing.find_float_best(f, target, from, to, tolerance, budget)
}

pub fn guessed_best(
  f: fn(F64) -> F64,
  target: F64,
  from: F64,
  to: F64,
  tolerance: Tolerance,
  guess: F64,
  step: F64,
  budget: Int,
) -> Estimate {
  claim if succeeds { is_best_of(result.best, result.answer, f, target) }
  claim if succeeds { is_true_of(result.answer, f, target) and is_within(result.answer, from, to) }
  claim if succeeds {
    identical(
      result.answer,
      crossing.find_float_from_guess(f, target, from, to, tolerance, guess, step, budget),
    )
  }

  claim terminates

  crossing.find_float_best_from_guess(f, target, from, to, tolerance, guess, step, budget)
}

pub proof fn limits(steps: Int, from: F64, to: F64, tolerance: Tolerance) {
  require steps >= 0, crossing.can_bisect_in(steps, min(from, to), max(from, to), tolerance)

  claim if crossing.float_evaluation_limit(from, to, tolerance) returns limit {
    limit <= 2 * (steps + 2) + 4 and limit <= 130
  }

  crossing.limit_is_near_bisection(steps, from, to, tolerance)
}

fn main() {
  t = Tolerance { absolute: 1e-9 }
  _ = ordinary(x => x * x, 2.0, 0.0, 200.0, t, 100)
  _ = guessed(x => x * x, 2.0, 0.0, 200.0, t, 10.0, 1.0, 100)
  _ = best(x => x * x, 2.0, 0.0, 200.0, t, 100)
  _ = guessed_best(x => x * x, 2.0, 0.0, 200.0, t, 10.0, 1.0, 100)
}
END
out/main
