#!/bin/sh
# A new program can rely on what README.md calls proved, and still be released. Run it from the
# package's top folder.
#
# The package's own proof doesn't show this. There, code that a claim calls is taken to return, but
# an importer has to prove that it does.
. test/common.sh
add_package

# All of proved.stet, as the program's own. It can name the rounding checks, but not import them.
sed -e 's|\./crossing|local/crossing|' \
  -e '/^import/,/^}/s/ rounding_[a-z_]*,//g' \
  -e 's/rounding_/crossing.&/g' "$package/proved.stet" > src/main.stet
echo 'fn main() {}' >> src/main.stet
stet release -o out/main

# What the float searches themselves claim, under the promise about panics that callers can make.
release << 'END'
must only panic explicitly

import local/crossing {
  Answer, Bracket, Estimate, Problem, Tolerance, is_allowed, is_best_of, is_between, is_narrow,
  is_smaller, is_true_of, is_within,
}

pub fn ordinary(
  f: fn(F64) -> F64,
  target: F64,
  from: F64,
  to: F64,
  tolerance: Tolerance,
  budget: Int,
) -> Answer<F64, F64> {
  claim if succeeds { is_true_of(result, f, target) and is_within(result, from, to) }
  claim if succeeds and not is_narrow(from, to, tolerance) { is_smaller(result, from, to) }
  claim if succeeds and result is :narrowed(Bracket { below, above }) {
    is_narrow(below.x, above.x, tolerance)
  }

  claim if succeeds and result is :out_of_budget(_) {
    budget < crossing.float_evaluation_limit(from, to, tolerance)
  }

  claim if fails Problem(problem) {
    match problem {
      :both_below => f(from) < target and f(to) < target
      :both_above => f(from) > target and f(to) > target
      :endpoint_not_finite => not (from.is_finite() and to.is_finite())
      :nan_target => target.is_nan()
      :nan_at_float(x) => is_between(x, from, to) and f(x).is_nan()
      :bad_tolerance => not is_allowed(tolerance)
      :budget_below(least) => budget < least <= 3
      else => false
    }
  }

  claim terminates

  crossing.find_float(f, target, from, to, tolerance, budget)
}

pub fn guessed(
  f: fn(F64) -> F64,
  target: F64,
  from: F64,
  to: F64,
  tolerance: Tolerance,
  guess: F64,
  step: F64,
  budget: Int,
) -> Answer<F64, F64> {
  claim if succeeds { is_true_of(result, f, target) and is_within(result, from, to) }
  claim if succeeds and not is_narrow(from, to, tolerance) { is_smaller(result, from, to) }
  claim if succeeds and result is :narrowed(Bracket { below, above }) {
    is_narrow(below.x, above.x, tolerance)
  }

  claim if succeeds and result is :out_of_budget(_) {
    budget < crossing.float_guess_evaluation_limit(from, to, tolerance)
  }

  claim if fails Problem(problem) {
    match problem {
      :both_below => f(from) < target and f(to) < target
      :both_above => f(from) > target and f(to) > target
      :endpoint_not_finite => not (from.is_finite() and to.is_finite())
      :nan_target => target.is_nan()
      :nan_at_float(x) => is_between(x, from, to) and f(x).is_nan()
      :bad_tolerance => not is_allowed(tolerance)
      :budget_below(least) => budget < least <= 3
      :bad_guess => not is_between(guess, from, to)
      :bad_step => not (step.is_finite() and step > 0.0)
      :still_widening_float(_, _) => {
        budget < crossing.float_guess_evaluation_limit(from, to, tolerance)
      }
      else => false
    }
  }

  claim terminates

  crossing.find_float_from_guess(f, target, from, to, tolerance, guess, step, budget)
}

pub fn best(
  f: fn(F64) -> F64,
  target: F64,
  from: F64,
  to: F64,
  tolerance: Tolerance,
  budget: Int,
) -> Estimate {
  claim if succeeds { is_best_of(result.best, result.answer, f, target) }
  claim if succeeds { is_true_of(result.answer, f, target) and is_within(result.answer, from, to) }
  claim if succeeds {
    identical(result.answer, crossing.find_float(f, target, from, to, tolerance, budget))
  }

  claim terminates

  crossing.find_float_best(f, target, from, to, tolerance, budget)
}

pub fn guessed_best(
  f: fn(F64) -> F64,
  target: F64,
  from: F64,
  to: F64,
  tolerance: Tolerance,
  guess: F64,
  step: F64,
  budget: Int,
) -> Estimate {
  claim if succeeds { is_best_of(result.best, result.answer, f, target) }
  claim if succeeds { is_true_of(result.answer, f, target) and is_within(result.answer, from, to) }
  claim if succeeds {
    identical(
      result.answer,
      crossing.find_float_from_guess(f, target, from, to, tolerance, guess, step, budget),
    )
  }

  claim terminates

  crossing.find_float_best_from_guess(f, target, from, to, tolerance, guess, step, budget)
}

pub proof fn limits(steps: Int, from: F64, to: F64, tolerance: Tolerance) {
  require steps >= 0, crossing.can_bisect_in(steps, min(from, to), max(from, to), tolerance)

  claim if crossing.float_evaluation_limit(from, to, tolerance) returns limit {
    limit <= 2 * (steps + 2) + 4 and limit <= 130
  }

  crossing.limit_is_near_bisection(steps, from, to, tolerance)
}

fn main() {
  t = Tolerance { absolute: 1e-9 }
  _ = ordinary(x => x * x, 2.0, 0.0, 200.0, t, 100)
  _ = guessed(x => x * x, 2.0, 0.0, 200.0, t, 10.0, 1.0, 100)
  _ = best(x => x * x, 2.0, 0.0, 200.0, t, 100)
  _ = guessed_best(x => x * x, 2.0, 0.0, 200.0, t, 10.0, 1.0, 100)
}
END
out/main

# What the integer searches claim, in a program that forbids panics.
release << 'END'
must not panic

import local/crossing { Answer, Bracket, is_smaller, is_stopped_on_hit, is_true_of, is_within }

pub fn search(f: fn(Int) -> Int, target: Int, from: Int, to: Int, guess: Int?) -> Answer<Int, Int> {
  claim if succeeds { is_within(result, from, to) }
  claim if succeeds {
    is_true_of(result, f, target) or is_stopped_on_hit(result, f, target, from, to)
  }

  claim if succeeds and crossing.int_evaluation_limit(from, to) > 2 { is_smaller(result, from, to) }
  claim if succeeds and result is :narrowed(Bracket { below, above }) {
    below.x == above.x + 1 or above.x == below.x + 1
  }

  claim if fails :both_below { f(from) < target and f(to) < target }
  claim if fails :both_above { f(from) > target and f(to) > target }
  claim terminates

  start = guess else return crossing.find_int(f, target, from, to, 9)
  crossing.find_int_from_guess(f, target, from, to, start, 1, 9)
}

fn main() {
  for guess in [none, some(50)] { _ = search(n => n / 3, 20, 200, 1, guess) catch _ { return } }
}
END

# Claims about the calls of the program's own function, within the limit that README.md gives.
release << 'END'
import local/crossing { Tolerance }

fn square(x: F64) -> F64 { x * x }

fn search(target: F64) {
  claim square.calls.size <= 390
  claim before square(x) { 0.0 <= x <= 200.0 }
  tested claim before square(x) { every square(earlier) returned _ { earlier != x } }

  tolerance = Tolerance { absolute: 1e-9 }
  _ = crossing.find_float_from_guess(x => square(x), target, 0.0, 200.0, tolerance, 10.0, 1.0)
}

fn main() { search(2.0) }
END
