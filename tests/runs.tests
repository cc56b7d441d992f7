// Runs any of the searches, and records the points that it tries.
import crossing {
  Answer, Estimate, Point, Problem, Tolerance, find_float, find_float_best,
  find_float_best_from_guess, find_float_from_guess, find_int, find_int_from_guess,
  float_best_evaluation_limit, float_evaluation_limit, float_guess_evaluation_limit, unlimited,
}
import random
import ./helpers { fine, tiny, wild, wild_tolerance }

pub type Outcome<X, Y> = answered(Answer<X, Y>) | failed(Problem)

// Only a search that was asked for a best point, and didn't fail, has a `best`.
pub data Run<X, Y> { tried: List<X>, outcome: Outcome<X, Y>, best: Point<X, Y>? = none }

// Returns the answer, and fails the test if there's none.
pub fn Run.answer<X: Copy, Y: Copy>(self) -> Answer<X, Y> {
  match @outcome {
    :answered(answer) => answer
    :failed(problem) => panic("the search failed: {problem}")
  }
}

// Returns where a finished search ended, with the lower x first.
pub fn ends(answer: Answer<F64, F64>) -> (F64, F64) {
  match answer {
    :exact(x) => (x, x)
    :narrowed(bracket) => (bracket.low(), bracket.high())
    :out_of_budget(_) => panic("the search didn't finish")
  }
}

fn record<X: Plain, Y>(edit tried: List<X>, f: fn(X) -> Y, x: X) -> Y {
  tried.push(x)
  f(x)
}

// It's an ordinary search unless it has a guess.
pub data IntSearch {
  from: Int,
  to: Int,
  guess: Int? = none,
  step: Int = 1,
  budget: Int = unlimited,
}

pub fn IntSearch.run<Y: Ordered + Plain>(self, f: fn(Int) -> Y, target: Y) -> Run<Int, Y> {
  var tried = List<Int>()
  answer = @find(x => record(edit tried, f, x), target) catch problem {
    return Run { tried, outcome: :failed(problem) }
  }

  Run { tried, outcome: :answered(answer) }
}

fn IntSearch.find<Y: Ordered + Plain>(self, f: fn(Int) -> Y, target: Y) -> Answer<Int, Y> {
  guess = @guess else return find_int(f, target, @from, @to, @budget)
  find_int_from_guess(f, target, @from, @to, guess, @step, @budget)
}

// It's an ordinary search unless it has a guess.
pub data FloatSearch {
  from: F64,
  to: F64,
  tolerance: Tolerance = fine,
  guess: F64? = none,
  step: F64 = 1.0,
  budget: Int = unlimited,
}

// This also expects an answer to come within the limit.
pub fn FloatSearch.run(self, f: fn(F64) -> F64, target: F64) -> Run<F64, F64> {
  var tried = List<F64>()
  answer = @find(x => record(edit tried, f, x), target) catch problem {
    return Run { tried, outcome: :failed(problem) }
  }

  expect tried.size <= @limit()
  Run { tried, outcome: :answered(answer) }
}

// This also expects the answer to be the one without a best point, so it calls `f` again.
pub fn FloatSearch.run_for_best(self, f: fn(F64) -> F64, target: F64) -> Run<F64, F64> {
  var tried = List<F64>()
  Estimate { answer, best } = @find_best(x => record(edit tried, f, x), target) catch problem {
    return Run { tried, outcome: :failed(problem) }
  }

  expect tried.size <= @best_limit() and answer == @find(f, target)
  Run { tried, outcome: :answered(answer), best }
}

pub fn FloatSearch.limit(self) -> Int {
  if @guess is none {
    float_evaluation_limit(@from, @to, @tolerance)
  } else {
    float_guess_evaluation_limit(@from, @to, @tolerance)
  }
}

pub fn FloatSearch.best_limit(self) -> Int {
  if @guess is none { float_best_evaluation_limit(@from, @to, @tolerance) } else { @limit() }
}

fn FloatSearch.find(self, f: fn(F64) -> F64, target: F64) -> Answer<F64, F64> {
  guess = @guess else return find_float(f, target, @from, @to, @tolerance, @budget)
  find_float_from_guess(f, target, @from, @to, @tolerance, guess, @step, @budget)
}

fn FloatSearch.find_best(self, f: fn(F64) -> F64, target: F64) -> Estimate {
  guess = @guess else return find_float_best(f, target, @from, @to, @tolerance, @budget)
  find_float_best_from_guess(f, target, @from, @to, @tolerance, guess, @step, @budget)
}

// Returns a valid float search from a guess, at any scale.
pub fn wild_guess_search(edit rng: random.Rng) -> FloatSearch {
  scale = rng.below(2098) - 1073
  (from, to) = (wild(edit rng, scale), wild(edit rng, scale))
  guess = wild(edit rng, scale).clamp(min(from, to), max(from, to))
  step = max(wild(edit rng, scale - rng.below(60)).abs(), tiny)
  FloatSearch { from, to, tolerance: wild_tolerance(edit rng, from, to), guess, step }
}
