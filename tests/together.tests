import crossing { Problem, Tolerance, find_float, find_int }

fn cube_root(value: F64) -> F64 {
  match find_float(x => x * x * x, value, 0.0, 100.0, Tolerance { absolute: 1e-9 }) {
    :exact(x) => x
    :narrowed(bracket) | :out_of_budget(bracket) => bracket.above.x
  }
}

fn first_with_root(root: F64, last: Int) -> Int {
  match find_int(n => cube_root(F64(n)), root, 0, last) {
    :exact(n) => n
    :narrowed(bracket) | :out_of_budget(bracket) => bracket.above.x
  }
}

test "one search can run inside the other, and pass its failure out" {
  expect first_with_root(4.5, 1000) == 92
  expect first_with_root(4.5, 2_000_000) fails :both_below
}

test "each problem says what's wrong" {
  expect "{Problem.both_below}" == "the function is below the target at both endpoints"
  expect "{Problem.both_above}" == "the function is above the target at both endpoints"
  expect "{Problem.endpoint_not_finite}" == "an endpoint is infinite or NaN"
  expect "{Problem.nan_target}" == "the target is NaN"
  expect "{Problem.nan_at_int(7)}" == "the function is NaN at 7"
  expect "{Problem.nan_at_float(0.5)}" == "the function is NaN at 0.5"
  expect "{Problem.bad_tolerance}".starts_with("a tolerance has to be finite")
  expect "{Problem.budget_below(3)}" == "the budget has to be at least 3 evaluations"
  expect "{Problem.bad_guess}" == "the guess is NaN or outside the endpoints"
  expect "{Problem.bad_step}" == "the step has to be finite and above 0"
  expect "{Problem.still_widening_int(4, 9)}" == "the budget ran out after widening from 4 to 9"
  expect "{Problem.still_widening_float(0.5, 2.5)}".ends_with("after widening from 0.5 to 2.5")
}
