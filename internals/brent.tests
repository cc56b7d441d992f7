// Returns what's proposed after these samples, of which the first two are the endpoints.
fn proposal_after(samples: [(F64, F64)], resolution: F64 = 0.0) -> F64 {
  all = samples.map(((x, error)) => Sample { x, error })
  var brent = Brent.new(all[0], all[1])
  for sample in all[2..] {
    _ = brent.propose(resolution)
    brent.record(sample)
  }

  brent.propose(resolution)
}

test "two samples give the secant's crossing, in either order" {
  expect proposal_after([(0.0, -1.0), (8.0, 3.0)]).is_near(2.0, 1e-12)
  expect proposal_after([(8.0, 3.0), (0.0, -1.0)]).is_near(2.0, 1e-12)
}

test "three samples give the inverse quadratic's crossing" {
  // These lie on x = (error + 5)^2.
  expect proposal_after([(9.0, -2.0), (100.0, 5.0), (16.0, -1.0)]).is_near(25.0, 1e-12)
}

test "it bisects when interpolation can't be trusted" {
  // The error has grown.
  expect proposal_after([(0.0, -1.0), (8.0, 3.0), (2.0, -2.0)]) == 5.0

  // The interpolation lands outside the bracket.
  expect proposal_after([(0.0, -1.0), (8.0, 3.0), (2.0, -0.99)]) == 5.0

  // The steps are too short to count.
  expect proposal_after([(0.0, -1.0), (8.0, 3.0)], resolution: 9.0) == 4.0

  // An error is infinite, or the width is.
  expect proposal_after([(0.0, -1.0), (8.0, F64.infinity())]) == 4.0
  expect proposal_after([(F64.min_value(), -1.0), (F64.max_value(), 3.0)]) == 0.0
}
