// Compares the float search's limit with what plain bisection can guarantee. None of this runs.

part of crossing

// Splitting the bracket this many times is enough to make it narrow, whichever part is kept each
// time. It may be split anywhere, so no way of choosing a midpoint has a better worst case.
pub spec fn can_bisect_in(steps: Int, low: F64, high: F64, tolerance: Tolerance) -> Bool {
  decreases steps

  is_exactly_narrow(low, high, tolerance.absolute, tolerance.relative)
    or (steps > 0 and any middle: F64 {
      low < middle < high
        and can_bisect_in(steps - 1, low, middle, tolerance)
        and can_bisect_in(steps - 1, middle, high, tolerance)
    })
}

// Bisection's evaluations are its steps and the two endpoints.
pub proof fn limit_is_near_bisection(steps: Int, from: F64, to: F64, tolerance: Tolerance) {
  require steps >= 0, can_bisect_in(steps, min(from, to), max(from, to), tolerance)

  claim if float_evaluation_limit(from, to, tolerance) returns limit {
    limit <= 2 * (steps + 2) + 4
  }

  if from != to and from.is_finite() and to.is_finite() and tolerance.is_valid() {
    grid = Grid.new(tolerance.absolute, tolerance.relative)
    (low, high) = (min(from, to), max(from, to))
    bisection_spans_few_cells(grid, steps, low, high, tolerance)
    points_are_ordered(grid, grid.floor(high) + 1, grid.ceil(high) - 1)
    points_are_ordered(grid, grid.floor(low), grid.ceil(high))

    // Eight times as many cells cost three more halvings, which the limit counts twice.
    prove 0 < grid.ceil(high) - grid.floor(low) <= 8 << steps
    few_gaps_take_few_halvings(distance(grid.floor(low), grid.ceil(high)), steps)
  }
}

// Some number of steps is always enough, so the comparison above applies to every search.
pub proof fn bisection_finishes(low: F64, high: F64, tolerance: Tolerance) {
  require low <= high, low.is_finite(), high.is_finite(), tolerance.is_valid()

  claim can_bisect_in(64, low, high, tolerance)

  grid = Grid.new(tolerance.absolute, tolerance.relative)
  halving_cells_finishes(grid, 64, grid.floor(low), grid.ceil(high), low, high, tolerance)
}

proof fn few_gaps_take_few_halvings(gaps: u64, steps: Int) {
  require steps >= 0, gaps <= 8 << steps

  claim halvings(gaps) <= steps + 3
}

proof fn bisection_spans_few_cells(
  grid: Grid,
  steps: Int,
  low: F64,
  high: F64,
  tolerance: Tolerance,
) {
  require grid.fits(tolerance.absolute, tolerance.relative)
  require low <= high, low.is_finite(), high.is_finite()
  require steps >= 0, can_bisect_in(steps, low, high, tolerance)

  claim grid.floor(high) - grid.floor(low) <= 7 << steps
  decreases steps

  if is_exactly_narrow(low, high, tolerance.absolute, tolerance.relative) {
    narrow_spans_few_cells(grid, tolerance.absolute, tolerance.relative, low, high)
  } else {
    prove every middle: F64 {
      if low < middle < high
          and can_bisect_in(steps - 1, low, middle, tolerance)
          and can_bisect_in(steps - 1, middle, high, tolerance) {
        grid.floor(high) - grid.floor(low) <= 7 << steps
      }
    } by {
      bisection_spans_few_cells(grid, steps - 1, low, middle, tolerance)
      bisection_spans_few_cells(grid, steps - 1, middle, high, tolerance)
    }
  }
}

proof fn halving_cells_finishes(
  grid: Grid,
  steps: Int,
  first: Int,
  last: Int,
  low: F64,
  high: F64,
  tolerance: Tolerance,
) {
  require grid.fits(tolerance.absolute, tolerance.relative), low.is_finite(), high.is_finite()
  require -grid.last_index() <= first < grid.last_index(),
    -grid.last_index() < last <= grid.last_index()
  require grid.point(first) <= low < grid.point(first + 1)
  require grid.point(last - 1) < high <= grid.point(last)
  require low <= high, steps >= 0, last - first <= 1 << steps

  claim can_bisect_in(steps, low, high, tolerance)
  decreases steps

  if last - first <= 1 {
    points_are_ordered(grid, first + 1, last)
    cell_is_narrow(grid, tolerance.absolute, tolerance.relative, first, low, high)
  } else {
    index = first + (last - first) / 2
    middle = grid.point(index)
    points_are_ordered(grid, index, first + 1)
    points_are_ordered(grid, last - 1, index)
    halving_cells_finishes(grid, steps - 1, first, index, low, middle, tolerance)
    halving_cells_finishes(grid, steps - 1, index, last, middle, high, tolerance)
  }
}
