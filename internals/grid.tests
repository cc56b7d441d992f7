import random
import ../tests/helpers { huge, tiny }

test "an absolute width gives the multiples of a power of two" {
  grid = Grid.new(0.3, 0.0)
  expect [-2, -1, 0, 1, 4, 4001].map(i => grid.point(i)) == [-0.5, -0.25, 0.0, 0.25, 1.0, 1000.25]
  expect grid.floor(0.6) == 2 and grid.ceil(0.6) == 3
  expect grid.floor(-0.6) == -3 and grid.ceil(-0.6) == -2
  expect grid.floor(-0.5) == -2 and grid.ceil(-0.5) == -2
  expect grid.floor(-0.0) == 0 and grid.ceil(-0.0) == 0
}

test "a relative width takes over where it's the wider one" {
  grid = Grid.new(1.0, 0.5)
  expect List.filled_by(9, i => grid.point(i)) == [0.0, 1.0, 2.0, 3.0, 4.0, 6.0, 8.0, 12.0, 16.0]
}

test "with no width, every float is a point" (x: F64) {
  if not x.is_finite() { return }

  grid = Grid.new(0.0, 0.0)
  expect grid.point(grid.floor(x)) == x
  expect grid.point(grid.floor(x) + 1) == x.nextafter(F64.infinity())
}

fn expect_good_cell(absolute: F64, relative: F64, x: F64) {
  grid = Grid.new(absolute, relative)
  index = grid.floor(x)
  (low, high) = (grid.point(index), grid.point(index + 1))
  expect low <= x < high
  expect grid.ceil(x) == if x == low { index } else { index + 1 }
  expect not low.is_finite() or grid.floor(low) == index

  // A search never leaves its finite endpoints, so only that part of a cell has to be narrow.
  (start, end) = (max(low, -F64.max_value()), min(high, F64.max_value()))
  allowed = max(absolute, relative * min(start.abs(), end.abs()))
  expect end - start <= allowed or start.nextafter(end) == end
  expect high - low >= allowed / 4.0
}

test "a cell is narrow enough, and not needlessly so, at the extremes" {
  for absolute in [0.0, -0.0, tiny, 3.0 * tiny, F64.smallest_normal(), 1e-9, 1.0, 1e300, huge] {
    for relative in [0.0, -0.0, tiny, F64.epsilon(), 3e-16, 1e-9, 0.3, 1.0] {
      for x in [0.0, tiny, 77.0 * tiny, 1e-310, F64.smallest_normal(), 0.1, 1.0, 1e17, huge] {
        expect_good_cell(absolute, relative, x)
        expect_good_cell(absolute, relative, -x)
      }
    }
  }
}

test "a cell is narrow enough, and not needlessly so, at any scale" (seed: u64) {
  var rng = random.new(seed)
  for _ in 0..200 {
    x = (rng.float() - 0.5).ldexp(rng.below(2098) - 1074)
    absolute = if rng.below(3) == 0 { 0.0 } else { x.abs().ldexp(-rng.below(70)) * rng.float() }
    expect_good_cell(absolute, rng.float().ldexp(-rng.below(70)), x)
    expect_good_cell(x.abs(), 0.0, absolute)
  }
}
