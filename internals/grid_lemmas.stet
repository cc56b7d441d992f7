// Why the grid's points are in order: an index and a float's bits each stand for an exact number of
// units, a larger code stands for more, and converting one to the other keeps that number.

part of grid

// The number that a code stands for, when it has this many bits of fraction.
spec fn worth(code: Int, precision: Precision) -> Int {
  exponent = max((code >> precision) - 1, 0)
  (code - (exponent << precision)) << exponent
}

spec fn float_units(bits: Int) -> Int { worth(bits, fraction_bits) }

spec fn Grid.units_at(self, index: Int) -> Int { worth(index, @precision) << @scale }

pub proof fn points_are_ordered(grid: Grid, a: Int, b: Int) {
  require -grid.last_index() <= a <= grid.last_index(), -grid.last_index() <= b <= grid.last_index()

  claim (a < b) == (grid.point(a) < grid.point(b))

  bits_rise(grid, a.abs(), b.abs())
  bits_rise(grid, b.abs(), a.abs())
  bits_rise(grid, 0, a.abs())
}

proof fn shifting_up_is_exact(grid: Grid, index: Int, significand: Int, exponent: Int, shift: Int) {
  require 0 <= index <= grid.last_index(), worth(index, grid.precision) == significand << exponent
  require exponent >= 0, 0 <= shift <= exponent + grid.scale
  require 0 <= significand << shift < 2 << fraction_bits
  require shift == exponent + grid.scale or significand << shift >= 1 << fraction_bits

  spec bits = ((exponent + grid.scale - shift) << fraction_bits) + (significand << shift)

  claim float_units(bits) == grid.units_at(index) and bits <= infinity_bits

  shifts_add(significand, shift, exponent + grid.scale - shift)
  shifts_add(significand, exponent, grid.scale)
  packs_exactly(significand << shift, exponent + grid.scale - shift, fraction_bits)
  points_rise(grid, index, grid.last_index())
  worth_rises(bits, infinity_bits, fraction_bits)
}

proof fn shifting_down_finds_cell(
  grid: Grid,
  bits: Int,
  significand: Int,
  exponent: Int,
  scale: Int,
) {
  require 0 <= exponent <= scale, grid.scale <= scale, 0 <= significand < 2 << fraction_bits
  require 0 <= bits < infinity_bits, float_units(bits) == significand << exponent

  spec kept = significand >> min(scale - exponent, fraction_bits + 1)

  require kept < 2 << grid.precision, scale == grid.scale or kept >= 1 << grid.precision

  spec index = ((scale - grid.scale) << grid.precision) + kept

  claim 0 <= index < grid.last_index()
  claim grid.bits_at(index) <= bits < grid.bits_at(index + 1)

  point_is_packed(grid, kept, scale)
  point_is_packed(grid, kept + 1, scale)
  shift_rounds_down(significand, exponent, scale)
  prove grid.units_at(index) <= float_units(bits) < grid.units_at(index + 1)
  worth_rises(bits, infinity_bits, fraction_bits)
  points_rise(grid, index, grid.last_index())
  prove 0 <= index < grid.last_index()
  worth_rises(bits, grid.bits_at(index), fraction_bits)
  worth_rises(bits, grid.bits_at(index + 1), fraction_bits)
}

proof fn bits_rise(grid: Grid, a: Int, b: Int) {
  require 0 <= a <= grid.last_index(), 0 <= b <= grid.last_index()

  claim (a < b) == (grid.bits_at(a) < grid.bits_at(b))

  points_rise(grid, a, b)
  worth_rises(grid.bits_at(a), grid.bits_at(b), fraction_bits)
}

proof fn points_rise(grid: Grid, a: Int, b: Int) {
  require a >= 0, b >= 0

  claim (a < b) == (grid.units_at(a) < grid.units_at(b))
  claim (b < a) == (grid.units_at(b) < grid.units_at(a))

  worth_rises(a, b, grid.precision)
  shift_keeps_order(worth(a, grid.precision), worth(b, grid.precision), grid.scale)
}

proof fn worth_rises(a: Int, b: Int, precision: Precision) {
  require a >= 0, b >= 0

  claim (a < b) == (worth(a, precision) < worth(b, precision))
  claim (b < a) == (worth(b, precision) < worth(a, precision))
  decreases max(a - b, b - a)

  if a < b {
    next_is_worth_more(a, precision)
    worth_rises(a + 1, b, precision)
  } else if b < a {
    worth_rises(a, b + 1, precision)
  }
}

proof fn next_is_worth_more(code: Int, precision: Precision) {
  require code >= 0

  claim worth(code, precision) < worth(code + 1, precision)

  exponent = max((code >> precision) - 1, 0)
  significand = code - (exponent << precision)
  packs_exactly(significand + 1, exponent, precision)
}

// A significand that has just overflowed carries into the exponent, and so is still right.
proof fn packs_exactly(significand: Int, exponent: Int, precision: Precision) {
  require 0 <= significand <= 2 << precision, exponent >= 0
  require exponent == 0 or significand >= 1 << precision

  claim worth((exponent << precision) + significand, precision) == significand << exponent
}

proof fn point_is_packed(grid: Grid, significand: Int, scale: Int) {
  require 0 <= significand <= 2 << grid.precision, scale >= grid.scale
  require scale == grid.scale or significand >= 1 << grid.precision

  claim grid.units_at(((scale - grid.scale) << grid.precision) + significand)
    == significand << scale

  packs_exactly(significand, scale - grid.scale, grid.precision)
  shifts_add(significand, scale - grid.scale, grid.scale)
}

proof fn last_is_infinite(grid: Grid) {
  spec doublings = infinity_scale - grid.scale

  claim float_units(infinity_bits) == grid.units_at(
    if doublings <= grid.precision {
      1 << doublings
    } else {
      (doublings - grid.precision + 1) << grid.precision
    }
  )

  if doublings > grid.precision {
    point_is_packed(grid, 1 << grid.precision, infinity_scale - grid.precision)
  }
}

proof fn shift_rounds_down(n: Int, from: Int, to: Int) {
  require 0 <= n < 2 << fraction_bits, 0 <= from <= to

  spec kept = n >> min(to - from, fraction_bits + 1)

  claim kept << to <= n << from < (kept + 1) << to

  shifts_add(kept, to - from, from)
  shifts_add(kept + 1, to - from, from)
}

proof fn shifts_add(n: Int, a: Int, b: Int) {
  require a >= 0, b >= 0

  claim (n << a) << b == n << (a + b)
}

proof fn shift_keeps_order(a: Int, b: Int, shift: Int) {
  require shift >= 0

  claim (a < b) == (a << shift < b << shift) and (b < a) == (b << shift < a << shift)
}
