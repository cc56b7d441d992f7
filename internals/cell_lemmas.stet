// Why every cell of the grid meets the tolerance that the grid was made for.

part of grid

// The grid has each part of the tolerance rounded down to a power of two, as far as floats allow.
pub spec fn Grid.fits(self, absolute: F64, relative: F64) -> Bool {
  rounds_down_to(units(absolute), @scale, 0)
    and rounds_down_to(units(relative), scale_of_one - @precision, scale_of_one - fraction_bits)
}

spec fn rounds_down_to(n: Int, power: Int, least_power: Int) -> Bool {
  require power >= 0

  0 <= n < 2 << power and (power == least_power or 1 << power <= n)
}

proof fn scale_fits(absolute: F64, significand: Int, exponent: Int) {
  require absolute >= 0.0, 0 <= significand < 2 << fraction_bits, exponent >= 0
  require float_units(magnitude_bits(absolute)) == significand << exponent
  require exponent == 0 or significand > 0

  claim rounds_down_to(units(absolute), max(significand.bit_width() - 1 + exponent, 0), 0)

  if significand > 0 {
    leading = significand.bit_width() - 1
    shifts_add(2, leading, exponent)
  }
}

proof fn precision_fits(relative: F64) {
  require 0.0 <= relative <= 1.0

  spec precision = min(exponent_bias - (magnitude_bits(relative) >> fraction_bits), fraction_bits)

  claim 0 <= precision
  claim rounds_down_to(units(relative), scale_of_one - precision, scale_of_one - fraction_bits)

  bits = magnitude_bits(relative)
  shifts_add(1, exponent_of(bits, fraction_bits), fraction_bits)
}

// Any finite part of one cell is narrow.
pub proof fn cell_is_narrow(
  grid: Grid,
  absolute: F64,
  relative: F64,
  index: Int,
  low: F64,
  high: F64,
) {
  require grid.fits(absolute, relative), -grid.last_index() <= index < grid.last_index()
  require grid.point(index) <= low <= high <= grid.point(index + 1)
  require low.is_finite(), high.is_finite()

  claim is_exactly_narrow(low, high, absolute, relative)

  if index >= 0 {
    positive_cell_is_narrow(grid, absolute, relative, index, low, high)
  } else {
    positive_cell_is_narrow(grid, absolute, relative, -index - 1, -high, -low)
    mirror_is_as_narrow(low, high, absolute, relative)
  }
}

proof fn positive_cell_is_narrow(
  grid: Grid,
  absolute: F64,
  relative: F64,
  index: Int,
  low: F64,
  high: F64,
) {
  require grid.fits(absolute, relative), 0 <= index < grid.last_index()
  require grid.point(index) <= low <= high <= grid.point(index + 1)
  require low.is_finite(), high.is_finite()

  claim is_exactly_narrow(low, high, absolute, relative)

  point_in_units(grid, index)
  point_in_units(grid, index + 1)
  units_rise(grid.point(index), low)
  units_rise(high, grid.point(index + 1))
  cell_in_units(grid, index)
  width = units(high) - units(low)

  // The evenly spaced cells meet the absolute tolerance, and the others meet the relative one.
  // Where that's finer than floats are, a cell's ends are neighbors.
  if exponent_of(index, grid.precision) == 0 {
    if grid.scale == 0 { close_floats_are_neighbors(low, high) }
  } else {
    shift_keeps_order(width, grid.cell_width(index), grid.precision)
    if grid.precision == fraction_bits {
      close_floats_are_neighbors(low, high)
    } else {
      fraction_is_within(width, units(low), units(relative), grid.precision)
    }
  }
}

proof fn mirror_is_as_narrow(low: F64, high: F64, absolute: F64, relative: F64) {
  require low <= high, low.is_finite(), high.is_finite()

  claim is_exactly_narrow(low, high, absolute, relative)
    == is_exactly_narrow(-high, -low, absolute, relative)

  prove units(-low) == -units(low) and units(-high) == -units(high)
  prove (low.nextafter(high) == high) == ((-high).nextafter(-low) == -low)
}

proof fn close_floats_are_neighbors(low: F64, high: F64) {
  require 0.0 <= low <= high, high.is_finite()

  spec width = units(high) - units(low)

  require width <= 1 or width << fraction_bits <= units(low)

  claim low.nextafter(high) == high

  bits = magnitude_bits(low)
  units_of_bits(low)
  code_in_units(bits + 1, fraction_bits)
  worth_rises(bits + 2, magnitude_bits(high), fraction_bits)
}

proof fn fraction_is_within(width: Int, distance: Int, relative: Int, precision: Precision) {
  require 0 <= width, width << precision <= distance, 1 << (scale_of_one - precision) <= relative

  claim width << scale_of_one <= relative * distance

  shifts_add(width, precision, scale_of_one - precision)
  products_rise(1 << (scale_of_one - precision), width << precision, relative, distance)
}

spec fn exponent_of(code: Int, precision: Precision) -> Int { max((code >> precision) - 1, 0) }

spec fn Grid.cell_width(self, index: Int) -> Int { 1 << (exponent_of(index, @precision) + @scale) }

// Outside the evenly spaced cells, a cell's distance from 0 is 2^precision times its width, or up
// to twice that.
proof fn cell_in_units(grid: Grid, index: Int) {
  require index >= 0

  spec width = grid.cell_width(index)

  claim grid.units_at(index + 1) == grid.units_at(index) + width
  claim 0 <= grid.units_at(index) < 2 * (width << grid.precision)
  claim exponent_of(index, grid.precision) == 0 or width << grid.precision <= grid.units_at(index)

  exponent = exponent_of(index, grid.precision)
  code_in_units(index, grid.precision)
  shifts_add(1, exponent, grid.scale)
  shifts_add(1 << exponent, grid.precision, grid.scale)
  shifts_add(1 << exponent, grid.scale, grid.precision)
  shift_keeps_order(
    worth(index, grid.precision),
    2 * ((1 << exponent) << grid.precision),
    grid.scale,
  )
}

proof fn code_in_units(code: Int, precision: Precision) {
  require code >= 0

  spec step = 1 << exponent_of(code, precision)

  claim worth(code + 1, precision) == worth(code, precision) + step
  claim 0 <= worth(code, precision) < 2 * (step << precision)
  claim exponent_of(code, precision) == 0 or step << precision <= worth(code, precision)

  exponent = exponent_of(code, precision)
  significand = code - (exponent << precision)
  packs_exactly(significand + 1, exponent, precision)
  shift_keeps_order(significand, 1 << precision, exponent)
  shift_keeps_order(significand, 2 << precision, exponent)
}

proof fn point_in_units(grid: Grid, index: Int) {
  require 0 <= index <= grid.last_index()

  claim grid.point(index) >= 0.0 and units(grid.point(index)) == grid.units_at(index)

  prove magnitude_bits(grid.point(index)) == grid.bits_at(index)

  units_of_bits(grid.point(index))
}

proof fn units_rise(a: F64, b: F64) {
  require 0.0 <= a <= b

  claim 0 <= units(a) <= units(b)
}

proof fn units_of_bits(x: F64) {
  require x >= 0.0

  claim units(x) == float_units(magnitude_bits(x))
}

proof fn products_rise(a: Int, b: Int, larger_a: Int, larger_b: Int) {
  require 0 <= a <= larger_a, 0 <= b <= larger_b

  claim a * b <= larger_a * larger_b
}
