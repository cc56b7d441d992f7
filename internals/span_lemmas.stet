// Why the grid isn't much finer than the tolerance: a narrow bracket spans only a few cells.

part of grid

pub proof fn narrow_spans_few_cells(grid: Grid, absolute: F64, relative: F64, low: F64, high: F64) {
  require grid.fits(absolute, relative), low <= high, low.is_finite(), high.is_finite()
  require is_exactly_narrow(low, high, absolute, relative)

  claim grid.floor(high) - grid.floor(low) <= 7

  // Otherwise it would hold seven whole cells, and so four on the same side of 0.
  (first, last) = (grid.floor(low) + 1, grid.floor(high))
  if last - first >= 7 {
    if last >= 4 {
      points_are_ordered(grid, last - 4, first)
      four_cells_are_wide(grid, absolute, relative, last - 4, low, high)
    } else {
      points_are_ordered(grid, last, first + 4)
      four_cells_are_wide(grid, absolute, relative, -first - 4, -high, -low)
      mirror_is_as_narrow(low, high, absolute, relative)
    }
  }
}

proof fn four_cells_are_wide(
  grid: Grid,
  absolute: F64,
  relative: F64,
  index: Int,
  low: F64,
  high: F64,
) {
  require grid.fits(absolute, relative), 0 <= index <= grid.last_index() - 4
  require low <= grid.point(index), grid.point(index + 4) <= high
  require low.is_finite(), high.is_finite()

  claim not is_exactly_narrow(low, high, absolute, relative)

  point_in_units(grid, index + 4)
  if low >= 0.0 { units_rise(low, grid.point(index)) } else { units_rise(0.0, -low) }
  cells_widen(grid, index, 4)
  cell_in_units(grid, index)

  cell = grid.cell_width(index)
  width = units(high) - units(low)
  from_zero = max(0, max(units(low), -units(high)))
  fraction_is_beyond(width, cell, from_zero, units(relative), grid.precision)

  points_are_ordered(grid, index, index + 1)
  points_are_ordered(grid, index + 1, index + 4)
  neighbors_have_none_between(low, grid.point(index + 1), high)
}

proof fn cells_widen(grid: Grid, index: Int, count: Int) {
  require index >= 0, count >= 0

  claim grid.units_at(index + count) >= grid.units_at(index) + count * grid.cell_width(index)
  decreases count

  if count > 0 {
    cells_widen(grid, index, count - 1)
    cell_in_units(grid, index + count - 1)
    prove exponent_of(index, grid.precision) <= exponent_of(index + count - 1, grid.precision)
  }
}

proof fn fraction_is_beyond(
  width: Int,
  cell: Int,
  distance: Int,
  relative: Int,
  precision: Precision,
) {
  require 0 < 4 * cell <= width, 0 <= distance < 2 * (cell << precision)
  require 0 <= relative < 2 << (scale_of_one - precision)

  claim width << scale_of_one > relative * distance

  shifts_add(cell, precision, scale_of_one - precision)
  products_rise(relative, distance, 2 << (scale_of_one - precision), 2 * (cell << precision) - 1)
}

proof fn neighbors_have_none_between(low: F64, middle: F64, high: F64) {
  require low < middle < high, low.is_finite(), high.is_finite()

  claim low.nextafter(high) != high
}
