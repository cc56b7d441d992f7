// Numbers a subset of the floats in order, so that a float search can count the work that's left in
// integers, where halving is exact.
//
// The points are evenly spaced near 0, and further out they're spaced like floats with fewer bits.
// Point 0 is 0.0, and point -i is the negative of point i. The span from a point to the next is a
// cell.

part grid_lemmas, cell_lemmas, span_lemmas

import ./exact { is_exactly_narrow, scale_of_one, units }

// Positive floats are in the same order as their bits, and each is a whole number of units, where a
// unit is the smallest positive float. This module works in those two forms, so nothing is rounded.
const fraction_bits = 52
const exponent_bias = 1023
const infinity_bits = 0x7ff0_0000_0000_0000
const infinity_scale = 2098  // 2^2098 units is too large for a float.

type Precision = Int where 0 <= it <= fraction_bits
type Scale = Int where 0 <= it < infinity_scale

// A point has at most `precision` bits after its leading one, and is a multiple of 2^scale units.
pub type Grid { precision: Precision, scale: Scale }

// Returns the coarsest grid in which no cell is wider than both `absolute` and `relative` times its
// distance from 0, unless its ends are neighboring floats.
pub fn Grid.new(absolute: F64, relative: F64) -> Grid {
  require 0.0 <= absolute <= F64.max_value(), 0.0 <= relative <= 1.0

  claim result.fits(absolute, relative)

  (significand, exponent) = unpack(magnitude_bits(absolute), fraction_bits)
  proof {
    scale_fits(absolute, significand, exponent)
    precision_fits(relative)
  }

  Grid {
    precision: min(exponent_bias - (magnitude_bits(relative) >> fraction_bits), fraction_bits),
    scale: max(significand.bit_width() - 1 + exponent, 0),
  }
}

// Returns the point with this index. The outermost two are the infinities.
pub fn Grid.point(self, index: Int) -> F64 {
  require -@last_index() <= index <= @last_index()

  claim not result.is_nan()

  magnitude = F64.from_bits(u64(@bits_at(index.abs())))
  if index < 0 { -magnitude } else { magnitude }
}

// Returns the index of the last point that's at most x.
pub fn Grid.floor(self, x: F64) -> Int {
  require x.is_finite()

  claim -@last_index() <= result < @last_index()
  claim @point(result) <= x < @point(result + 1)

  bits = magnitude_bits(x)
  if x < 0.0 { -@floor_of_bits(bits - 1) - 1 } else { @floor_of_bits(bits) }
}

// Returns the index of the first point that's at least x.
pub fn Grid.ceil(self, x: F64) -> Int {
  require x.is_finite()

  claim -@last_index() < result <= @last_index()
  claim @point(result - 1) < x <= @point(result)

  -@floor(-x)
}

pub fn Grid.last_index(self) -> Int {
  claim 0 < result <= infinity_bits
  claim @units_at(result) == float_units(infinity_bits)

  proof last_is_infinite(self)
  doublings = infinity_scale - @scale
  if doublings <= @precision { 1 << doublings } else { (doublings - @precision + 1) << @precision }
}

// The result fits an Int, but that takes a long proof. An importer can only use the claims that
// call this if a brief search shows that it returns, so it works in an i128, with room to spare.
fn Grid.bits_at(self, index: Int) -> i128 {
  require 0 <= index <= @last_index()

  claim 0 <= result <= infinity_bits and float_units(result) == @units_at(index)

  if index == 0 { return 0 }

  // A float's significand is shifted up until it's full, or until its exponent is 0.
  (significand, exponent) = unpack(index, @precision)
  shift = min(fraction_bits + 1 - significand.bit_width(), exponent + @scale)
  proof shifting_up_is_exact(self, index, significand, exponent, shift)
  (i128(exponent + @scale - shift) << fraction_bits) + (i128(significand) << shift)
}

fn Grid.floor_of_bits(self, bits: Int) -> Int {
  require 0 <= bits < infinity_bits

  claim 0 <= result < @last_index()
  claim @bits_at(result) <= bits < @bits_at(result + 1)

  (significand, exponent) = unpack(bits, fraction_bits)
  cell_scale = max(significand.bit_width() - 1 + exponent - @precision, @scale)
  dropped = min(cell_scale - exponent, fraction_bits + 1)
  prove cell_scale >= exponent
  prove cell_scale == @scale or significand >> dropped >= 1 << @precision
  prove significand >> dropped < 2 << @precision
  proof shifting_down_finds_cell(self, bits, significand, exponent, cell_scale)
  pack(significand >> dropped, cell_scale - @scale, @precision)
}

fn magnitude_bits(x: F64) -> Int { Int(x.abs().bits()) }

// An index is laid out like a float's bits, and stands for significand * 2^exponent.
fn unpack(code: Int, precision: Precision) -> (Int, Int) {
  require code >= 0

  claim 0 <= result.0 < 2 << precision and result.1 >= 0
  claim result.1 == 0 or result.0 >= 1 << precision
  claim worth(code, precision) == result.0 << result.1

  exponent = max((code >> precision) - 1, 0)
  (code - (exponent << precision), exponent)
}

fn pack(significand: Int, exponent: Int, precision: Precision) -> Int {
  (exponent << precision) + significand
}
