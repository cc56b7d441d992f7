// Terms for claims about a bracket's true width, with no rounding. None of this runs.
//
// The prover knows how floats are ordered by their bits, but not what their arithmetic does to
// those bits. So the grid's proofs count in units, where a unit is the smallest positive float.

// 1.0 is this power of two, in units.
pub const scale_of_one = 1074

// The value of x in units, as IEEE 754 defines it. An infinity counts as the next power of two.
pub spec fn units(x: F64) -> Int {
  bits = Int(x.abs().bits())
  exponent = bits >> 52
  fraction = bits - (exponent << 52)
  magnitude = if exponent == 0 { fraction } else { ((1 << 52) + fraction) << (exponent - 1) }
  if x < 0.0 { -magnitude } else { magnitude }
}

// The README's rule for a tolerance, in exact arithmetic.
pub spec fn is_exactly_narrow(low: F64, high: F64, absolute: F64, relative: F64) -> Bool {
  width = units(high) - units(low)
  from_zero = max(0, max(units(low), -units(high)))
  width <= units(absolute)
    or width << scale_of_one <= units(relative) * from_zero
    or low.nextafter(high) == high
}
