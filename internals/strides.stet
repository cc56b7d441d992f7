// The points that a float search tries as it widens one side of its guess. Like Brent's rule, this
// only gives advice. The search checks each point and keeps its own count, so rounding or overflow
// in here can't make an answer wrong or break the limit.

// This many doublings take even the smallest float past the width of the whole range.
const most_doublings = 2099

type Doublings = Int where 0 <= it <= most_doublings

// The next point is `step * 2^doublings` from the guess. `step` has the sign of its side.
pub type Strides { guess: F64, step: F64, pub readonly doublings: Doublings }

pub fn Strides.new(guess: F64, step: F64, end: F64) -> Strides {
  var strides = Strides { guess, step: if end < guess { -step } else { step }, doublings: 0 }
  strides.move_past(guess)
  strides
}

// Returns the next point, which may be past the endpoint, or infinite.
pub fn Strides.point(self) -> F64 {
  offset = @step.ldexp(@doublings)
  if offset.is_finite() { return @guess + offset }

  // From a guess near one end of the floats, an offset that overflows can still land in range.
  @step.ldexp(@doublings - 1).mul_add(2.0, @guess)
}

// Doubles the stride until it gives a point that doesn't round to `tried`.
pub fn Strides.move_past(edit self, tried: F64) {
  while @doublings < most_doublings and @point() == tried {
    decreases most_doublings - @doublings

    @doublings += 1
  }
}
