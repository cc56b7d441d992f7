// Brent's rule for choosing the next x to try (Algorithms for Minimization without Derivatives,
// chapter 4). It only gives advice. The search keeps its own bracket and its own count, so rounding
// or overflow in here can cost evaluations, but can't make an answer wrong or break the limit.

// `error` is the function's value minus the target, and is never 0.
pub data Sample { x: F64, error: F64 }

pub type Brent {
  pub readonly best: Sample,  // The end of the bracket with the smaller error.
  opposite: Sample,           // The other end.
  previous: Sample,           // The third point for interpolation, which may be `opposite` again.
  last_step: F64,
  step_before: F64,
}

// Starts from two samples whose errors have opposite signs.
pub fn Brent.new(a: Sample, b: Sample) -> Brent {
  width = b.x - a.x
  var brent = Brent { best: a, opposite: a, previous: a, last_step: width, step_before: width }
  brent.record(b)
  brent
}

// Returns the x to try next. Steps below `resolution` are too short to count as progress.
pub fn Brent.propose(edit self, resolution: F64) -> F64 {
  // Each end is halved first, since the bracket's width may overflow.
  to_middle = @opposite.x / 2.0 - @best.x / 2.0

  is_improving = @step_before.abs() >= resolution and @best.error.abs() < @previous.error.abs()
  if is_improving and @previous.error.is_finite() {
    // The step has to stay in the nearer three quarters of the bracket, and be under half of the
    // one before last. A NaN fails both tests.
    step = @interpolated_step()
    if 0.0 <= step / to_middle < 1.5 and step.abs() < @step_before.abs() / 2.0 {
      @step_before = @last_step
      @last_step = step
      return @best.x + step
    }
  }

  @step_before = to_middle
  @last_step = to_middle
  @best.x + to_middle
}

// Takes in a sample from inside the bracket, whether or not it's the one that was proposed.
pub fn Brent.record(edit self, sample: Sample) {
  @previous = @best
  @best = sample
  if (sample.error < 0.0) == (@opposite.error < 0.0) {
    @opposite = @previous
    @last_step = sample.x - @previous.x
    @step_before = @last_step
  }

  if @opposite.error.abs() < sample.error.abs() {
    @best = @opposite
    @opposite = sample
    @previous = sample
  }
}

// Returns the step from `best` to the crossing of a secant through two samples, or of an inverse
// quadratic through three. It uses only ratios of errors, since their products could underflow.
fn Brent.interpolated_step(self) -> F64 {
  s = @best.error / @previous.error
  to_previous = @previous.x - @best.x
  if @previous.x == @opposite.x { return to_previous * s / (s - 1.0) }

  q = @previous.error / @opposite.error
  r = @best.error / @opposite.error
  to_opposite = @opposite.x - @best.x
  s * (to_opposite * q * (r - q) - to_previous * (r - 1.0)) / ((q - 1.0) * (r - 1.0) * (s - 1.0))
}
