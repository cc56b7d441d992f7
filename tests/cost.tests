// Compares the float search's evaluations with those of two plain methods, which share no code
// with it.
import crossing { Tolerance, float_evaluation_limit }
import random
import ./helpers { is_narrow, wild, wild_tolerance }
import ./runs { FloatSearch }

fn calls_of_search(f: fn(F64) -> F64, from: F64, to: F64, tolerance: Tolerance) -> Int {
  run = FloatSearch { from, to, tolerance }.run(f, 0.0)
  expect run.answer() is not :out_of_budget(_)
  run.tried.size
}

// Brent's procedure "zero", as he published it, with no forced steps.
fn calls_of_brent(f: fn(F64) -> F64, from: F64, to: F64, width: F64) -> Int {
  var a = from, b = to, c = from, d = to - from, e = to - from
  var fa = f(a), fb = f(b), fc = f(a), calls = 2
  loop {
    if (fb > 0.0) == (fc > 0.0) {
      c = a
      fc = fa
      d = b - a
      e = d
    }

    if fc.abs() < fb.abs() {
      a = b
      b = c
      c = a
      fa = fb
      fb = fc
      fc = fa
    }

    tol = 2.0 * F64.epsilon() * b.abs() + width / 2.0
    m = (c - b) / 2.0
    if m.abs() <= tol or fb == 0.0 { return calls }

    s = fb / fa
    var p = 2.0 * m * s, q = 1.0 - s
    if a != c {
      (t, r) = (fa / fc, fb / fc)
      p = s * (2.0 * m * t * (t - r) - (b - a) * (r - 1.0))
      q = (t - 1.0) * (r - 1.0) * (s - 1.0)
    }

    if p > 0.0 { q = -q } else { p = -p }
    is_good = 2.0 * p < 3.0 * m * q - (tol * q).abs() and p < (e * q / 2.0).abs()
    if e.abs() >= tol and fa.abs() > fb.abs() and is_good {
      e = d
      d = p / q
    } else {
      e = m
      d = m
    }

    a = b
    fa = fb
    b += if d.abs() > tol { d } else { tol.copysign(m) }
    fb = f(b)
    calls += 1
  }
}

table Smooth | from: F64 | to: F64 {
  cubic      | 2.0       | 3.0
  cosine     | 0.0       | 1.0
  growth     | -10.0     | 10.0
  logarithm  | 0.001     | 1000.0
  kepler     | 0.0       | 3.2
  high_power | 0.0       | 5.0
  reciprocal | 0.01      | 100.0
  sigmoid    | -50.0     | 20.0
}

fn Smooth.at(self, x: F64) -> F64 {
  match self {
    :cubic => x * x * x - 2.0 * x - 5.0
    :cosine => x.cos() - x
    :growth => x.exp() - 3.0
    :logarithm => x.ln() - 2.0
    :kepler => x - 0.9 * x.sin() - 0.3
    :high_power => x.powi(12) - 0.2
    :reciprocal => 1.0 / x - 0.7
    :sigmoid => (x - 1.234).tanh()
  }
}

test "from a close bracket, a smooth function costs about what Brent's own procedure does" {
  curve = each(Smooth.all)
  width = each(1e-2, 1e-3, 1e-6, 1e-9, 1e-12, 0.0)
  calls = calls_of_search(x => curve.at(x), curve.from, curve.to, Tolerance { absolute: width })
  expect calls <= calls_of_brent(x => curve.at(x), curve.from, curve.to, width) + 1
  expect calls < 20
}

// These are the README's figures.
test "a smooth function costs more from a wider bracket, as with Brent's own procedure" {
  (to, average) = each((32.0, 10), (1e3, 18), (1e6, 33), (1e9, 49))
  var calls = 0, brent_calls = 0
  for target in 1..=1000 {
    calls += calls_of_search(x => x * x - F64(target), 0.0, to, Tolerance { absolute: 1e-9 })
    brent_calls += calls_of_brent(x => x * x - F64(target), 0.0, to, 1e-9)
  }

  expect (calls + 500) / 1000 == average
  expect calls <= brent_calls + 1000
}

test "a straight line takes one step" {
  expect calls_of_search(x => 4.0 * x - 3.0, 0.0, 3.0, Tolerance {}) == 3
}

test "forced bisection cuts short what Brent's own procedure is slow at" {
  // A flat crossing makes each interpolation creep.
  expect calls_of_brent(x => (x - 0.3).powi(9), -1.0, 4.0, 1e-12) > 110
  expect calls_of_search(x => (x - 0.3).powi(9), -1.0, 4.0, Tolerance { absolute: 1e-12 }) <= 88

  // Halving the width takes a step for each power of two in the range.
  expect calls_of_brent(x => if x < 0.3 { -1.0 } else { 1.0 }, -1e300, 1e300, 0.0) > 1000
  expect calls_of_search(x => if x < 0.3 { -1.0 } else { 1.0 }, -1e300, 1e300, Tolerance {}) <= 130
}

test "a function that always keeps the wider part can't break the limit" (seed: u64) {
  var rng = random.new(seed)
  var low = -wild(edit rng, 0).abs(), high = wild(edit rng, 0).abs()
  if low == high { return }

  // Each value is smaller than the last, so interpolation always looks promising.
  shrink = rng.float() * 0.9 + 0.05
  var size = 1.0
  (from, to) = (low, high)
  tolerance = Tolerance { absolute: each(0.0, high.ldexp(-rng.below(50))) }
  _ = calls_of_search(x => {
    size *= shrink
    if x.ordered_bits() - low.ordered_bits() < high.ordered_bits() - x.ordered_bits() {
      low = x
      -size
    } else {
      high = x
      size
    }
  }, from, to, tolerance)
}

// Counts plain bisection's evaluations for a jump at `jump`. Its worst case is at least this.
fn calls_of_bisection(jump: F64, from: F64, to: F64, tolerance: Tolerance) -> Int {
  var low = from, high = to, calls = 2
  while not is_narrow(low, high, tolerance) {
    middle = if (low + high).is_finite() { (low + high) / 2.0 } else { low / 2.0 + high / 2.0 }
    if middle < jump { low = middle } else { high = middle }
    calls += 1
  }

  calls
}

test "the limit is at most twice plain bisection's worst case, plus four" (seed: u64) {
  var rng = random.new(seed)
  scale = rng.below(2098) - 1073
  a = wild(edit rng, scale)
  b = each(wild(edit rng, scale), a * (1.0 - rng.float().ldexp(-rng.below(53))))
  (from, to) = (min(a, b), max(a, b))
  tolerance = wild_tolerance(edit rng, from, to)

  worst =
    [from, (0.0).clamp(from, to), to].map(jump => calls_of_bisection(jump, from, to, tolerance))
  expect worst.any(calls => float_evaluation_limit(from, to, tolerance) <= 2 * calls + 4)
}

// The limit only reaches that bound if the tolerance is almost four of the grid's cells wide. Then
// the search never needs its last step, from two cells to one, which leaves room for the new point.
test "a best point stays within that bound too, even where the limit is already on it" {
  cell = (1.0).ldexp(-30)
  cells = 1 << each(3..=10)
  to = 2.0 - 0.75 * cell
  from = to - (F64(cells) - 0.5) * cell
  tolerance = Tolerance { relative: (2.0 * cell).nextafter(0.0) }
  bound = 2 * calls_of_bisection(from, from, to, tolerance) + 4
  expect float_evaluation_limit(from, to, tolerance) == bound

  for index in 0..cells {
    root = from + (F64(index) + 0.1) * cell
    run = FloatSearch { from, to, tolerance }.run_for_best(x => (x - root).powi(9), 0.0)
    expect run.outcome is :answered(_) and run.tried.size <= bound
  }
}

test "the limit follows the tolerance, up to 130" {
  expect float_evaluation_limit(0.0, 1.0, Tolerance { absolute: 0.5 }) == 4
  expect float_evaluation_limit(1.0, 0.0, Tolerance { absolute: 1e-3 }) == 22
  expect float_evaluation_limit(1.0, 2.0, Tolerance { relative: 1e-3 }) == 22
  expect float_evaluation_limit(1.0, 2.0, Tolerance {}) == 106
  expect float_evaluation_limit(F64.min_value(), F64.max_value(), Tolerance {}) == 130
}
