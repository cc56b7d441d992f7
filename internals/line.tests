import big { Integer }
import random
import ../tests/helpers { huge, infinity, tiny }

const extremes = [-huge, -1e20, -1.0, -tiny, 0.0, tiny, 3.0 * tiny, 1e-300, 0.3, 1.0, 1e20, huge]

// The model works in whole numbers of the smallest float, so nothing rounds or overflows.
fn whole(x: F64) -> Integer {
  shift = max(x.frexp().1 + 1021, 0)
  (Integer.from_float(x.ldexp(1074 - shift)) else panic("{x} isn't finite")).shl(shift)
}

fn gap(a: F64, b: F64) -> Integer { whole(a).sub(whole(b)) }

test "distances are compared exactly" {
  for a in extremes {
    for b in extremes {
      for target in extremes {
        expect is_nearer(a, b, target) == (gap(a, target).abs().compare(gap(b, target).abs()) < 0)
      }
    }
  }
}

test "any finite value is nearer than an infinite one, and two infinite ones tie" {
  far = each(infinity, -infinity)
  for target in extremes {
    expect extremes.all(
      value => is_nearer(value, far, target) and not is_nearer(far, value, target)
    )
    expect not is_nearer(far, far, target) and not is_nearer(far, -far, target)
  }
}

// The error may be one smallest float, and a few roundings of the crossing and of the step to it.
fn expect_on_line(a: Point<F64, F64>, b: Point<F64, F64>, target: F64) {
  step = gap(target, a.value).mul(gap(b.x, a.x)).div_rounded(gap(b.value, a.value), :half_even)
  exact = whole(a.x).add(step else panic("the line is flat"))

  x = line_crossing(a, b, target)
  expect min(a.x, b.x) <= x <= max(a.x, b.x)
  for end in [a.x, b.x] {
    allowed = exact.abs().add(exact.sub(whole(end)).abs()).shr(50).add_int(1)
    expect whole(x).sub(exact).abs().compare(allowed) <= 0
  }
}

test "the line's crossing is right at the extremes" {
  (low, target, high) = each(
    (-1.0, 0.0, 1.0),
    (-huge, 1.0, huge),
    (-huge, huge / 2.0, huge),
    (-tiny, 0.0, 2.0 * tiny),
    (0.0, 1e-300, huge),
    (-huge, 0.0, tiny),
  )

  for a in extremes {
    for b in extremes {
      expect_on_line(Point { x: a, value: low }, Point { x: b, value: high }, target)
    }
  }
}

test "the line's crossing is right at any scale" (seed: u64) {
  var rng = random.new(seed)
  (scale, spread) = (rng.below(2098), each(3, 2098))
  numbers = List.filled_by(5, _ => {
    (2.0 * rng.float() - 1.0).ldexp((scale + rng.below(spread)) % 2098 - 1073)
  })

  values = numbers[..3].sorted()
  if not (values[0] < values[1] < values[2]) { return }

  (a, b) = (Point { x: numbers[3], value: values[0] }, Point { x: numbers[4], value: values[2] })
  expect_on_line(a, b, values[1])
}
