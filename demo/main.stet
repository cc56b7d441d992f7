// Finds a loan's interest rate from its payment, and the largest font size that fits a box.

import crossing { Tolerance }

fn monthly_payment(principal: F64, yearly_rate: F64, months: Int) -> F64 {
  if yearly_rate == 0.0 { return principal / F64(months) }

  // log1p and expm1 keep their precision when the rate is tiny.
  rate = yearly_rate / 12.0
  principal * rate / -(-F64(months) * rate.log1p()).expm1()
}

fn describe_rate(payment: F64, budget: Int) -> Text {
  estimate = crossing.find_float_best(
    rate => monthly_payment(250_000.0, rate, 360),
    target: payment,
    from: 0.0,
    to: 1.0,
    tolerance: Tolerance { absolute: 1e-9 },
    budget: budget,
  ) catch :both_above {
    return "too little to repay the loan"
  }

  match estimate.answer {
    :exact(_) | :narrowed(_) => percent(estimate.best.x)
    :out_of_budget(bracket) => "between {percent(bracket.low())} and {percent(bracket.high())}"
  }
}

fn percent(rate: F64) -> Text { "{(100.0 * rate).to_fixed(4)}%" }

// Each glyph is rounded to whole pixels, so neighboring sizes may have the same width.
fn text_width(text: Str, size: Int) -> Int { text.char_count() * (size * 3 / 5) }

fn largest_font(text: Str, box_width: Int) -> Int? {
  // Searching downward finds the largest of the sizes that fill the box exactly.
  (largest, smallest) = (200, 6)
  answer = crossing.find_int(size => text_width(text, size), box_width, largest, smallest) catch e {
    return match e {
      :both_below => largest
      :both_above => none
      else => fail e
    }
  }

  match answer {
    :exact(size) => size
    :narrowed(bracket) | :out_of_budget(bracket) => bracket.below.x
  }
}

fn main() {
  limit = crossing.float_best_evaluation_limit(0.0, 1.0, Tolerance { absolute: 1e-9 })
  Console.print("The rate on $250,000 over 30 years, in at most {limit} evaluations:")
  Console.print("  $1,500 a month: {describe_rate(1500.0, limit)}")
  Console.print("  the same, in only 4 evaluations: {describe_rate(1500.0, 4)}")
  Console.print("  $500 a month: {describe_rate(500.0, limit)}")

  Console.print("The largest font for \"Hello, world\":")
  for box_width in [20, 288, 310, 5000] {
    size = largest_font("Hello, world", box_width)
    Console.print("  in {box_width} pixels: {size.map(points => points.text()) else "none fits"}")
  }
}
