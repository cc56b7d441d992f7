import system { FakeStdout }

test "the demo finds the loan's rate and the largest fonts" {
  var stdout = FakeStdout.new()
  code = with Console = edit stdout { main() }
  expect code == 0
  expect stdout.out.utf8_lossy().lines() == [
    "The rate on $250,000 over 30 years, in at most 63 evaluations:",
    "  $1,500 a month: 6.0070%",
    "  the same, in only 4 evaluations: between 4.0000% and 6.4178%",
    "  $500 a month: too little to repay the loan",
    "The largest font for \"Hello, world\":",
    "  in 20 pixels: none fits",
    "  in 288 pixels: 41",
    "  in 310 pixels: 43",
    "  in 5000 pixels: 200",
  ]
}

test "the largest font is the one that trying every size finds" {
  for box_width in 0..700 {
    var largest: Int? = none
    for size in 6..=200 {
      if text_width("Hello", size) <= box_width { largest = size }
    }

    expect largest_font("Hello", box_width) == largest
  }
}
