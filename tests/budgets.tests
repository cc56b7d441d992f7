// A smaller budget only stops a search sooner. That compares two searches, which the claims don't.
import crossing { Tolerance }
import ./runs { FloatSearch, IntSearch }

// Between them, these make the search interpolate, bisect by choice and bisect by force.
type Shape = smooth | flat | jump | wavy

fn Shape.at(self, x: F64) -> F64 {
  match self {
    :smooth => x.expm1()
    :flat => x.powi(9)
    :jump => if x < 0.0 { -1.0 } else { 1.0 }
    :wavy => x + 0.9 * (40.0 * x).sin()
  }
}

test "every budget gives the start of the same float search" {
  shape = each(Shape.all)
  tolerance = each(Tolerance {}, Tolerance { absolute: 1e-3 }, Tolerance { relative: 1e-9 })
  (from, to) = each((-2.0, 5.0), (300.0, -2.0))
  root = each(-1.999, 0.0, 0.3, 1.7, 4.0)

  search = FloatSearch { from, to, tolerance }
  all = search.run(x => shape.at(x - root), 0.0)
  expect all.outcome is :answered(_)
  for budget in 3..=all.tried.size + 1 {
    run = FloatSearch { ..search, budget }.run(x => shape.at(x - root), 0.0)
    expect run.outcome is :answered(_) and run.tried == all.tried.first_items(budget)
  }
}

test "every budget gives the start of the same integer search" (from: Int, to: Int, other: Int) {
  root = other.clamp(min(from, to), max(from, to))
  all = IntSearch { from, to }.run(x => Int(x > root) - Int(x < root), 0)
  expect all.outcome is :answered(_)
  for budget in 3..=all.tried.size + 1 {
    run = IntSearch { from, to, budget }.run(x => Int(x > root) - Int(x < root), 0)
    expect run.outcome is :answered(_) and run.tried == all.tried.first_items(budget)
  }
}
