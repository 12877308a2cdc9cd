// Products whose factors jump.
import changing { Report, Value, between, fixed }
import random

fn check_alike(report: Report, expected: Report, tolerance: F64) {
  for cause, amount in expected.contributions {
    expect report.contributions[cause].is_near(amount, tolerance)
  }
}

// Returns the first row up to a usage of 1, the second up to 2, and so on.
fn looked_up(usage: Value, rows: [Value]) -> Value {
  var found = rows[0]
  for i in 1..rows.size {
    found = usage.is_above(fixed(F64(i)), "row").choose(rows[i], found)
  }

  found
}

fn drawn_rows(edit rng: random.Rng, name: Str) -> List<Value> {
  List.filled_by(5, i => if rng.below(3) == 0 {
    fixed(0.0)
  } else {
    between("{name} {i}", F64(rng.below(5) - 2), F64(rng.below(5) - 2))
  })
}

test "a product of looked-up values is split like a looked-up product" (seed: u32) {
  var rng = random.new(seed)
  usage = between("usage", F64(rng.below(11)) / 2.0, F64(rng.below(11)) / 2.0)
  (rates, shares) = (drawn_rows(edit rng, "rate"), drawn_rows(edit rng, "share"))
  rate = looked_up(usage, rates)
  excess = usage.minus(fixed(F64(rng.below(5))))
  for (factor, rows) in [(excess, List.filled(5, excess)), (looked_up(usage, shares), shares)] {
    expected = looked_up(usage, List.filled_by(5, i => rates[i].times(rows[i]))).report()
    check_alike(rate.times(factor).report(), expected, 1e-13)
    check_alike(factor.times(rate).report(), expected, 1e-13)
  }
}
