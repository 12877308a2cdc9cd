// Tiny changes that are measured from a limit close to the value.
import changing { Value, between, fixed, input }
import random
import ../helpers/formulas { payments }

fn payment(rate: Value) -> Value { payments(fixed(200_000.0), rate)[0] }

test "a loan's payment keeps its digits as it steps off a floor" {
  paid = payment(input("rate", 0.005, 2e-12))
  alone = paid.report()
  expect fixed(alone.before).max(paid).report().change.is_near(alone.change, 1e-14 * alone.change)
}

test "a value that only just passes its floor keeps its digits" {
  (change, floor) = (1.9e-12, 1.00000000000092)
  expected = change / (1.0 + (1.0 + change).sqrt()) - (floor - 1.0)
  expect input("x", 1.0, change).sqrt().max(fixed(floor)).report().change.is_near(expected, 1e-27)
}

// Each of these rises with the rate. Most gather far more rounding than their last step has.
fn drawn_formula(edit rng: random.Rng, rate: Value) -> Value {
  growth = fixed(1.0).plus(rate)
  match rng.below(5) {
    0 => payment(rate)
    1 => growth.pow(12.0).minus(fixed(1.0)).times(fixed(100.0))
    2 => growth.ln().sqrt().sin()
    3 => growth
    else => {
      var balance = fixed(1000.0)
      for _ in 0..360 { balance = balance.times(growth).plus(fixed(100.0)) }

      balance
    }
  }
}

// The new growth happens to be exact, though the old one was rounded.
test "a tiny change keeps its digits where its input lands on a rounder number" {
  growth = fixed(1.0).plus(input("rate", 0.0078125 - 7e-11, 7e-11))
  value = each(growth, growth.ln())
  alone = value.report()
  expect fixed(alone.before).max(value).report().change.is_near(alone.change, 1e-14 * alone.change)
}

test "a tiny change keeps its digits wherever a limit falls within it" (seed: u32) {
  var rng = random.new(seed)
  rate = input("rate", 0.001 + 0.007 * rng.float(), 10.0.pow(-8.0 - 10.0 * rng.float()))
  value = drawn_formula(edit rng, rate)
  alone = value.report()
  for part in [0.0, 0.3, 0.6, 0.8, 0.9] {
    limit = fixed(alone.before + part * alone.change)
    below = limit.report().before - alone.before
    above = alone.change - below
    tolerance = 1e-14 * alone.change
    expect limit.max(value).report().change.is_near(max(above, 0.0), tolerance)
    expect value.minus(limit).abs().report().change.is_near(above.abs() - below, tolerance)
    square = value.minus(limit).pow(2.0).report()
    expect square.change.is_near(above * above - below * below, tolerance * alone.change)
  }
}

test "two values that creep to the same place differ by nothing" {
  (tenth, step) = (fixed(0.1), each(1e-4, 1e-6, 1e-8))
  (x, y) = (between("x", 12.0 - step, 12.0), between("y", 12.0 - 3.0 * step, 12.0))
  expect x.times(tenth).minus(y.times(tenth)).report().after == 0.0
}
