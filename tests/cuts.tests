// Products whose factors jump.
import changing { Report, Value, between, fixed, input, sum }
import random
import ./helpers/formulas { flag_above }

fn check_same_parts(report: Report, expected: Report, tolerance: F64) {
  for cause, amount in expected.contributions {
    expect report.contributions[cause].is_near(amount, tolerance)
  }
}

// Returns the first row up to a usage of 1, the second up to 2, and so on.
fn looked_up(usage: Value, rows: [Value]) -> Value {
  var found = rows[0]
  for i in 1..rows.size {
    found = usage.is_above(fixed(F64(i)), "row").choose(rows[i], found)
  }

  found
}

fn drawn_rows(edit rng: random.Rng, name: Str) -> List<Value> {
  List.filled_by(5, i => if rng.below(3) == 0 {
    fixed(0.0)
  } else {
    between("{name} {i}", F64(rng.below(5) - 2), F64(rng.below(5) - 2))
  })
}

test "a product of looked-up values is split like a looked-up product" (seed: u32) {
  var rng = random.new(seed)
  usage = between("usage", F64(rng.below(11)) / 2.0, F64(rng.below(11)) / 2.0)
  (rates, shares) = (drawn_rows(edit rng, "rate"), drawn_rows(edit rng, "share"))
  rate = looked_up(usage, rates)
  excess = usage.minus(fixed(F64(rng.below(5))))
  for (factor, rows) in [(excess, List.filled(5, excess)), (looked_up(usage, shares), shares)] {
    expected = looked_up(usage, List.filled_by(5, i => rates[i].times(rows[i]))).report()
    check_same_parts(rate.times(factor).report(), expected, 1e-13)
    check_same_parts(factor.times(rate).report(), expected, 1e-13)
  }
}

test "jumps at the same instant each keep their own cause" {
  (a, b) = (between("a", -1.0, 1.0), between("b", -2.0, 2.0))
  report = flag_above(a).plus(flag_above(b)).times(sum([a, b, fixed(1.0)])).report()
  expect report.contributions.values() == [1.0 + 2.0, 1.0 + 4.0]
}

test "factors that jump together share their joint effect, however the instants round" {
  x = between("x", -1.0, 1.0 + F64(each(0..50)) / 7.0)
  y = between("y", -1.0, x.report().after)
  other = flag_above(y.exp().minus(fixed(1.0))).plus(x.times(fixed(1e-30)))
  expect flag_above(x)
    .plus(y.times(fixed(1e-30)))
    .times(other)
    .report().contributions["y"]
    .is_near(0.5, 1e-14)
}

test "a product that's cut keeps the digits of tiny changes" {
  usage = input("usage", 100.0, 4e-30)
  is_over = usage.minus(fixed(100.0)).is_above(fixed(1e-30), "over")
  report = is_over.choose(input("rate", 2.0, 8e-30), fixed(2.0)).times(usage).report()
  expect report.contributions["rate"].is_near(6e-28, 1e-42)
  expect report.contributions["usage"].is_near(2.08e-28, 1e-42)
}

test "a factor that has no value at a cut is credited as it is inside a choice" {
  x = between("x", -1.0, 2.0)
  report = between("k", 4.0, 400.0).over(x).times(flag_above(x)).report()

  // The flag is on for two thirds of the way, and halfway along that, x is 1.
  expect report.contributions.values() == [264.0, 200.0 - 264.0]
}

test "a product whose stretches would overflow is left whole" {
  x = between("x", -1.0, 1.0)
  offset = between("up", 0.0, 1e300).minus(between("down", 0.0, 1e300)).plus(x)
  spike = flag_above(x).minus(flag_above(x.minus(fixed(0.5)))).times(fixed(1e10)).plus(fixed(1.0))
  expect offset.times(spike).report().contributions["up"] == 1e300
}

test "a product is cut at 64 jumps, and of more than that at the first and the last" {
  count = each(64, 200)
  usage = between("usage", 0.5, F64(count) + 0.5)
  rates = List.filled_by(count + 1, i => between("rate {i}", 2.0, 3.0 + F64(i % 2)))
  report = looked_up(usage, rates).times(usage).report()
  expected = looked_up(usage, rates.map(rate => rate.times(usage))).report()
  for i in 0..=count by if count == 64 { 1 } else { count } {
    expect report.contributions["rate {i}"].is_near(expected.contributions["rate {i}"], 1e-12)
  }
}

test "an input that didn't change doesn't turn a bend into a jump" {
  x = between("x", -1.0, 1.0)
  floored = x.is_above(fixed(0.0), "on").choose(x.plus(input("still", 0.0, 0.0)), fixed(0.0))
  expect floored.times(x.plus(between("rate", 2.0, 3.0))).report().contributions["rate"] == 0.5
}
