// Products whose factors jump.
import changing { Report, Value, between, fixed, input, sum }
import random
import ../helpers/checks { check_split }
import ../helpers/formulas { flag_above }

fn check_same_parts(report: Report, expected: Report, tolerance: F64) {
  for cause, amount in expected.contributions {
    expect report.contributions[cause].is_near(amount, tolerance)
  }
}

// Returns the first row up to a usage of 1, the second up to 2, and so on.
fn looked_up(usage: Value, rows: [Value]) -> Value {
  var found = rows[0]
  for i in 1..rows.size {
    found = usage.is_above(fixed(F64(i)), "row").choose(rows[i], found)
  }

  found
}

fn drawn_rows(edit rng: random.Rng, name: Str) -> List<Value> {
  List.filled_by(5, i => if rng.below(3) == 0 {
    fixed(0.0)
  } else {
    between("{name} {i}", F64(rng.below(5) - 2), F64(rng.below(5) - 2))
  })
}

test "a product of looked-up values is split like a looked-up product" (seed: u32) {
  var rng = random.new(seed)
  usage = between("usage", F64(rng.below(11)) / 2.0, F64(rng.below(11)) / 2.0)
  (rates, shares) = (drawn_rows(edit rng, "rate"), drawn_rows(edit rng, "share"))
  rate = looked_up(usage, rates)
  excess = usage.minus(fixed(F64(rng.below(5))))
  for (factor, rows) in [(excess, List.filled(5, excess)), (looked_up(usage, shares), shares)] {
    expected = looked_up(usage, List.filled_by(5, i => rates[i].times(rows[i]))).report()
    check_same_parts(rate.times(factor).report(), expected, 1e-13)
    check_same_parts(factor.times(rate).report(), expected, 1e-13)
  }
}

test "jumps at the same instant each keep their own cause" {
  (a, b) = (between("a", -1.0, 1.0), between("b", -2.0, 2.0))
  report = flag_above(a).plus(flag_above(b)).times(sum([a, b, fixed(1.0)])).report()
  expect report.contributions.values() == [1.0 + 2.0, 1.0 + 4.0]
}

test "factors that jump together share their joint effect, however the instants round" {
  x = between("x", -1.0, 1.0 + F64(each(0..50)) / 7.0)
  y = between("y", -1.0, x.report().after)
  other = flag_above(y.exp().minus(fixed(1.0))).plus(x.times(fixed(1e-30)))
  expect flag_above(x)
    .plus(y.times(fixed(1e-30)))
    .times(other)
    .report().contributions["y"]
    .is_near(0.5, 1e-14)
}

test "a product that's cut keeps the digits of tiny changes" {
  usage = input("usage", 100.0, 4e-30)
  is_over = usage.minus(fixed(100.0)).is_above(fixed(1e-30), "over")
  report = is_over.choose(input("rate", 2.0, 8e-30), fixed(2.0)).times(usage).report()
  expect report.contributions["rate"].is_near(6e-28, 1e-42)
  expect report.contributions["usage"].is_near(2.08e-28, 1e-42)
}

test "a factor that has no value at a cut is credited as it is inside a choice" {
  x = between("x", -1.0, 2.0)
  report = between("k", 4.0, 400.0).over(x).times(flag_above(x)).report()

  // The flag is on for two thirds of the way, and halfway along that, x is 1.
  expect report.contributions.values() == [264.0, 200.0 - 264.0]
}

test "a product whose stretches would overflow is left whole" {
  x = between("x", -1.0, 1.0)
  offset = between("up", 0.0, 1e300).minus(between("down", 0.0, 1e300)).plus(x)
  spike = flag_above(x).minus(flag_above(x.minus(fixed(0.5)))).times(fixed(1e10)).plus(fixed(1.0))
  expect offset.times(spike).report().contributions["up"] == 1e300
}

test "a product is cut at 64 jumps, and of more than that at the first and the last" {
  count = each(64, 200)
  usage = between("usage", 0.5, F64(count) + 0.5)
  rates = List.filled_by(count + 1, i => between("rate {i}", 2.0, 3.0 + F64(i % 2)))
  report = looked_up(usage, rates).times(usage).report()
  expected = looked_up(usage, rates.map(rate => rate.times(usage))).report()
  for i in 0..=count by if count == 64 { 1 } else { count } {
    expect report.contributions["rate {i}"].is_near(expected.contributions["rate {i}"], 1e-12)
  }
}

test "an input that didn't change doesn't turn a bend into a jump" {
  x = between("x", -1.0, 1.0)
  floored = x.is_above(fixed(0.0), "on").choose(x.plus(input("still", 0.0, 0.0)), fixed(0.0))
  expect floored.times(x.plus(between("rate", 2.0, 3.0))).report().contributions["rate"] == 0.5
}

test "a product with a choice that's never negative is shared over the whole way" {
  excess = between("usage", 40.0, 130.0).minus(fixed(100.0)).max(fixed(0.0))
  check_split(excess.times(between("rate", 2.0, 3.0)).report(), [("usage", 75.0), ("rate", 15.0)])
}

test "a bill whose rate is chosen is split like one that's chosen whole" {
  excess = between("usage", 40.0, 130.0).minus(fixed(100.0))
  rate = excess.is_above(fixed(0.0), "over").choose(between("rate", 2.0, 3.0), fixed(0.0))
  report = each(rate.times(excess), excess.times(rate)).report()
  expect report.change == 90.0 and report.switches.size == 1
  check_split(report, [("usage", 85.0), ("rate", 5.0)])
}

test "a divisor that's chosen is credited with the right sign" {
  excess = between("usage", 40.0, 130.0).minus(fixed(100.0))
  pack = excess.is_above(fixed(0.0), "over").choose(between("pack", 2.0, 3.0), fixed(1.0))
  expect excess.over(pack).report().contributions["pack"] < 0.0
}

test "a step in rate that's chosen may be zero just where it's chosen" {
  excess = between("usage", 0.0, 200.0).minus(fixed(100.0))
  step = between("second", 3.0, 2.0).minus(between("first", 2.0, 3.0))
  report = excess.is_above(fixed(0.0), "over").choose(step, fixed(0.0)).times(excess).report()
  check_split(report, [("usage", -50.0), ("second", -25.0), ("first", -25.0)])
}

test "a charge that's multiplied by a flag is split like one that's chosen" {
  (usage, sign) = each((between("usage", 40.0, 130.0), 1.0), (between("usage", 130.0, 40.0), -1.0))
  excess = usage.minus(fixed(100.0))
  flag = excess.is_above(fixed(0.0), "over").choose(fixed(1.0), fixed(0.0))

  // The second step changes its sign too, so its charge has the same sign at both ends.
  step = between("rate", 2.0 - 1.5 * sign, 2.0 + 1.5 * sign).minus(fixed(each(0.0, 1.0)))
  charge = excess.times(step)
  report = each(flag.times(charge), charge.times(flag)).report()
  check_split(report, [("usage", report.change - sign * 15.0), ("rate", sign * 15.0)])
}

test "a flagged step keeps its signs where two rates trade places" {
  excess = between("usage", 40.0, 130.0).minus(fixed(100.0))
  step = between("second", 3.0, 2.0).minus(between("first", 2.0, 3.0))
  flag = excess.is_above(fixed(0.0), "over").choose(fixed(1.0), fixed(0.0))
  report = flag.times(excess.times(step)).report()
  check_split(report, [("usage", -20.0), ("second", -5.0), ("first", -5.0)])
}

test "a rate that's chosen from several is credited for its own stretch" {
  (usage, sign) = each((between("usage", 0.0, 200.0), 1.0), (between("usage", 200.0, 0.0), -1.0))
  (middle, top) = (between("middle", 2.0, 3.0), between("top", 4.0, 5.0))
  lower = usage.is_above(fixed(100.0), "1st").choose(middle, fixed(0.0))
  rate = usage.is_above(fixed(120.0), "2nd").choose(top, lower)
  report = rate.times(usage.minus(fixed(100.0))).report()

  // The middle rate holds for a tenth of the way, on which the mean width is 10.
  expect report.contributions["middle"].is_near(1.0, 1e-13) and report.change * sign > 0.0
}

test "a rate that's switched on and off again is credited for just its band" {
  usage = between("usage", 300.0, 0.0)
  lower = usage.is_above(fixed(100.0), "1st").choose(between("rate", 2.0, 3.0), fixed(0.0))
  rate = usage.is_above(fixed(130.0), "2nd").choose(fixed(0.0), lower)
  check_split(rate.times(usage.minus(fixed(100.0))).report(), [("usage", -1.5), ("rate", 1.5)])
}

test "a floor only bends a value, even if a cause cancels in its comparison" {
  (shift, step) = (between("shift", 0.0, 8.0), between("step", 1.0, -1.0))
  usage = between("usage", 0.0, 200.0).plus(shift)
  billed = usage.max(fixed(120.0).plus(shift))

  // The product is shared over the whole way, on which the first factor goes from 120 to 208.
  report = billed.times(step.plus(between("usage", 0.0, 0.5))).report()
  expect report.contributions["step"] == -2.0 * 164.0
}

test "a curved floor only bends a value, however its branches round" {
  index = between("index", 1.0, 1.1)
  usage = between("hours", 1.0, 11.0).times(between("staff", 3.0, 10.0 + F64(each(1..50)) / 70.0))
  excess = usage.minus(fixed(100.0).times(index)).max(fixed(0.0))
  report = excess.times(between("step", 1.0, -2.0).times(index)).report()

  // It's shared over the whole way, on which the excess has half of its last value as its mean.
  expect report.contributions["step"].is_near(-3.0 * 1.05 * excess.report().after / 2.0, 1e-12)
}

test "a rate keeps its sign where the usage falls, jumps, and passes its floor three times" {
  bonus = between("day", 0.0, 10.0).is_above(fixed(8.0), "late").choose(fixed(67.0), fixed(0.0))
  usage = between("base", 106.0, 32.0).plus(bonus)
  (excess, rate) = (usage.minus(fixed(100.0)), between("rate", 2.0, 3.0))
  is_over = usage.is_above(fixed(100.0), "over")
  report = each(
    excess.times(is_over.choose(rate, fixed(0.0))),
    is_over.choose(fixed(1.0), fixed(0.0)).times(excess.times(rate)),
    is_over.choose(excess.times(rate), fixed(0.0)),
  ).report()

  // The rate is taken to hold until the last crossing, and the excess to average 3 until then.
  expect report.before == 12.0 and report.after == 0.0
  expect report.contributions["rate"].is_near(3.0 * 73.0 / 74.0, 1e-13)
}

test "a bill that passes its floor three times keeps its cuts while they leave the sign right" {
  bonus = between("day", 0.0, 10.0).is_above(fixed(5.0), "late").choose(fixed(30.0), fixed(0.0))
  usage = between("base", 130.0, 50.0).plus(bonus)
  rate = usage.is_above(fixed(100.0), "over").choose(between("rate", 2.0, 3.0), fixed(0.0))

  // The excess falls from 30 to -10 in the first half, and from 20 to 0 in the next quarter.
  report = usage.minus(fixed(100.0)).times(rate).report()
  expect report.contributions["rate"].is_near(10.0 / 2.0 + 10.0 / 4.0, 1e-13)
}

test "a factor that a jump makes negative keeps its cut if the choice doesn't double back" {
  day = between("day", 0.0, 10.0)
  refund = day.is_above(fixed(1.0), "early").choose(fixed(-20.0), fixed(0.0))
  charge = day.is_above(fixed(4.0), "late").choose(fixed(11.0), fixed(1.0).plus(refund))
  rate = day.is_below(fixed(5.0), "open").choose(between("rate", 2.0, 3.0), fixed(0.0))
  expect charge.times(rate).report().contributions["rate"].is_near(0.1 - 5.7 + 1.1, 1e-13)
}
