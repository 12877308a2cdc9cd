// Who gets a jump, as where causes move a comparison in opposite directions, or a usage jumps.
import changing { Report, Value, between, fixed, input, sum }
import random
import ../helpers/checks { check_split }
import ../helpers/drawing { drawn }

fn bonus(profit: Value) -> Report {
  profit.is_at_least(fixed(1000.0), "bonus").choose(fixed(500.0), fixed(0.0)).report()
}

test "a bonus goes to the revenue that earned it, and not against the cost that grew too" {
  report = bonus(between("revenue", 10_000.0, 11_000.0).minus(between("cost", 9005.0, 9995.0)))
  expect report.before == 0.0 and report.after == 500.0
  expect report.contributions.values() == [500.0, 0.0]
}

test "a bonus that's lost goes to the revenue that fell" {
  report = bonus(between("revenue", 11_000.0, 10_000.0).minus(between("cost", 9995.0, 9005.0)))
  expect report.before == 500.0 and report.after == 0.0
  expect report.contributions.values() == [-500.0, 0.0]
}

test "causes share a jump by how far each pushed" {
  income = between("revenue", 10_000.0, 11_000.0).plus(between("grants", 0.0, 250.0))
  report = bonus(income.minus(between("cost", 9005.0, 10_245.0)))
  expect report.contributions.values() == [400.0, 100.0, 0.0]
}

test "a tax keeps its split where its threshold falls past an income that falls too" {
  (income, threshold) = (between("income", 130.0, 120.0), between("threshold", 150.0, 100.0))
  (low, high) = (fixed(0.2), between("high", 0.4, 0.5))
  is_high = income.is_above(threshold, "high")
  deduction = is_high.choose(threshold.times(high.minus(low)), fixed(0.0))
  report = income.times(is_high.choose(high, low)).minus(deduction).report()
  expect report.before.is_near(26.0, 1e-13) and report.after.is_near(30.0, 1e-13)
  for (cause, amount) in [("income", -3.375), ("threshold", 6.875), ("high", 0.5)] {
    expect report.contributions[cause].is_near(amount, 1e-13)
  }
}

// Returns a value that several causes move in both directions, steadily or not.
fn drawn_gap(edit rng: random.Rng) -> Value {
  [a, b, c, d] = ["a", "b", "c", "d"].map(cause => drawn(edit rng, cause, 1.0, 10.0))
    else panic("there are four")

  step = c.minus(d).is_above(fixed(0.0), "step").choose(fixed(20.0 * rng.float()), fixed(0.0))
  match rng.below(6) {
    0 => sum([a, b.negated(), c, d.negated()])
    1 => a.times(b).minus(c.times(d))
    2 => a.over(b).ln().plus(c.max(d))
    3 => a.minus(b).plus(step)
    4 => a.times(step).minus(b)
    else => a.times(fixed(1e6)).minus(between("b", 0.0, 1e6 * a.report().change)).plus(c)
  }
}

test "no cause's share of a jump is larger than the jump, or has the opposite sign" (seed: u32) {
  var rng = random.new(seed)
  gap = drawn_gap(edit rng)
  ends = gap.report()
  (jump, zero) = (20.0 * rng.float() - 10.0, fixed(0.0))
  is_always = between("day", 0.0, 1.0).is_above(zero, "at once")
  for limit in [ends.before, ends.before + rng.float() * ends.change, ends.after].map(fixed) {
    for condition in [
      gap.is_below(limit, "it"),
      gap.is_at_most(limit, "it"),
      gap.is_equal_to(limit, "it"),
      limit.is_at_least(gap, "it"),
      limit.is_above(gap, "it"),
    ] {
      alone = condition.choose(fixed(jump), zero)
      for value in [alone, is_always.choose(alone, fixed(alone.report().before))] {
        report = value.report()
        for _, share in report.contributions {
          expect min(report.change, 0.0) <= share <= max(report.change, 0.0)
        }
      }
    }
  }
}

test "a cause that pulled the other way keeps just what it earns in the branches" (seed: u32) {
  var rng = random.new(seed)
  pushes = List.filled_by(5, _ => 20.0 * rng.float() - 10.0)
  inputs = List.filled_by(5, i => input("cause {i}", 0.0, pushes[i]))
  (net, at) = (pushes.sum(), 0.1 + 0.8 * rng.float())
  is_past = sum(inputs).over(fixed(net)).is_above(fixed(at), "past")
  report = is_past.choose(inputs[0].plus(fixed(50.0)), fixed(0.0)).report()
  toward = pushes.map(push => max(push / net, 0.0))
  for i in 0..5 {
    earned = if i == 0 { (1.0 - at) * pushes[0] } else { 0.0 }
    share = (50.0 + at * pushes[0]) * toward[i] / toward.sum()
    expect report.contributions["cause {i}"].is_near(earned + share, 1e-12 * toward.sum())
    if i > 0 and toward[i] == 0.0 { expect report.contributions["cause {i}"] == 0.0 }
  }
}

test "a floored bill whose usage jumps doesn't give the rate a part of the jump" {
  is_open = between("day", 0.0, 3.0).is_above(fixed(2.0), "open")
  excess = is_open.choose(fixed(130.0), fixed(40.0)).minus(fixed(100.0))
  report = excess.times(between("rate", 2.0, 3.0)).max(fixed(0.0)).report()
  check_split(report, [("day", 80.0), ("rate", 10.0)])
}

test "a usage may jump from or to exactly the floor" {
  (floor, is_rising) = (each(100.0, 140.0), each(true, false))
  (start, end) = if is_rising { (0.0, 4.0) } else { (4.0, 0.0) }

  // Halfway along, the usage is 100 without its bonus and 140 with it.
  day = between("day", start, end)
  bonus = day.is_at_least(fixed(2.0), "late").choose(fixed(40.0), fixed(0.0))
  usage = between("usage", 25.0 * start + 50.0, 25.0 * end + 50.0).plus(bonus)
  charged = usage.minus(fixed(floor)).times(between("rate", 2.0, 3.0))
  report = charged.max(fixed(0.0)).report()
  expect report.contributions["rate"].is_near(0.5 * (165.0 - floor), 1e-13)
}

test "a fee that starts with a bill is shared among the bill's causes" {
  usage = between("usage", each(40.0, 70.0), 130.0)
  charged = usage.minus(fixed(100.0)).times(between("rate", 2.0, 3.0))
  level = usage.is_above(fixed(100.0), "over").choose(charged, usage.minus(fixed(100.0)))
  report = level.is_above(fixed(0.0), "billed").choose(fixed(9.0), fixed(0.0)).report()
  share = level.report().contributions["rate"] / level.report().change
  expect report.contributions["rate"].is_near(9.0 * share, 1e-14)
}
