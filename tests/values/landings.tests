// Inputs whose start and change come to a threshold.
import changing { Switch, Value, between, fixed, input }
import random
import ../helpers/checks { problem_with }

test "a balance that reaches the threshold has its fee waived" {
  (balance, threshold) = (input("balance", 999.9, 0.1), fixed(1000.0))
  is_waived = each(
    balance.is_at_least(threshold, "waived"),
    threshold.minus(balance).is_at_most(fixed(0.0), "waived"),
  )

  report = is_waived.choose(fixed(0.0), fixed(15.0)).report()
  expect report.before == 15.0 and report.after == 0.0 and report.contributions["balance"] == -15.0
  expect report.switches == [Switch { name: "waived", before: false, after: true }]
}

test "a root has an answer where its operand lands on zero" {
  report = fixed(1.0).minus(input("x", 0.9, 0.1)).sqrt().report()
  expect report.before.is_near(0.316228, 1e-6) and report.after == 0.0
  expect report.change.is_near(-report.before, 1e-15)
}

test "a tiny step off a threshold still switches, and keeps its digits" {
  is_above = input("x", 100.0, 1e-20).is_above(fixed(100.0), "above")
  expect is_above.choose(fixed(1.0), fixed(0.0)).report().switches
    == [Switch { name: "above", before: false, after: true }]
  excess = input("x", 100.0, 1e-6).minus(fixed(100.0)).max(fixed(0.0))
  expect excess.report().change.is_near(1e-6, 1e-21)
}

// Ways to measure a balance, some of which involve another amount.
fn measures(x: Value, y: Value) -> List<Value> {
  (base, tax) = (fixed(990.0), fixed(1.2))
  [
    x,
    x.minus(base),
    base.minus(x),
    x.times(tax),
    x.minus(base).times(tax),
    x.times(tax).minus(base.times(tax)),
    x.over(base).minus(fixed(1.0)),
    x.over(base).ln(),
    x.sqrt(),
    x.plus(y),
    x.minus(y),
    x.times(y),
    x.over(y),
    x.min(y),
    x.plus(fixed(24.1)).plus(y).minus(fixed(2014.1)),
    x.over(fixed(10.0)).minus(fixed(99.0)),
    x.max(fixed(1000.0)).minus(fixed(1000.0)).times(y).plus(tax),
  ]
}

// Says how each comparison with the limit comes out, and which functions of the gap have an answer.
fn outcomes(value: Value, limit: Value) -> List<Text> {
  conditions = [
    value.is_below(limit, "it"),
    value.is_at_most(limit, "it"),
    value.is_equal_to(limit, "it"),
    value.is_at_least(limit, "it"),
    value.is_above(limit, "it"),
  ]

  gap = value.minus(limit)
  functions = [gap, gap.negated()].flat_map(it => [it.sqrt(), it.ln(), fixed(1.0).over(it)])
  flags = conditions.map(it => it.choose(fixed(1.0), fixed(0.0)).report())
  flags.map(flag => "{flag.after} {flag.switches}") + functions.map(problem_with)
}

// Returns a start and a change in cents, which add up to `total` on paper.
fn drawn_cents(edit rng: random.Rng, total: Int) -> (F64, F64) {
  change = (1 + rng.below([10, 1000, 90_000][rng.below(3)])) * [1, -1][rng.below(2)]
  (F64(100 * total - change) / 100.0, F64(change) / 100.0)
}

test "an input meets a threshold, and has an answer there, as one given both values does" (
  seed: u32,
) {
  var rng = random.new(seed)
  (x, dx) = drawn_cents(edit rng, 1000)
  (y, dy) = drawn_cents(edit rng, [1000, 1001, 2500][rng.below(3)])
  given = measures(input("x", x, dx), input("y", y, dy))
  for i, known in measures(between("x", x, x + dx), between("y", y, y + dy)) {
    end = known.report().after
    for limit in [fixed((100.0 * end).round() / 100.0), fixed(end.round())] {
      expect outcomes(given[i], limit) == outcomes(known, limit)
    }
  }
}

test "an input lands from a billionth of its start up, and a smaller change is added exactly" {
  (start, sign) = (each(100.0, -3.0, 7e20), each(1.0, -1.0))
  (change, does_land) = each((start / 1e9, true), (0.999999 * start / 1e9, false))
  x = input("x", start, sign * change)
  is_there = x.is_equal_to(fixed(start + sign * change), "there")
  expect (is_there.choose(fixed(1.0), fixed(0.0)).report().after == 1.0) == does_land
  expect x.report().change == sign * change
}

test "a change keeps its digits beyond a threshold, wherever its input lands" (seed: u32) {
  var rng = random.new(seed)
  (start, change) = (1.0 + 999.0 * rng.float(), 10.0.pow(-12.0 * rng.float()))
  (x, zero) = (input("x", start, change), fixed(0.0))
  excess = x.minus(fixed(start))
  rate = between("rate", 2.0, 3.0)
  bill = x.is_above(fixed(start), "over").choose(excess.times(rate), zero)
  for (value, expected) in [
    (excess, change),
    (excess.max(zero), change),
    (zero.max(excess), change),
    (fixed(start).max(x), change),
    (zero.min(excess.negated()).abs(), change),
    (zero.max(excess).sqrt(), change.sqrt()),
    (excess.pow(3.0), change.powi(3)),
    (zero.max(excess.times(excess).over(fixed(3.0))), change * change / 3.0),
    (bill, 3.0 * change),
    (x.is_above(fixed(start), "over").choose(rate.over(excess), zero), 3.0 / change),
    (x.is_above(fixed(start), "over").choose(rate.over(excess).max(rate), zero), 3.0 / change),
  ] {
    expect value.report().change.is_near(expected, 1e-15 * expected)
  }

  // The quotient's rounding stays in a new value until it costs that 16 roundings of its own.
  growth = (change / start).log1p()
  expect zero.max(x.over(fixed(start)).ln()).report().change.is_near(growth, 4e-15 * growth)

  for charge in [bill, excess.times(rate)] {
    expect charge.report().contributions["rate"].is_near(change / 2.0, 1e-15 * change)
  }
}

test "a value that lands on zero has the change that takes it there" {
  left = fixed(100_000.0).minus(input("x", 99_999.99, 0.01))
  expect left.report().change == -0.01 and left.times(fixed(2.0)).report().change == -0.02
  root = left.sqrt().report()
  expect root.change == -root.before
  reached = left.is_at_most(fixed(0.0), "reached").choose(left, fixed(0.0)).plus(fixed(1.0))
  expect reached.report().change == 0.0 and reached.report().after == 1.0
}

test "a quotient isn't spoiled by a dividend that's all rounding" {
  x = input("x", 1e-20, -1.0)
  report = x.minus(input("x", 1e-23, -1.0)).over(x).report()
  expect report.after == 0.0 and report.change.is_near(-0.999, 1e-15)
}

test "a divisor that lands just off zero gives the change between its two values" {
  divisor = input("x", 0.7, 0.3).minus(fixed(1.0 - F64.epsilon()))
  report = fixed(1.0).over(divisor).report()
  expect report.after == 1.0 / F64.epsilon() and report.change == report.after - report.before
}

test "a total reaches its threshold though the sum of its given changes is rounded" {
  (x, y) = each(
    (input("x", 999.97, 0.03), input("y", 1000.28, -0.28)),
    (input("x", 354.7, 645.3), input("y", 1629.8, -629.8)),
  )

  total = x.plus(fixed(24.1)).plus(y)
  is_there = total.minus(fixed(2014.1)).is_at_most(fixed(10.0), "there")
  expect is_there.choose(fixed(1.0), fixed(0.0)).report().after == 1.0
}
