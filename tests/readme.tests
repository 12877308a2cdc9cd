// The answers that README.md shows a user, or warns them about.
import changing { Value, between, fixed, input, traced_between, traced_input }

fn check_cents(value: Value, default: Str, steady: Str) {
  expect "{value.report().rounded(2)}" == default
  expect "{value.steady_report().rounded(2)}" == steady
}

fn steady_text(value: Value) -> Text {
  "{value.steady_report()}" catch refusal { "{refusal}" }
}

test "the first example explains a shop's takings in cents" {
  (price, units) = (between("price", 9.99, 12.49), between("units", 100.0, 155.0))
  bonus = units.is_above(fixed(125.0), "target met").choose(fixed(40.0), fixed(0.0))
  report = price.times(units).times(fixed(1.075)).plus(bonus).report()
  expect report.contributions["price"] == 342.65625
  expect "{report.rounded(2)}" == """
    1073.93 -> 2121.15 (+1047.22)
      price: +342.66
      units: +704.56
      switched "target met": false -> true
    """
  expect input("x", 4.0, 1e-30).sqrt().report().change == 2.5e-31
}

test "a divisor that changes its sign can reverse a cause, but only in the default split" {
  (rate, one) = (traced_between("rate", -0.002, 0.005), fixed(1.0))
  growth = one.plus(rate).pow(360.0).minus(one)
  saved = traced_between("deposit", 1000.0, 2000.0).times(growth).over(rate)
  totals = "256799.27 -> 2009030.08 (+1752230.81)"
  check_cents(
    saved,
    default: "{totals}\n  deposit: -338173.25\n  rate: +2090404.06",
    steady: "{totals}\n  deposit: +526520.23\n  rate: +1225710.58",
  )
}

test "a guarded average that starts from no units may have no steady split" {
  (a, c) = (traced_between("a", 0.0, 100.0), traced_between("c", 0.0, 50.0))
  cost = a.times(traced_between("p", 10.0, 12.0)).plus(c.times(fixed(20.0)))
  average = a.plus(c).is_above(fixed(0.0), "sold").choose(cost.over(a.plus(c)), fixed(0.0))
  report = average.report()
  expect report.before == 0.0 and report.after.is_near(44.0 / 3.0, 1e-14)
  expect report.switches.size == 1
  for (cause, amount) in [("a", 44.0 / 9.0), ("c", 76.0 / 9.0), ("p", 4.0 / 3.0)] {
    expect report.contributions[cause].is_near(amount, 1e-14)
  }

  expect average.steady_report() fails :unbounded
  expect steady_text(average)
    == "between the old and the new values, the result or a part of it has no bound"
}

test "the default split ignores a cap that applies only on the way" {
  is_waived = traced_between("units", 100.0, 1100.0).is_at_least(fixed(1000.0), "waived")
  due = is_waived.choose(fixed(0.0), traced_between("fee", 20.0, 120.0)).min(fixed(30.0))
  (totals, switch) = ("20.00 -> 0.00 (-20.00)", `switched "waived": false -> true`)
  check_cents(
    due,
    default: "{totals}\n  units: -110.00\n  fee: +90.00\n  {switch}",
    steady: "{totals}\n  units: -30.00\n  fee: +10.00\n  {switch}",
  )
}

test "a computed half cent can round down" {
  price = traced_between("price", 30.0, 33.78)
  bill = price.times(fixed(25.0)).times(fixed(1.17)).plus(fixed(18.06))
  expect "{bill.report().after}" == "1006.1249999999999"

  cents = "895.56 -> 1006.12 (+110.56)\n  price: +110.56"
  check_cents(bill, default: cents, steady: cents)
}

test "a loan that stays at just 80% of a house's value keeps its low rate" {
  loan = traced_between("loan", 80_000.0, 120_000.0)
  is_low = loan.over(traced_between("value", 100_000.0, 150_000.0)).is_at_most(fixed(0.8), "low")
  rate = is_low.choose(traced_between("low", 0.04, 0.045), traced_between("high", 0.055, 0.06))
  cents = """
    3200.00 -> 5400.00 (+2200.00)
      loan: +1700.00
      value: 0.00
      low: +500.00
      high: 0.00
    """

  check_cents(loan.times(rate), default: cents, steady: cents)
}

fn root_beyond_a_half(x: Value) -> Value { x.times(x).minus(fixed(0.25)).sqrt() }

test "a formula that has no value on the way has only a default split" {
  root = root_beyond_a_half(traced_between("x", -1.0, 1.0))
  expect root.report().change == 0.0 and root.report().contributions["x"] == 0.0
  expect steady_text(root)
    == "between the old and the new values, a square root or a fractional power is taken of a "
      + "negative number"
  expect steady_text(root_beyond_a_half(between("x", -1.0, 1.0)))
    == `a steady split needs every input traced, and one for "x" isn't`
}

test "a change that's as small as the rounding of offsetting causes can take the wrong sign" {
  total = traced_between("up", 9164.87, 13_098.4)
    .plus(traced_input("tiny", 0.0, 1.5e-12))
    .plus(traced_between("down", 4577.06, 643.53))
  expect total.report().change.is_near(-3e-13, 5e-14)
}
