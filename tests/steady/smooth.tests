// The steady split of smooth formulas.
import changing { between, fixed, traced_between, traced_input }
import ../helpers/checks { check_steady, steady }
import ../helpers/formulas { payments }

test "a loan's payment is split alike however it's written" {
  loan = traced_between("loan", 12_000.0, 24_000.0)
  forms = payments(loan, traced_between("rate", 0.001, 0.005))
  for payment in forms {
    report = steady(payment)
    expect report.before.is_near(1006.511911, 1e-6) and report.after.is_near(2065.594313, 1e-6)
    check_steady(payment, [("loan", 1019.622903), ("rate", 39.4595)], 1e-6)
  }

  expect forms[0].report().contributions["rate"].is_near(-760.52, 0.005)
}

test "three factors share their joint effect in thirds, whatever the brackets" {
  (price, units) = (traced_between("price", 10.0, 15.0), traced_between("units", 100.0, 50.0))
  exchange = traced_between("exchange", 1.0, 1.4)
  product = each(
    price.times(units).times(exchange),
    price.times(units.times(exchange)),
    price.ln().plus(units.ln()).plus(exchange.ln()).exp(),
  )

  expected = [("price", 1325.0 / 3.0), ("units", -2275.0 / 3.0), ("exchange", 1100.0 / 3.0)]
  check_steady(product, expected)
  check_steady(product.times(traced_input("still", 1.0, 0.0)), expected[..] + [("still", 0.0)])
}

test "two factors share their joint effect in halves" {
  product = traced_between("price", 10.0, 12.0).times(traced_input("units", 100.0, 50.0))
  check_steady(product, [("price", 250.0), ("units", 550.0)])
}

test "tiny changes keep their digits in the steady split" {
  value = traced_input("x", 4.0, 1e-30).sqrt().times(traced_input("y", 9.0, 2e-30))
  check_steady(value, [("x", 2.25e-30), ("y", 4e-30)])
}

test "a tiny change keeps its digits where the old value cancels" {
  (x, y) = (traced_input("x", 2.0, each(1e-30, 1e-15, 1e-12)), traced_between("y", 1.0, 2.0))
  rise = x.sqrt().minus(fixed(2.0.sqrt()))
  change = rise.report().change
  check_steady(rise.times(y), [("x", 1.5 * change), ("y", 0.5 * change)])
}

test "a huge change doesn't spoil a small result" {
  (x, y) = (traced_between("x", 1e20, 1.0), traced_between("y", 1.0, 2.0))
  check_steady(x.ln().times(y), [("x", 1.0 - 2.0 * 1e20.ln()), ("y", 1e20.ln() - 1.0)])
}

test "a cause that goes out and comes back leaves a tiny one its digits" {
  x = traced_between("x", 0.0, 1.0)
  hill = x.times(fixed(1.0).minus(x)).times(traced_input("y", 1.0, 6e-30))
  check_steady(hill, [("x", -1e-30), ("y", 1e-30)])
}

test "a formula in which everything cancels credits nobody" {
  (x, y) = (traced_between("x", 1.0, 3.0), traced_between("y", 5.0, 2.0))
  angle = x.times(y)
  one = each(x.times(y).over(y.times(x)), angle.sin().pow(2.0).plus(angle.cos().pow(2.0)))
  check_steady(one, [("x", 0.0), ("y", 0.0)], 1e-14)
}

test "a formula with nothing that moves has a steady report" {
  check_steady(fixed(2.0).sqrt(), [])
  check_steady(traced_input("still", 0.0, 0.0).sqrt(), [("still", 0.0)])
}

test "what has no report has the same problem in the steady split" {
  x = traced_between("x", 0.0, -1.0)
  expect fixed(1.0).over(x).steady_report() fails :before(:division_by_zero)
  expect x.sqrt().steady_report() fails :after(:root_of_negative)
  expect traced_between("x", -1e308, 1e308).steady_report() fails :change_too_large
  expect between("x", F64.nan(), 1.0).steady_report() fails :before(:input_not_finite("x"))
}

test "the steady split is refused if an input isn't traced" {
  value = traced_between("x", 1.0, 2.0).times(between("y", 1.0, 2.0))
  expect value.steady_report() fails :not_traced("y")
}

test "a formula that swings too often is refused, and not estimated" {
  y = traced_between("y", 1.0, 2.0)
  check_steady(traced_between("x", 0.0, 1000.0).sin().times(y), [
    ("x", 2.0 * 1000.0.sin() - (1.0 - 1000.0.cos()) / 1000.0),
    ("y", (1.0 - 1000.0.cos()) / 1000.0),
  ])

  expect traced_between("x", 0.0, 1e12).sin().times(y).steady_report() fails :inaccurate
}
