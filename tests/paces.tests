// Terms that have no value just at the switch.
import changing { Value, between, fixed }

test "a loan that doubles is credited, as its rate leaves or reaches a guarded zero" {
  (from, to, before, after, from_rate) =
    each((0.0, 0.005, 1000.0, 2065.59, 49.27), (0.005, 0.0, 1032.80, 2000.0, -49.12))

  (loan, rate) = (between("loan", 12_000.0, 24_000.0), between("rate", from, to))
  divisor = fixed(1.0).minus(fixed(1.0).plus(rate).pow(-12.0))
  payment = each(loan.times(rate).over(divisor), loan.times(rate.over(divisor)))
  report = rate.is_equal_to(fixed(0.0), "free").choose(loan.over(fixed(12.0)), payment).report()
  expect report.before.is_near(before, 0.005) and report.after.is_near(after, 0.005)
  expect report.contributions["loan"].is_near(1016.32, 0.005)
  expect report.contributions["rate"].is_near(from_rate, 0.005)
}

test "an average price is credited to the price, though it starts with no units" {
  (units, price) = (between("units", 0.0, 100.0), between("price", 10.0, 12.0))
  average = price.times(units).over(units)
  report = units.is_above(fixed(0.0), "sold").choose(average, fixed(0.0)).report()
  expect report.before == 0.0 and report.after == 12.0
  expect report.contributions["price"].is_near(2.0, 1e-14)
  expect report.contributions["units"].is_near(10.0, 1e-14)
}
