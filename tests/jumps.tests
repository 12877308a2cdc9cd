// Who gets a jump, when causes move a comparison in opposite directions.
import changing { Report, Value, between, fixed }

fn bonus(profit: Value) -> Report {
  profit.is_at_least(fixed(1000.0), "bonus").choose(fixed(500.0), fixed(0.0)).report()
}

test "a bonus goes to the revenue that earned it, and not against the cost that grew too" {
  report = bonus(between("revenue", 10_000.0, 11_000.0).minus(between("cost", 9005.0, 9995.0)))
  expect report.before == 0.0 and report.after == 500.0
  expect report.contributions.values() == [500.0, 0.0]
}

test "a bonus that's lost goes to the revenue that fell" {
  report = bonus(between("revenue", 11_000.0, 10_000.0).minus(between("cost", 9995.0, 9005.0)))
  expect report.before == 500.0 and report.after == 0.0
  expect report.contributions.values() == [-500.0, 0.0]
}

test "causes share a jump by how far each pushed" {
  income = between("revenue", 10_000.0, 11_000.0).plus(between("grants", 0.0, 250.0))
  report = bonus(income.minus(between("cost", 9005.0, 10_245.0)))
  expect report.contributions.values() == [400.0, 100.0, 0.0]
}

test "a tax keeps its split where its threshold falls past an income that falls too" {
  (income, threshold) = (between("income", 130.0, 120.0), between("threshold", 150.0, 100.0))
  (low, high) = (fixed(0.2), between("high", 0.4, 0.5))
  is_high = income.is_above(threshold, "high")
  deduction = is_high.choose(threshold.times(high.minus(low)), fixed(0.0))
  report = income.times(is_high.choose(high, low)).minus(deduction).report()
  expect report.before.is_near(26.0, 1e-13) and report.after.is_near(30.0, 1e-13)
  for (cause, amount) in [("income", -3.375), ("threshold", 6.875), ("high", 0.5)] {
    expect report.contributions[cause].is_near(amount, 1e-13)
  }
}
