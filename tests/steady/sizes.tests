// The steady split of long formulas.
import changing { fixed, sum, traced_between }
import ../helpers/checks { check_steady, steady }

test "a balance that's compounded for 30 years is split like its closed form" {
  (rate, deposit) = (traced_between("rate", 0.003, 0.005), traced_between("deposit", 100.0, 150.0))
  var balance = fixed(0.0)
  for _ in 0..360 { balance = balance.plus(balance.times(rate)).plus(deposit) }

  report = steady(balance)
  expect report.before.is_near(64_664.0845, 1e-4) and report.after.is_near(150_677.2564, 1e-4)
  check_steady(balance, [("rate", 45_516.379), ("deposit", 40_496.793)], 1e-3)

  closed = deposit.times(fixed(1.0).plus(rate).pow(360.0).minus(fixed(1.0))).over(rate)
  check_steady(closed, report.contributions.map((cause, amount) => (cause[..], amount)))
}

test "a loan may be paid off in a different month" {
  set_time_limit(120s)
  (rate, payment) = (traced_between("rate", 0.003, 0.004), traced_between("payment", 600.0, 700.0))
  var owed = fixed(100_000.0), paid = fixed(0.0), interest = fixed(0.0)
  for _ in 0..360 {
    charge = owed.times(rate)
    due = payment.min(owed.plus(charge))
    (owed, paid, interest) = (owed.plus(charge).minus(due), paid.plus(due), interest.plus(charge))
  }

  check_steady(paid, steady(interest).contributions.map((cause, amount) => (cause[..], amount)))
}

test "a recurrence that cancels in every round keeps its accuracy" {
  (x, y) = (traced_between("x", 40.0, 130.0), traced_between("y", 2.0, 3.0))
  var level = x
  weight = each(0.2, 1.0)
  for _ in 0..360 {
    level = level.times(fixed(1.0 + weight)).minus(level.times(fixed(weight)))
  }

  check_steady(level.minus(fixed(100.0)).max(fixed(0.0)).times(y), [("x", 85.0), ("y", 5.0)])
}

test "a sum of 10,000 lines of three factors is split line by line" {
  set_time_limit(120s)
  exchange = traced_between("exchange", 1.0, 1.4)
  report = steady(sum(List.filled_by(10_000, i => {
    price = traced_between("price {i}", 10.0, 15.0)
    price.times(traced_between("units {i}", 100.0, 50.0)).times(exchange)
  })))

  expect report.contributions["exchange"].is_near(10_000.0 * 1100.0 / 3.0, 1e-6)
  for i in 0..10_000 {
    expect report.contributions["price {i}"].is_near(1325.0 / 3.0, 1e-9)
    expect report.contributions["units {i}"].is_near(-2275.0 / 3.0, 1e-6)
  }
}

test "a sum of 100 two-tier bills that switch at different instants is split bill by bill" {
  set_time_limit(120s)
  low = traced_between("low", 1.0, 1.5)
  report = steady(sum(List.filled_by(100, i => {
    usage = traced_between("usage {i}", 0.0, 101.0 + 3.0 * F64(i))
    excess = usage.minus(fixed(100.0)).max(fixed(0.0))
    usage.min(fixed(100.0)).times(low).plus(excess.times(traced_between("high {i}", 2.0, 3.0)))
  })))

  for i in 0..100 {
    excess = 1.0 + 3.0 * F64(i)
    expected = excess * excess / (100.0 + excess) / 2.0
    expect report.contributions["high {i}"].is_near(expected, 1e-10)
  }
}
