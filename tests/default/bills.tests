// A charge on the usage above a threshold, which is what most choices are for.
import changing { Report, Switch, Value, between, fixed, input, sum }
import ../helpers/checks { check_split }

fn bill(usage: Value, allowance: Value, rate: Value, fee: F64 = 0.0) -> Report {
  charged = usage.minus(allowance).times(rate).plus(fixed(fee))
  usage.is_above(allowance, "over").choose(charged, fixed(0.0)).report()
}

test "a rate is credited for the stretch on which it's charged" {
  report = bill(between("usage", 40.0, 130.0), fixed(100.0), between("rate", 2.0, 3.0))
  expect report.before == 0.0 and report.after == 90.0 and report.change == 90.0
  expect report.switches == [Switch { name: "over", before: false, after: true }]
  check_split(report, [("usage", 85.0), ("rate", 5.0)])
}

test "a bill that's run backwards has the opposite split" {
  report = bill(between("usage", 130.0, 40.0), fixed(100.0), between("rate", 3.0, 2.0))
  expect report.before == 90.0 and report.after == 0.0
  expect report.switches == [Switch { name: "over", before: true, after: false }]
  check_split(report, [("usage", -85.0), ("rate", -5.0)])
}

test "a rate that fell lowers the bill" {
  report = bill(between("usage", 40.0, 130.0), fixed(100.0), between("rate", 3.0, 2.0))
  expect report.before == 0.0 and report.after == 60.0 and report.switches.size == 1
  check_split(report, [("usage", 65.0), ("rate", -5.0)])
}

test "an allowance may move too" {
  allowance = between("allowance", 100.0, 90.0)
  report = bill(between("usage", 40.0, 130.0), allowance, between("rate", 2.0, 3.0))
  expect report.before == 0.0 and report.after == 120.0 and report.switches.size == 1
  check_split(report, [("usage", 100.8), ("allowance", 11.2), ("rate", 8.0)])
}

test "a fee that starts at the threshold goes to the usage" {
  report = bill(between("usage", 40.0, 130.0), fixed(100.0), between("rate", 2.0, 3.0), fee: 10.0)
  expect report.before == 0.0 and report.after == 100.0 and report.switches.size == 1
  check_split(report, [("usage", 95.0), ("rate", 5.0)])
}

test "a tiny step over the threshold keeps its digits" {
  report = bill(input("usage", 100.0, 1e-20), fixed(100.0), between("rate", 2.0, 3.0))
  expect report.change.is_near(3e-20, 1e-35) and report.switches.size == 1
  check_split(report, [("usage", 2.5e-20), ("rate", 5e-21)])
}

test "three tax bands are split alike, whichever way they're nested" {
  income = between("income", 40_000.0, 130_000.0)
  (basic, higher) = (between("basic", 0.2, 0.22), between("higher", 0.4, 0.42))
  (first, second) = (fixed(50_000.0), fixed(100_000.0))
  low = income.times(basic)
  middle = first.times(basic).plus(income.minus(first).times(higher))
  high = first.times(basic.plus(higher)).plus(income.minus(second).times(between("top", 0.45, 0.5)))
  (is_over_first, is_over_second) = (income.is_above(first, "1st"), income.is_above(second, "2nd"))
  report = each(
    is_over_first.choose(is_over_second.choose(high, middle), low),
    is_over_second.choose(high, is_over_first.choose(middle, low)),
  ).report()

  expect report.before == 8000.0 and report.after == 47_000.0 and report.switches.size == 2
  rates = [("basic", 8900.0 / 9.0), ("higher", 5500.0 / 9.0), ("top", 250.0)]
  check_split(report, rates[..] + [("income", 37_150.0)])
}

test "a tax table may charge one rate on everything, less a deduction" {
  income = between("income", 40.0, 130.0)
  (basic, higher) = (fixed(1.0), between("higher", 2.0, 3.0))
  is_high = income.is_above(fixed(100.0), "high")
  deduction = is_high.choose(fixed(100.0).times(higher.minus(basic)), fixed(0.0))
  report = income.times(is_high.choose(higher, basic)).minus(deduction).report()
  check_split(report, [("income", 145.0), ("higher", 5.0)])
}

test "a bill that's floored at zero is split like one that's chosen" {
  charged = between("usage", 40.0, 130.0).minus(fixed(100.0)).times(between("rate", 2.0, 3.0))
  check_split(charged.max(fixed(0.0)).report(), [("usage", 85.0), ("rate", 5.0)])
}

test "usage may jump across the threshold" {
  is_open = between("day", 0.0, 3.0).is_above(fixed(2.0), "open")
  report = bill(is_open.choose(fixed(130.0), fixed(40.0)), fixed(100.0), between("rate", 2.0, 3.0))
  check_split(report, [("day", 80.0), ("rate", 10.0)])
}

test "a compared value may rest at its threshold for part of the way" {
  (usage, rate, sign) = each(
    (between("usage", 40.0, 130.0), between("rate", 2.0, 3.0), 1.0),
    (between("usage", 130.0, 40.0), between("rate", 3.0, 2.0), -1.0),
  )

  excess = usage.minus(fixed(100.0))
  is_over = excess.max(fixed(0.0)).is_above(fixed(0.0), "over")
  report = is_over.choose(excess.times(rate), fixed(0.0)).report()
  check_split(report, [("usage", sign * 85.0), ("rate", sign * 5.0)])
}

test "thousands of bills that switch can be added up, and capped" {
  bills = List.filled_by(5000, i => {
    usage = between("usage {i}", 40.0, 130.0)
    charged = usage.minus(fixed(100.0)).times(between("rate {i}", 2.0, 3.0))
    usage.is_above(fixed(100.0), "over {i}").choose(charged, fixed(0.0))
  })

  whole = sum(bills).report()
  capped = sum(bills).min(fixed(200_000.0)).report()
  expect whole.switches.size == 5000 and capped.change == 200_000.0
  for i in 0..5000 {
    expect whole.contributions["rate {i}"].is_near(5.0, 1e-13)
    expect 0.0 < capped.contributions["rate {i}"] < 5.0
  }
}
