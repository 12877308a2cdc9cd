// Rounded contributions add up to the rounded change, and no cause is wronged to get there.
import changing { Report, between, fixed, sum }
import random
import ../helpers/drawing { drawn_or_still }
import ../helpers/rounding { added, allowed, by_hand, checked, shares }
import ../helpers/tier_styles { Style, Tier, price }

test "the cause that's closest to the next cent gets the missing one" {
  expect shares(added(0.0, [1.003, 2.004, 3.002]), 2) == [1.0, 2.01, 3.0]
  expect shares(added(0.0, [-1.003, -2.004, -3.002]), 2) == [-1.0, -2.01, -3.0]
  expect shares(added(0.0, [1.007, 2.006, 3.008]), 2) == [1.01, 2.0, 3.01]
  expect shares(added(0.0, [0.4, -0.7, 0.2, 0.45, 0.35]), 0) == [1.0, -1.0, 0.0, 1.0, 0.0]
}

test "a cause that didn't change never gets a cent" {
  expect shares(added(0.004, [0.0, 0.002, 0.0]), 2) == [0.0, 0.01, 0.0]
  expect shares(added(-0.5, [0.0, 1.0, 0.0]), 0) == [0.0, 2.0, 0.0]
}

test "a cause never changes its sign to make up a cent" {
  expect shares(added(-0.5, [-1e-30, 1.0]), 0) == [0.0, 2.0]
  expect shares(added(0.5, [1e-30, -1.0]), 0) == [0.0, -2.0]
}

test "a cause isn't moved to a figure of 16 digits" {
  most = 999_999_999_999_999.0
  expect shares(added(0.0, [most + 0.375, -1.75]), 0) == [most, -1.0]
}

test "a report whose values have lost their decimals is refused" {
  // Plain floats put the old value at 0.125, so the values are 0.075 apart while y adds 0.1.
  x = between("x", 1e15, 0.0)
  value = x.plus(between("y", 0.1, 0.2)).minus(x)
  expect value.report().rounded(2) fails :does_not_add_up
  expect shares(value, 1) == [0.0, 0.1]
}

test "a change that no cause can be given is refused" {
  report = Report { ..added(0.0, each(List<F64>(), [0.0], [-0.001])).report(), after: 0.01 }
  expect report.rounded(2) fails :does_not_add_up
}

type Quarters = Int where -12 <= it <= 12

// Quarters make many halves, ties and whole amounts. The values needn't match the change.
test "a report is refused just where no figures meet the rules" (
  before: Quarters,
  error: Quarters,
  quarters: [Quarters],
) {
  decimals = each(0, 2, 6)
  var contributions = Map<Text, F64>()
  for i, amount in quarters { contributions["{i}"] = in_quarters(amount, decimals) }

  report = Report {
    before: in_quarters(before, decimals),
    after: in_quarters(before + quarters.sum() + error, decimals),
    change: in_quarters(quarters.sum(), decimals),
    contributions,
    switches: [],
  }

  ranges = contributions.values().map(amount => allowed(amount, decimals))
  change = by_hand(report.after, decimals) - by_hand(report.before, decimals)
  if ranges.sum(range => range.0) <= change <= ranges.sum(range => range.1) {
    _ = checked(report, decimals)
  } else {
    expect report.rounded(decimals) fails :does_not_add_up
  }
}

fn in_quarters(count: Int, decimals: Int) -> F64 { F64.from_decimal(25 * count, -decimals - 2) }

test "both splits of drawn products are rounded by the rules, at every size" (seed: u32) {
  var rng = random.new(seed)
  size = 10.0.powi(rng.below(14) - 7)
  exchange = drawn_or_still(edit rng, "exchange", 0.5, 2.0)
  lines = List.filled_by(1 + rng.below(8), i => {
    drawn_or_still(edit rng, "price {i}", -size, size)
      .times(drawn_or_still(edit rng, "units {i}", 0.0, 3.0))
  })

  total = sum(lines).over(exchange)
  for report in [total.report(), total.steady_report()] {
    for decimals in 0..=6 { _ = checked(report, decimals) }
  }
}

test "both splits of drawn tiered prices are rounded by the rules" (style: Style, seed: u32) {
  var rng = random.new(seed)
  tiers = List.filled_by(3, i => {
    Tier { floor: fixed(100.0 * F64(i)), rate: drawn_or_still(edit rng, "rate {i}", 0.01, 0.5) }
  })

  bill = price(edit rng, style, drawn_or_still(edit rng, "usage", 0.0, 300.0), tiers)
  for report in [bill.report(), bill.steady_report()] {
    for decimals in 0..=6 { _ = checked(report, decimals) }
  }
}

// Their nearest figures are hundreds short.
test "thousands of small causes add up" {
  parts = List.filled_by(5000, i => between("line {i}", 0.0, 0.001 + 0.003 * F64(i) / 5000.0))
  expect checked(sum(parts).report(), 2).change == 12.5
}

test "causes may offset each other by more than an Int holds" {
  var amounts = Map<Text, F64>()
  for i in 0..20_000 {
    amounts["{i}"] = if i < 10_000 { 999e12 } else { -999e12 }
  }

  report = Report { before: 0.0, after: 0.0, change: 0.0, contributions: amounts, switches: [] }
  expect report.rounded(0).contributions == amounts
}
