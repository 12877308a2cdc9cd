// Tiered prices and taxes, which are what most choices are for.
import changing { Report, Switch, Value, between, fixed, input, sum }
import random
import ./helpers/checks { check_split }
import ./helpers/drawing { Usage, drawn, drawn_usage }
import ./helpers/tier_styles { Style, Tier, price, prices_by_tier, stacked }

fn bill(usage: Value, allowance: Value, rate: Value, fee: F64 = 0.0) -> Report {
  charged = usage.minus(allowance).times(rate).plus(fixed(fee))
  usage.is_above(allowance, "over").choose(charged, fixed(0.0)).report()
}

test "a rate is credited for the stretch on which it's charged" {
  report = bill(between("usage", 40.0, 130.0), fixed(100.0), between("rate", 2.0, 3.0))
  expect report.before == 0.0 and report.after == 90.0 and report.change == 90.0
  expect report.switches == [Switch { name: "over", before: false, after: true }]
  check_split(report, [("usage", 85.0), ("rate", 5.0)])
}

test "a bill that's run backwards has the opposite split" {
  report = bill(between("usage", 130.0, 40.0), fixed(100.0), between("rate", 3.0, 2.0))
  expect report.before == 90.0 and report.after == 0.0
  expect report.switches == [Switch { name: "over", before: true, after: false }]
  check_split(report, [("usage", -85.0), ("rate", -5.0)])
}

test "a rate that fell lowers the bill" {
  report = bill(between("usage", 40.0, 130.0), fixed(100.0), between("rate", 3.0, 2.0))
  expect report.before == 0.0 and report.after == 60.0 and report.switches.size == 1
  check_split(report, [("usage", 65.0), ("rate", -5.0)])
}

test "an allowance may move too" {
  allowance = between("allowance", 100.0, 90.0)
  report = bill(between("usage", 40.0, 130.0), allowance, between("rate", 2.0, 3.0))
  expect report.before == 0.0 and report.after == 120.0 and report.switches.size == 1
  check_split(report, [("usage", 100.8), ("allowance", 11.2), ("rate", 8.0)])
}

test "a fee that starts at the threshold goes to the usage" {
  report = bill(between("usage", 40.0, 130.0), fixed(100.0), between("rate", 2.0, 3.0), fee: 10.0)
  expect report.before == 0.0 and report.after == 100.0 and report.switches.size == 1
  check_split(report, [("usage", 95.0), ("rate", 5.0)])
}

test "a tiny step over the threshold keeps its digits" {
  report = bill(input("usage", 100.0, 1e-20), fixed(100.0), between("rate", 2.0, 3.0))
  expect report.change.is_near(3e-20, 1e-35) and report.switches.size == 1
  check_split(report, [("usage", 2.5e-20), ("rate", 5e-21)])
}

test "three tax bands are split alike, whichever way they're nested" {
  income = between("income", 40_000.0, 130_000.0)
  (basic, higher) = (between("basic", 0.2, 0.22), between("higher", 0.4, 0.42))
  (first, second) = (fixed(50_000.0), fixed(100_000.0))
  low = income.times(basic)
  middle = first.times(basic).plus(income.minus(first).times(higher))
  high = first.times(basic.plus(higher)).plus(income.minus(second).times(between("top", 0.45, 0.5)))
  (is_over_first, is_over_second) = (income.is_above(first, "1st"), income.is_above(second, "2nd"))
  report = each(
    is_over_first.choose(is_over_second.choose(high, middle), low),
    is_over_second.choose(high, is_over_first.choose(middle, low)),
  ).report()

  expect report.before == 8000.0 and report.after == 47_000.0 and report.switches.size == 2
  rates = [("basic", 8900.0 / 9.0), ("higher", 5500.0 / 9.0), ("top", 250.0)]
  check_split(report, rates[..] + [("income", 37_150.0)])
}

const usages: List<Usage> = [:product, :floored, :larger, :smaller, :single, :single]

// Every tier is at most 150 wide, and no surcharge is above 2.
fn drawn_tiers(edit rng: random.Rng, count: Size) -> List<Tier> {
  (do_floors_move, is_surcharged) = (rng.below(2) == 0, rng.below(3) == 0)
  List.filled_by(count, i => {
    floor = 100.0 * F64(i)
    moving = drawn(edit rng, "floor {i}", floor, floor + 50.0)
    surcharge = drawn(edit rng, "surcharge {i}", 1.0, 2.0)
    Tier {
      floor: if i > 0 and do_floors_move { moving } else { fixed(floor) },
      rate: drawn(edit rng, "rate {i}", 0.1, 5.0),
      surcharge: if is_surcharged { surcharge } else { none },
    }
  })
}

// A rate moves the total in its own direction, and by no more than it's worth on a full tier.
fn check_rates(report: Report, tiers: [Tier], style: Style, rounding: F64 = 0.0) {
  least = style.least_worth() - rounding

  width = if style.is_rough() { 100.0 * F64(tiers.size) } else { 150.0 }
  for i, tier in tiers {
    worth = report.contributions["rate {i}"] / tier.rate.report().change
    expect least <= worth <= width * 2.0
    if tier.surcharge is some(factor) {
      expect least <= report.contributions["surcharge {i}"] / factor.report().change <= width * 5.0
    }
  }
}

test "no rate in a tiered price is shown with the wrong sign" (style: Style, seed: u32) {
  var rng = random.new(seed)
  for count in 2..=7 {
    tiers = drawn_tiers(edit rng, count)
    usage = drawn_usage(edit rng, usages, 100.0 * F64(count))
    check_rates(price(edit rng, style, usage, tiers).report(), tiers, style)
  }
}

// Round numbers make rates tie and trade places, and causes cancel exactly.
test "no rate has the wrong sign where the numbers are round" (seed: u32) {
  var rng = random.new(seed)
  tiers = List.filled_by(4, i => {
    rate = input("rate {i}", F64(3 + rng.below(2)), [-2.0, -1.0, 1.0, 2.0][rng.below(4)])
    Tier { floor: fixed(100.0 * F64(i)), rate }
  })

  usage = between("usage", 25.0 * F64(rng.below(17)), 25.0 * F64(rng.below(17)))
  for style in Style.all {
    check_rates(price(edit rng, style, usage, tiers).report(), tiers, style)
  }
}

test "a bill that's floored at zero is split like one that's chosen" {
  charged = between("usage", 40.0, 130.0).minus(fixed(100.0)).times(between("rate", 2.0, 3.0))
  check_split(charged.max(fixed(0.0)).report(), [("usage", 85.0), ("rate", 5.0)])
}

test "usage may jump across the threshold" {
  is_open = between("day", 0.0, 3.0).is_above(fixed(2.0), "open")
  report = bill(is_open.choose(fixed(130.0), fixed(40.0)), fixed(100.0), between("rate", 2.0, 3.0))
  check_split(report, [("day", 80.0), ("rate", 10.0)])
}

test "a compared value may rest at its threshold for part of the way" {
  (usage, rate, sign) = each(
    (between("usage", 40.0, 130.0), between("rate", 2.0, 3.0), 1.0),
    (between("usage", 130.0, 40.0), between("rate", 3.0, 2.0), -1.0),
  )

  excess = usage.minus(fixed(100.0))
  is_over = excess.max(fixed(0.0)).is_above(fixed(0.0), "over")
  report = is_over.choose(excess.times(rate), fixed(0.0)).report()
  check_split(report, [("usage", sign * 85.0), ("rate", sign * 5.0)])
}

test "every rate keeps its sign when hundreds of tiers are nested one by one" {
  var rng = random.new(1)
  tiers = drawn_tiers(edit rng, 400)
  (before, after) = each((20.0, 39_990.0), (39_990.0, 20.0))
  usage = between("usage", before, after)
  prices = prices_by_tier(usage, tiers)
  var upward = prices[0], downward = prices[399]
  for i in 1..400 {
    upward = tiers[i].if_reached(usage, prices[i], upward)
    downward = tiers[400 - i].if_reached(usage, downward, prices[399 - i])
  }

  for total in [upward, downward, stacked(usage, tiers)] {
    check_rates(total.report(), tiers, :nested)
  }
}

test "no rate has the wrong sign where the usage starts or ends at a floor" {
  var rng = random.new(each(0..4))
  has_floor = each(false, true)
  tiers = List.filled_by(4, i => {
    size = [0.1, 1e-9, 1e-30][rng.below(3)]
    rate = input("rate {i}", 0.2 + rng.float(), size * (rng.float() - 0.5))
    Tier { floor: fixed(100.0 * F64(i)), rate, has_floor }
  })

  change = each(200.0, 100.0, 1e-13, 1e-20, 0.0) * each(1.0, -1.0)
  usage = input("usage", each(200.0, 200.00000000000003, 199.99999999999997), change)
  style = each(Style.all)
  check_rates(price(edit rng, style, usage.max(fixed(0.0)), tiers).report(), tiers, style)
}

test "thousands of bills that switch can be added up, and capped" {
  bills = List.filled_by(5000, i => {
    usage = between("usage {i}", 40.0, 130.0)
    charged = usage.minus(fixed(100.0)).times(between("rate {i}", 2.0, 3.0))
    usage.is_above(fixed(100.0), "over {i}").choose(charged, fixed(0.0))
  })

  whole = sum(bills).report()
  capped = sum(bills).min(fixed(200_000.0)).report()
  expect whole.switches.size == 5000 and capped.change == 200_000.0
  for i in 0..5000 {
    expect whole.contributions["rate {i}"].is_near(5.0, 1e-13)
    expect 0.0 < capped.contributions["rate {i}"] < 5.0
  }
}

test "a product with a choice that's never negative is shared over the whole way" {
  excess = between("usage", 40.0, 130.0).minus(fixed(100.0)).max(fixed(0.0))
  check_split(excess.times(between("rate", 2.0, 3.0)).report(), [("usage", 75.0), ("rate", 15.0)])
}

test "a bill whose rate is chosen is split like one that's chosen whole" {
  excess = between("usage", 40.0, 130.0).minus(fixed(100.0))
  rate = excess.is_above(fixed(0.0), "over").choose(between("rate", 2.0, 3.0), fixed(0.0))
  report = each(rate.times(excess), excess.times(rate)).report()
  expect report.change == 90.0 and report.switches.size == 1
  check_split(report, [("usage", 85.0), ("rate", 5.0)])
}

test "a divisor that's chosen is credited with the right sign" {
  excess = between("usage", 40.0, 130.0).minus(fixed(100.0))
  pack = excess.is_above(fixed(0.0), "over").choose(between("pack", 2.0, 3.0), fixed(1.0))
  expect excess.over(pack).report().contributions["pack"] < 0.0
}

test "a rate keeps its sign where each excess is charged the step in rate" {
  usage = between("usage", 0.0, 200.0)
  (first, second) = (between("first", 2.0, 3.0), between("second", 3.0, 2.0))
  report = sum([
    usage.times(first),
    usage.minus(fixed(100.0)).max(fixed(0.0)).times(second.minus(first)),
    usage.minus(fixed(120.0)).max(fixed(0.0)).times(fixed(5.0).minus(second)),
  ]).report()

  // Each rate is weighted by the mean of its band's old and new widths.
  check_split(report, [("usage", 700.0), ("first", 50.0), ("second", -10.0)])
}

test "a step in rate that's chosen may be zero just where it's chosen" {
  excess = between("usage", 0.0, 200.0).minus(fixed(100.0))
  step = between("second", 3.0, 2.0).minus(between("first", 2.0, 3.0))
  report = excess.is_above(fixed(0.0), "over").choose(step, fixed(0.0)).times(excess).report()
  check_split(report, [("usage", -50.0), ("second", -25.0), ("first", -25.0)])
}

test "a rate keeps its sign where one index moves the floors and the rates" {
  (usage, index) = (between("usage", 0.0, 200.0), between("index", 1.0, 1.1))
  rates = [between("rate 0", 2.0, 3.0), between("rate 1", 3.0, 2.0), between("rate 2", 5.0, 5.5)]
  tiers = List.filled_by(3, i => {
    Tier { floor: fixed([0.0, 100.0, 120.0][i]).times(index), rate: rates[i], surcharge: index }
  })

  var rng = random.new(1)
  report = price(edit rng, each(Style.all), usage, tiers).report()
  expect report.contributions["rate 0"] > 0.0 and report.contributions["rate 2"] > 0.0
  expect report.contributions["rate 1"] < 0.0
}

test "no rate has the wrong sign where one index moves the floors and the rates" (
  style: Style,
  seed: u32,
) {
  var rng = random.new(seed)
  for count in 2..=7 {
    index = drawn(edit rng, "index", 1.0, 1.2)
    tiers = List.filled_by(count, i => {
      rate = drawn(edit rng, "rate {i}", 0.1, 5.0)
      Tier { floor: fixed(100.0 * F64(i)).times(index), rate: rate.times(index) }
    })

    usage = drawn_usage(edit rng, usages, 100.0 * F64(count))
    report = price(edit rng, style, usage, tiers).report()
    for i, tier in tiers {
      alone = tier.rate.report().contributions["rate {i}"]
      expect report.contributions["rate {i}"] / alone >= style.least_worth()
    }
  }
}

test "a charge that's multiplied by a flag is split like one that's chosen" {
  (usage, sign) = each((between("usage", 40.0, 130.0), 1.0), (between("usage", 130.0, 40.0), -1.0))
  excess = usage.minus(fixed(100.0))
  flag = excess.is_above(fixed(0.0), "over").choose(fixed(1.0), fixed(0.0))

  // The second step changes its sign too, so its charge has the same sign at both ends.
  step = between("rate", 2.0 - 1.5 * sign, 2.0 + 1.5 * sign).minus(fixed(each(0.0, 1.0)))
  charge = excess.times(step)
  report = each(flag.times(charge), charge.times(flag)).report()
  check_split(report, [("usage", report.change - sign * 15.0), ("rate", sign * 15.0)])
}

// README.md gives the rough styles, and a usage that jumps past a floor and returns, as exceptions.
test "no rate has the wrong sign where the usage jumps" (seed: u32) {
  var rng = random.new(seed)
  for style in Style.all.filter(style => not style.is_rough()) {
    count = 2 + rng.below(6)
    drawn_rates = drawn_tiers(edit rng, count)
    tiers = List.filled_by(count, i => Tier { ..drawn_rates[i], floor: fixed(100.0 * F64(i)) })
    base = drawn(edit rng, "usage", 0.0, 50.0 * F64(count))
    (bonus, none_yet) = (fixed(50.0 * F64(count) * rng.float()), fixed(0.0))
    day = between("day", 0.0, 1.0)
    is_late = match rng.below(4) {
      0 => day.is_above(fixed(0.0), "at the very start")
      1 => day.is_at_least(fixed(1.0), "at the very end")
      else => day.is_above(fixed(rng.float()), "on the way")
    }

    extra = if base.report().change > 0.0 {
      is_late.choose(bonus, none_yet)
    } else {
      is_late.choose(none_yet, bonus)
    }

    check_rates(price(edit rng, style, base.plus(extra), tiers).report(), tiers, style)
  }
}

test "a floored bill whose usage jumps doesn't give the rate a part of the jump" {
  is_open = between("day", 0.0, 3.0).is_above(fixed(2.0), "open")
  excess = is_open.choose(fixed(130.0), fixed(40.0)).minus(fixed(100.0))
  report = excess.times(between("rate", 2.0, 3.0)).max(fixed(0.0)).report()
  check_split(report, [("day", 80.0), ("rate", 10.0)])
}

test "a floor only bends a value, even if a cause cancels in its comparison" {
  (shift, step) = (between("shift", 0.0, 8.0), between("step", 1.0, -1.0))
  usage = between("usage", 0.0, 200.0).plus(shift)
  billed = usage.max(fixed(120.0).plus(shift))

  // The product is shared over the whole way, on which the first factor goes from 120 to 208.
  report = billed.times(step.plus(between("usage", 0.0, 0.5))).report()
  expect report.contributions["step"] == -2.0 * 164.0
}

test "a usage may jump from or to exactly the floor" {
  (floor, is_rising) = (each(100.0, 140.0), each(true, false))
  (start, end) = if is_rising { (0.0, 4.0) } else { (4.0, 0.0) }

  // Halfway along, the usage is 100 without its bonus and 140 with it.
  day = between("day", start, end)
  bonus = day.is_at_least(fixed(2.0), "late").choose(fixed(40.0), fixed(0.0))
  usage = between("usage", 25.0 * start + 50.0, 25.0 * end + 50.0).plus(bonus)
  charged = usage.minus(fixed(floor)).times(between("rate", 2.0, 3.0))
  report = charged.max(fixed(0.0)).report()
  expect report.contributions["rate"].is_near(0.5 * (165.0 - floor), 1e-13)
}

test "a fee that starts with a bill is shared among the bill's causes" {
  usage = between("usage", each(40.0, 70.0), 130.0)
  charged = usage.minus(fixed(100.0)).times(between("rate", 2.0, 3.0))
  level = usage.is_above(fixed(100.0), "over").choose(charged, usage.minus(fixed(100.0)))
  report = level.is_above(fixed(0.0), "billed").choose(fixed(9.0), fixed(0.0)).report()
  share = level.report().contributions["rate"] / level.report().change
  expect report.contributions["rate"].is_near(9.0 * share, 1e-14)
}

test "a rate that's chosen from several is credited for its own stretch" {
  (usage, sign) = each((between("usage", 0.0, 200.0), 1.0), (between("usage", 200.0, 0.0), -1.0))
  (middle, top) = (between("middle", 2.0, 3.0), between("top", 4.0, 5.0))
  lower = usage.is_above(fixed(100.0), "1st").choose(middle, fixed(0.0))
  rate = usage.is_above(fixed(120.0), "2nd").choose(top, lower)
  report = rate.times(usage.minus(fixed(100.0))).report()

  // The middle rate holds for a tenth of the way, on which the mean width is 10.
  expect report.contributions["middle"].is_near(1.0, 1e-13) and report.change * sign > 0.0
}

test "a curved floor only bends a value, however its branches round" {
  index = between("index", 1.0, 1.1)
  usage = between("hours", 1.0, 11.0).times(between("staff", 3.0, 10.0 + F64(each(1..50)) / 70.0))
  excess = usage.minus(fixed(100.0).times(index)).max(fixed(0.0))
  report = excess.times(between("step", 1.0, -2.0).times(index)).report()

  // It's shared over the whole way, on which the excess has half of its last value as its mean.
  expect report.contributions["step"].is_near(-3.0 * 1.05 * excess.report().after / 2.0, 1e-12)
}

test "a tax table may charge one rate on everything, less a deduction" {
  income = between("income", 40.0, 130.0)
  (basic, higher) = (fixed(1.0), between("higher", 2.0, 3.0))
  is_high = income.is_above(fixed(100.0), "high")
  deduction = is_high.choose(fixed(100.0).times(higher.minus(basic)), fixed(0.0))
  report = income.times(is_high.choose(higher, basic)).minus(deduction).report()
  check_split(report, [("income", 145.0), ("higher", 5.0)])
}

test "a rate that's switched on and off again is credited for just its band" {
  usage = between("usage", 300.0, 0.0)
  lower = usage.is_above(fixed(100.0), "1st").choose(between("rate", 2.0, 3.0), fixed(0.0))
  rate = usage.is_above(fixed(130.0), "2nd").choose(fixed(0.0), lower)
  check_split(rate.times(usage.minus(fixed(100.0))).report(), [("usage", -1.5), ("rate", 1.5)])
}

test "a flagged step keeps its signs where two rates trade places" {
  excess = between("usage", 40.0, 130.0).minus(fixed(100.0))
  step = between("second", 3.0, 2.0).minus(between("first", 2.0, 3.0))
  flag = excess.is_above(fixed(0.0), "over").choose(fixed(1.0), fixed(0.0))
  report = flag.times(excess.times(step)).report()
  check_split(report, [("usage", -20.0), ("second", -5.0), ("first", -5.0)])
}

test "every rate that's charged is credited where a guarded usage has no value at an end" (
  seed: u32,
) {
  var rng = random.new(seed)
  tiers = drawn_tiers(edit rng, 4)
  heads = if rng.below(2) == 0 { between("heads", 0.0, 20.0) } else { between("heads", 20.0, 0.0) }

  // While it's followed, the usage passes through every tier.
  usage = drawn(edit rng, "total", 900.0, 1100.0).over(heads)
  for style in Style.all {
    total = price(edit rng, style, usage, tiers)
    report = heads.is_at_least(fixed(2.0), "open").choose(total, fixed(0.0)).report()
    for i, tier in tiers {
      expect report.contributions["rate {i}"] / tier.rate.report().change > 0.0
    }
  }
}

test "a rate keeps its sign where the usage falls, jumps, and passes its floor three times" {
  bonus = between("day", 0.0, 10.0).is_above(fixed(8.0), "late").choose(fixed(67.0), fixed(0.0))
  usage = between("base", 106.0, 32.0).plus(bonus)
  (excess, rate) = (usage.minus(fixed(100.0)), between("rate", 2.0, 3.0))
  is_over = usage.is_above(fixed(100.0), "over")
  report = each(
    excess.times(is_over.choose(rate, fixed(0.0))),
    is_over.choose(fixed(1.0), fixed(0.0)).times(excess.times(rate)),
    is_over.choose(excess.times(rate), fixed(0.0)),
  ).report()

  // The rate is taken to hold until the last crossing, and the excess to average 3 until then.
  expect report.before == 12.0 and report.after == 0.0
  expect report.contributions["rate"].is_near(3.0 * 73.0 / 74.0, 1e-13)
}

// Returns a usage that starts on one side of 150 and ends on the other, but jumps back across it on
// the way, up to three times.
fn doubling_back(edit rng: random.Rng) -> Value {
  (count, sign) = (1 + rng.below(3), [1.0, -1.0][rng.below(2)])
  (start, end) = (40.0 * rng.float().powi(3), 40.0 * rng.float().powi(3))
  size = start + end + 60.0 * rng.float()
  fall = start + end + F64(count) * size
  var usage = between("usage", 150.0 + sign * start, 150.0 + sign * (start - fall))
  for i in 0..count {
    at = (start + size * (F64(i) + rng.float())) / fall
    is_late = between("day {i}", 0.0, 1.0).is_above(fixed(at), "late")
    usage = usage.plus(is_late.choose(fixed(sign * size), fixed(0.0)))
  }

  usage
}

// README.md gives one rate less a deduction as an exception.
test "neither of two rates has the wrong sign where the usage jumps back past the floor" (
  seed: u32,
) {
  var rng = random.new(seed)
  usage = doubling_back(edit rng)
  tiers = List.filled_by(2, i => {
    Tier { floor: fixed(150.0 * F64(i)), rate: drawn(edit rng, "rate {i}", 0.1, 5.0) }
  })

  for style in Style.all.filter(style => style != :less_deduction) {
    // A rate that's compared shares the rounding at the floor, which shows if it's barely charged.
    rounding = if style == :floored_bands { 1e-12 } else { 0.0 }
    check_rates(price(edit rng, style, usage, tiers).report(), tiers, style, rounding)
  }
}

test "a bill that passes its floor three times keeps its cuts while they leave the sign right" {
  bonus = between("day", 0.0, 10.0).is_above(fixed(5.0), "late").choose(fixed(30.0), fixed(0.0))
  usage = between("base", 130.0, 50.0).plus(bonus)
  rate = usage.is_above(fixed(100.0), "over").choose(between("rate", 2.0, 3.0), fixed(0.0))

  // The excess falls from 30 to -10 in the first half, and from 20 to 0 in the next quarter.
  report = usage.minus(fixed(100.0)).times(rate).report()
  expect report.contributions["rate"].is_near(10.0 / 2.0 + 10.0 / 4.0, 1e-13)
}

test "a factor that a jump makes negative keeps its cut if the choice doesn't double back" {
  day = between("day", 0.0, 10.0)
  refund = day.is_above(fixed(1.0), "early").choose(fixed(-20.0), fixed(0.0))
  charge = day.is_above(fixed(4.0), "late").choose(fixed(11.0), fixed(1.0).plus(refund))
  rate = day.is_below(fixed(5.0), "open").choose(between("rate", 2.0, 3.0), fixed(0.0))
  expect charge.times(rate).report().contributions["rate"].is_near(0.1 - 5.7 + 1.1, 1e-13)
}

test "no rate has the wrong sign where a guarded usage has no value at the guard" (seed: u32) {
  var rng = random.new(seed)
  tiers = drawn_tiers(edit rng, 4)
  heads = if rng.below(2) == 0 { between("heads", 0.0, 20.0) } else { between("heads", 20.0, 0.0) }
  usage = drawn(edit rng, "total", 500.0, 3000.0).over(heads)
  for style in Style.all {
    total = price(edit rng, style, usage, tiers)
    report = heads.is_above(fixed(0.0), "open").choose(total, fixed(0.0)).report()
    for i, tier in tiers {
      expect report.contributions["rate {i}"] / tier.rate.report().change >= style.least_worth()
    }
  }
}

test "no rate has the wrong sign where a usage in cents lands on a floor that moves" (seed: u32) {
  var rng = random.new(seed)
  (rates, has_floor) = (drawn_tiers(edit rng, 3), rng.below(2) == 0)
  [usage, floor] = [("usage", 9000), ("floor", 4000)].map(((cause, most)) => {
    cents = rng.below(2 * most) - most
    input(cause, F64(10_000 - cents) / 100.0, F64(cents) / 100.0)
  }) else panic("there are two")

  floors = [fixed(0.0), if rng.below(2) == 0 { floor } else { fixed(100.0) }, fixed(200.0)]
  tiers = List.filled_by(3, i => Tier { ..rates[i], floor: floors[i], has_floor })
  for style in Style.all {
    check_rates(price(edit rng, style, usage, tiers).report(), tiers, style)
  }
}
