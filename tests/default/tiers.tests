// Every rate in a tiered price keeps its sign, in whichever style the price is written.
import changing { Report, Value, between, fixed, input, sum }
import random
import ../helpers/checks { check_split }
import ../helpers/drawing { Usage, drawn, drawn_usage }
import ../helpers/tier_styles { Style, Tier, price, prices_by_tier, stacked }

const usages: List<Usage> = [:product, :floored, :larger, :smaller, :single, :single]

// Every tier is at most 150 wide, and no surcharge is above 2.
fn drawn_tiers(edit rng: random.Rng, count: Size) -> List<Tier> {
  (do_floors_move, is_surcharged) = (rng.below(2) == 0, rng.below(3) == 0)
  List.filled_by(count, i => {
    floor = 100.0 * F64(i)
    moving = drawn(edit rng, "floor {i}", floor, floor + 50.0)
    surcharge = drawn(edit rng, "surcharge {i}", 1.0, 2.0)
    Tier {
      floor: if i > 0 and do_floors_move { moving } else { fixed(floor) },
      rate: drawn(edit rng, "rate {i}", 0.1, 5.0),
      surcharge: if is_surcharged { surcharge } else { none },
    }
  })
}

// A rate moves the total in its own direction, and by no more than it's worth on a full tier.
fn check_rates(report: Report, tiers: [Tier], style: Style, rounding: F64 = 0.0) {
  least = style.least_worth() - rounding

  width = if style.is_rough() { 100.0 * F64(tiers.size) } else { 150.0 }
  for i, tier in tiers {
    worth = report.contributions["rate {i}"] / tier.rate.report().change
    expect least <= worth <= width * 2.0
    if tier.surcharge is some(factor) {
      expect least <= report.contributions["surcharge {i}"] / factor.report().change <= width * 5.0
    }
  }
}

test "no rate in a tiered price is shown with the wrong sign" (style: Style, seed: u32) {
  var rng = random.new(seed)
  for count in 2..=7 {
    tiers = drawn_tiers(edit rng, count)
    usage = drawn_usage(edit rng, usages, 100.0 * F64(count))
    check_rates(price(edit rng, style, usage, tiers).report(), tiers, style)
  }
}

// Round numbers make rates tie and trade places, and causes cancel exactly.
test "no rate has the wrong sign where the numbers are round" (seed: u32) {
  var rng = random.new(seed)
  tiers = List.filled_by(4, i => {
    rate = input("rate {i}", F64(3 + rng.below(2)), [-2.0, -1.0, 1.0, 2.0][rng.below(4)])
    Tier { floor: fixed(100.0 * F64(i)), rate }
  })

  usage = between("usage", 25.0 * F64(rng.below(17)), 25.0 * F64(rng.below(17)))
  for style in Style.all {
    check_rates(price(edit rng, style, usage, tiers).report(), tiers, style)
  }
}

test "every rate keeps its sign when hundreds of tiers are nested one by one" {
  var rng = random.new(1)
  tiers = drawn_tiers(edit rng, 400)
  (before, after) = each((20.0, 39_990.0), (39_990.0, 20.0))
  usage = between("usage", before, after)
  prices = prices_by_tier(usage, tiers)
  var upward = prices[0], downward = prices[399]
  for i in 1..400 {
    upward = tiers[i].if_reached(usage, prices[i], upward)
    downward = tiers[400 - i].if_reached(usage, downward, prices[399 - i])
  }

  for total in [upward, downward, stacked(usage, tiers)] {
    check_rates(total.report(), tiers, :nested)
  }
}

test "no rate has the wrong sign where the usage starts or ends at a floor" {
  var rng = random.new(each(0..4))
  has_floor = each(false, true)
  tiers = List.filled_by(4, i => {
    size = [0.1, 1e-9, 1e-30][rng.below(3)]
    rate = input("rate {i}", 0.2 + rng.float(), size * (rng.float() - 0.5))
    Tier { floor: fixed(100.0 * F64(i)), rate, has_floor }
  })

  change = each(200.0, 100.0, 1e-13, 1e-20, 0.0) * each(1.0, -1.0)
  usage = input("usage", each(200.0, 200.00000000000003, 199.99999999999997), change)
  style = each(Style.all)
  check_rates(price(edit rng, style, usage.max(fixed(0.0)), tiers).report(), tiers, style)
}

test "a rate keeps its sign where each excess is charged the step in rate" {
  usage = between("usage", 0.0, 200.0)
  (first, second) = (between("first", 2.0, 3.0), between("second", 3.0, 2.0))
  report = sum([
    usage.times(first),
    usage.minus(fixed(100.0)).max(fixed(0.0)).times(second.minus(first)),
    usage.minus(fixed(120.0)).max(fixed(0.0)).times(fixed(5.0).minus(second)),
  ]).report()

  // Each rate is weighted by the mean of its band's old and new widths.
  check_split(report, [("usage", 700.0), ("first", 50.0), ("second", -10.0)])
}

test "a rate keeps its sign where one index moves the floors and the rates" {
  (usage, index) = (between("usage", 0.0, 200.0), between("index", 1.0, 1.1))
  rates = [between("rate 0", 2.0, 3.0), between("rate 1", 3.0, 2.0), between("rate 2", 5.0, 5.5)]
  tiers = List.filled_by(3, i => {
    Tier { floor: fixed([0.0, 100.0, 120.0][i]).times(index), rate: rates[i], surcharge: index }
  })

  var rng = random.new(1)
  report = price(edit rng, each(Style.all), usage, tiers).report()
  expect report.contributions["rate 0"] > 0.0 and report.contributions["rate 2"] > 0.0
  expect report.contributions["rate 1"] < 0.0
}

test "no rate has the wrong sign where one index moves the floors and the rates" (
  style: Style,
  seed: u32,
) {
  var rng = random.new(seed)
  for count in 2..=7 {
    index = drawn(edit rng, "index", 1.0, 1.2)
    tiers = List.filled_by(count, i => {
      rate = drawn(edit rng, "rate {i}", 0.1, 5.0)
      Tier { floor: fixed(100.0 * F64(i)).times(index), rate: rate.times(index) }
    })

    usage = drawn_usage(edit rng, usages, 100.0 * F64(count))
    report = price(edit rng, style, usage, tiers).report()
    for i, tier in tiers {
      alone = tier.rate.report().contributions["rate {i}"]
      expect report.contributions["rate {i}"] / alone >= style.least_worth()
    }
  }
}

// DETAILS.md gives the rough styles, and a usage that jumps past a floor and returns, as
// exceptions.
test "no rate has the wrong sign where the usage jumps" (seed: u32) {
  var rng = random.new(seed)
  for style in Style.all.filter(style => not style.is_rough()) {
    count = 2 + rng.below(6)
    drawn_rates = drawn_tiers(edit rng, count)
    tiers = List.filled_by(count, i => Tier { ..drawn_rates[i], floor: fixed(100.0 * F64(i)) })
    base = drawn(edit rng, "usage", 0.0, 50.0 * F64(count))
    (bonus, none_yet) = (fixed(50.0 * F64(count) * rng.float()), fixed(0.0))
    day = between("day", 0.0, 1.0)
    is_late = match rng.below(4) {
      0 => day.is_above(fixed(0.0), "at the very start")
      1 => day.is_at_least(fixed(1.0), "at the very end")
      else => day.is_above(fixed(rng.float()), "on the way")
    }

    extra = if base.report().change > 0.0 {
      is_late.choose(bonus, none_yet)
    } else {
      is_late.choose(none_yet, bonus)
    }

    check_rates(price(edit rng, style, base.plus(extra), tiers).report(), tiers, style)
  }
}

test "every rate that's charged is credited where a guarded usage has no value at an end" (
  seed: u32,
) {
  var rng = random.new(seed)
  tiers = drawn_tiers(edit rng, 4)
  heads = if rng.below(2) == 0 { between("heads", 0.0, 20.0) } else { between("heads", 20.0, 0.0) }

  // While it's followed, the usage passes through every tier.
  usage = drawn(edit rng, "total", 900.0, 1100.0).over(heads)
  for style in Style.all {
    total = price(edit rng, style, usage, tiers)
    report = heads.is_at_least(fixed(2.0), "open").choose(total, fixed(0.0)).report()
    for i, tier in tiers {
      expect report.contributions["rate {i}"] / tier.rate.report().change > 0.0
    }
  }
}

// Returns a usage that starts on one side of 150 and ends on the other, but jumps back across it on
// the way, up to three times.
fn doubling_back(edit rng: random.Rng) -> Value {
  (count, sign) = (1 + rng.below(3), [1.0, -1.0][rng.below(2)])
  (start, end) = (40.0 * rng.float().powi(3), 40.0 * rng.float().powi(3))
  size = start + end + 60.0 * rng.float()
  fall = start + end + F64(count) * size
  var usage = between("usage", 150.0 + sign * start, 150.0 + sign * (start - fall))
  for i in 0..count {
    at = (start + size * (F64(i) + rng.float())) / fall
    is_late = between("day {i}", 0.0, 1.0).is_above(fixed(at), "late")
    usage = usage.plus(is_late.choose(fixed(sign * size), fixed(0.0)))
  }

  usage
}

// DETAILS.md gives one rate less a deduction as an exception.
test "neither of two rates has the wrong sign where the usage jumps back past the floor" (
  seed: u32,
) {
  var rng = random.new(seed)
  usage = doubling_back(edit rng)
  tiers = List.filled_by(2, i => {
    Tier { floor: fixed(150.0 * F64(i)), rate: drawn(edit rng, "rate {i}", 0.1, 5.0) }
  })

  for style in Style.all.filter(style => style != :less_deduction) {
    // A rate that's compared shares the rounding at the floor, which shows if it's barely charged.
    rounding = if style == :floored_bands { 1e-12 } else { 0.0 }
    check_rates(price(edit rng, style, usage, tiers).report(), tiers, style, rounding)
  }
}

test "no rate has the wrong sign where a guarded usage has no value at the guard" (seed: u32) {
  var rng = random.new(seed)
  tiers = drawn_tiers(edit rng, 4)
  heads = if rng.below(2) == 0 { between("heads", 0.0, 20.0) } else { between("heads", 20.0, 0.0) }
  usage = drawn(edit rng, "total", 500.0, 3000.0).over(heads)
  for style in Style.all {
    total = price(edit rng, style, usage, tiers)
    report = heads.is_above(fixed(0.0), "open").choose(total, fixed(0.0)).report()
    for i, tier in tiers {
      expect report.contributions["rate {i}"] / tier.rate.report().change >= style.least_worth()
    }
  }
}

test "no rate has the wrong sign where a usage in cents lands on a floor that moves" (seed: u32) {
  var rng = random.new(seed)
  (rates, has_floor) = (drawn_tiers(edit rng, 3), rng.below(2) == 0)
  [usage, floor] = [("usage", 9000), ("floor", 4000)].map(((cause, most)) => {
    cents = rng.below(2 * most) - most
    input(cause, F64(10_000 - cents) / 100.0, F64(cents) / 100.0)
  }) else panic("there are two")

  floors = [fixed(0.0), if rng.below(2) == 0 { floor } else { fixed(100.0) }, fixed(200.0)]
  tiers = List.filled_by(3, i => Tier { ..rates[i], floor: floors[i], has_floor })
  for style in Style.all {
    check_rates(price(edit rng, style, usage, tiers).report(), tiers, style)
  }
}
