// Tiered prices get one steady split in all of their styles, with the right sign for every rate.
import changing { Value, fixed, traced_between, traced_input }
import random
import ../helpers/checks { largest, steady }
import ../helpers/drawing { drawn, drawn_usage }
import ../helpers/formulas { flag_above }
import ../helpers/tier_styles { Style, Tier, price }

// Any of these may pass a floor and come back.
fn jumping_usage(edit rng: random.Rng, most: F64) -> Value {
  var usage = drawn_usage(edit rng, [:product, :larger, :single], most, :traced)
  for i in 0..rng.below(4) {
    is_late = flag_above(drawn(edit rng, "date {i}", -1.0, 1.0, :traced))
    usage = usage.plus(is_late.times(fixed(most / 3.0 * rng.float())))
  }

  usage
}

fn check_styles(edit rng: random.Rng, usage: Value, tiers: [Tier], cap: Value) {
  expected = steady(price(edit rng, :nested, usage, tiers).min(cap)).contributions
  size = largest(expected.values())
  for style in Style.all {
    report = steady(price(edit rng, style, usage, tiers).min(cap))
    for cause, amount in expected {
      expect report.contributions[cause].is_near(amount, 1e-10 * size + 1e-11)
    }

    for i, tier in tiers {
      expect report.contributions["rate {i}"] / tier.rate.report().change >= 0.0
    }
  }
}

test "every style of a tiered price has the same steady split, and every rate keeps its sign" (
  seed: u32,
) {
  set_time_limit(120s)
  var rng = random.new(seed)
  tiers = List.filled_by(2 + rng.below(3), i => {
    floor = 100.0 * F64(i)
    moving = drawn(edit rng, "floor {i}", floor, floor + 50.0, :traced)
    Tier {
      floor: if i > 0 and rng.below(2) == 0 { moving } else { fixed(floor) },
      rate: drawn(edit rng, "rate {i}", 0.1, 5.0, :traced),
      surcharge: if rng.below(4) == 0 {
        drawn(edit rng, "surcharge {i}", 1.0, 2.0, :traced)
      } else {
        none
      },
      has_floor: rng.below(2) == 0,
    }
  })

  usage = jumping_usage(edit rng, 100.0 * F64(tiers.size))
  cap = if rng.below(3) == 0 { drawn(edit rng, "cap", 100.0, 800.0, :traced) } else { fixed(1e9) }
  check_styles(edit rng, usage, tiers, cap)
}

// Round numbers put switches at the ends of the way, and make a usage jump to exactly a floor.
test "every style has the same steady split where the numbers are round" (seed: u32) {
  set_time_limit(120s)
  var rng = random.new(seed)
  tiers = List.filled_by(3, i => {
    rate = traced_input("rate {i}", F64(3 + rng.below(2)), [-2.0, -1.0, 1.0, 2.0][rng.below(4)])
    Tier { floor: fixed(100.0 * F64(i)), rate, has_floor: rng.below(2) == 0 }
  })

  base = traced_between("usage", 50.0 * F64(rng.below(6)), 50.0 * F64(rng.below(6)))
  is_late = flag_above(traced_between("day", 0.0, 4.0), F64(rng.below(4)))
  check_styles(
    edit rng,
    base.plus(is_late.times(fixed(50.0 * F64(rng.below(4))))),
    tiers,
    fixed(1e9),
  )
}

test "every rate keeps its sign where the usage passes 80 tiers" {
  set_time_limit(120s)
  var rng = random.new(1)
  tiers = List.filled_by(80, i => {
    Tier { floor: fixed(100.0 * F64(i)), rate: drawn(edit rng, "rate {i}", 0.1, 5.0, :traced) }
  })

  usage = traced_between("usage", 0.0, 8000.0)
  report = steady(price(edit rng, each(Style.nested, :less_deduction), usage, tiers))
  for i, tier in tiers {
    // The tier is half full while the usage is in it, and full from then on.
    width = 100.0 * (79.5 - F64(i)) / 80.0
    expect report.contributions["rate {i}"].is_near(width * tier.rate.report().change, 1e-9)
  }
}
