// One tiered price, written in 17 styles.
import changing { Condition, Value, fixed, sum }
import random
import ./formulas { flag }

// A tier charges its rate, and any surcharge on that, for the usage from its floor to the next one.
// A usage that's just at the floor is in the tier if `has_floor`.
pub data Tier { floor: Value, rate: Value, surcharge: Value? = none, has_floor: Bool = false }

fn Tier.charge(self, top: Value) -> Value {
  plain = top.minus(@floor).times(@rate)
  if @surcharge is some(factor) { plain.times(factor) } else { plain }
}

fn Tier.full_rate(self) -> Value {
  if @surcharge is some(factor) { @rate.times(factor) } else { @rate }
}

fn Tier.is_reached(self, usage: Value) -> Condition {
  if @has_floor { usage.is_at_least(@floor, "reached") } else { usage.is_above(@floor, "reached") }
}

pub fn Tier.if_reached(self, usage: Value, if_true: Value, if_false: Value) -> Value {
  @is_reached(usage).choose(if_true, if_false)
}

// Picks among whole prices, by choices that are nested in any order.
fn picked(edit rng: random.Rng, usage: Value, tiers: [Tier], prices: [Value]) -> Value {
  if tiers.size == 1 { return prices[0] }
  cut = 1 + rng.below(tiers.size - 1)
  upper = picked(edit rng, usage, tiers[cut..], prices[cut..])
  tiers[cut].if_reached(usage, upper, picked(edit rng, usage, tiers[..cut], prices[..cut]))
}

// Returns the whole price for a usage that ends in each tier.
pub fn prices_by_tier(usage: Value, tiers: [Tier]) -> List<Value> {
  var prices = List<Value>(), full = fixed(0.0)
  for i, tier in tiers {
    prices.push(full.plus(tier.charge(usage)))
    if tiers.get(i + 1) is some(next) { full = full.plus(tier.charge(next.floor)) }
  }

  prices
}

// Adds each full tier to a choice about the ones above it.
pub fn stacked(usage: Value, tiers: [Tier]) -> Value {
  var price = tiers[tiers.size - 1].charge(usage)
  for i in reverse 1..tiers.size {
    (lower, upper) = (tiers[i - 1], tiers[i])
    price = upper.if_reached(usage, lower.charge(upper.floor).plus(price), lower.charge(usage))
  }

  price
}

// Returns each tier's charge, which is negative if the usage doesn't reach it.
fn bands(usage: Value, tiers: [Tier]) -> List<Value> {
  List.filled_by(tiers.size, i => {
    tiers[i].charge(if tiers.get(i + 1) is some(next) { usage.min(next.floor) } else { usage })
  })
}

// Charges the first rate on all of the usage, and each later tier's step in rate on its excess.
fn stepped(usage: Value, tiers: [Tier], term: fn(Tier, Value, Value) -> Value) -> Value {
  var total = usage.times(tiers[0].full_rate())
  for i in 1..tiers.size {
    step = tiers[i].full_rate().minus(tiers[i - 1].full_rate())
    total = total.plus(term(tiers[i], usage.minus(tiers[i].floor), step))
  }

  total
}

// Charges the last rate on all of the usage, and takes each step off the usage below its floor.
fn capped_steps(usage: Value, tiers: [Tier]) -> Value {
  var total = usage.times(tiers[tiers.size - 1].full_rate())
  for i in 1..tiers.size {
    step = tiers[i].full_rate().minus(tiers[i - 1].full_rate())
    total = total.minus(usage.min(tiers[i].floor).times(step))
  }

  total
}

// Multiplies each band's floored and capped width by its rate.
fn clamped_widths(usage: Value, tiers: [Tier]) -> Value {
  sum(List.filled_by(tiers.size, i => {
    excess = usage.minus(tiers[i].floor).max(fixed(0.0))
    next = tiers.get(i + 1) else return excess.times(tiers[i].full_rate())
    excess.min(next.floor.minus(tiers[i].floor)).times(tiers[i].full_rate())
  }))
}

// Looks up the tier's floor, its rate and the price at its floor, as a printed tax table has them.
fn looked_up(edit rng: random.Rng, usage: Value, tiers: [Tier]) -> Value {
  var bases: List<Value> = [fixed(0.0)]
  for i in 1..tiers.size {
    bases.push(bases[i - 1].plus(tiers[i - 1].charge(tiers[i].floor)))
  }

  floor = picked(edit rng, usage, tiers, tiers.map(tier => tier.floor))
  rate = picked(edit rng, usage, tiers, tiers.map(tier => tier.full_rate()))
  picked(edit rng, usage, tiers, bases).plus(usage.minus(floor).times(rate))
}

// Looks up a rate for all of the usage, and a deduction that makes up for the lower tiers.
fn less_deduction(edit rng: random.Rng, usage: Value, tiers: [Tier]) -> Value {
  // Both terms have to bracket a surcharge alike, as DETAILS.md says.
  full = tiers.map(tier => Tier { floor: tier.floor, rate: tier.full_rate() })
  rate = picked(edit rng, usage, tiers, full.map(tier => tier.rate))
  usage.times(rate).plus(picked(edit rng, usage, tiers, prices_by_tier(fixed(0.0), full)))
}

// Returns `value` where the usage ends in the first of these tiers, and otherwise zero.
fn if_inside(usage: Value, tiers: [Tier], value: Value) -> Value {
  reached = tiers[0].if_reached(usage, value, fixed(0.0))
  if tiers.get(1) is some(next) { next.if_reached(usage, fixed(0.0), reached) } else { reached }
}

// Multiplies each tier's whole price by a flag that's only on inside that tier.
fn flagged_prices(usage: Value, tiers: [Tier]) -> Value {
  prices = prices_by_tier(usage, tiers)
  sum(List.filled_by(tiers.size, i => if_inside(usage, tiers[i..], fixed(1.0)).times(prices[i])))
}

// Switches each rate on for just its own tier, and charges that tier in full once it's passed.
fn inside_rates(usage: Value, tiers: [Tier]) -> Value {
  sum(List.filled_by(tiers.size, i => {
    inside = if_inside(usage, tiers[i..], tiers[i].full_rate()).times(usage.minus(tiers[i].floor))
    next = tiers.get(i + 1) else return inside
    inside.plus(next.if_reached(usage, tiers[i].charge(next.floor), fixed(0.0)))
  }))
}

// The ways in which people write the same tiered price.
pub type Style =
  | nested
  | stacked
  | guarded_bands
  | floored_bands
  | chosen_rates
  | clamped_widths
  | looked_up
  | floored_excesses
  | chosen_excesses
  | guarded_steps
  | chosen_steps
  | capped_steps
  | flagged_bands
  | flagged_steps
  | less_deduction
  | flagged_prices
  | inside_rates

pub fn price(edit rng: random.Rng, style: Style, usage: Value, tiers: [Tier]) -> Value {
  zero = fixed(0.0)
  match style {
    :nested => picked(edit rng, usage, tiers, prices_by_tier(usage, tiers))
    :stacked => stacked(usage, tiers)
    :guarded_bands => {
      charges = bands(usage, tiers)
      sum(List.filled_by(tiers.size, i => tiers[i].if_reached(usage, charges[i], zero)))
    }
    :floored_bands => sum(bands(usage, tiers).map(charge => charge.max(zero)))
    :chosen_rates => sum(bands(usage, tiers.map(tier => {
      Tier { ..tier, rate: tier.if_reached(usage, tier.rate, zero) }
    })))
    :clamped_widths => clamped_widths(usage, tiers)
    :looked_up => looked_up(edit rng, usage, tiers)
    :floored_excesses => stepped(usage, tiers, (_, excess, step) => excess.max(zero).times(step))
    :chosen_excesses => stepped(usage, tiers, (tier, excess, step) => {
      tier.if_reached(usage, excess, zero).times(step)
    })
    :guarded_steps => stepped(usage, tiers, (tier, excess, step) => {
      tier.if_reached(usage, excess.times(step), zero)
    })
    :chosen_steps => stepped(usage, tiers, (tier, excess, step) => {
      tier.if_reached(usage, step, zero).times(excess)
    })
    :capped_steps => capped_steps(usage, tiers)
    :flagged_bands => {
      charges = bands(usage, tiers)
      sum(List.filled_by(tiers.size, i => flag(tiers[i].is_reached(usage)).times(charges[i])))
    }
    :flagged_steps => {
      outer = rng.below(3)
      stepped(usage, tiers, (tier, excess, step) => {
        factors = [flag(tier.is_reached(usage)), excess, step]
        factors[outer].times(factors[(outer + 1) % 3].times(factors[(outer + 2) % 3]))
      })
    }
    :less_deduction => less_deduction(edit rng, usage, tiers)
    :flagged_prices => flagged_prices(usage, tiers)
    :inside_rates => inside_rates(usage, tiers)
  }
}

// A rate that's charged and all taken off again is left with the rounding of those two terms.
pub fn Style.least_worth(self) -> F64 {
  if self is :capped_steps | :less_deduction { -1e-11 } else { 0.0 }
}

// Whether a rate is charged on one stretch and taken off on another. Unless the usage moves
// steadily, those are two estimates.
pub fn Style.is_rough(self) -> Bool { self is :guarded_steps | :chosen_steps | :flagged_steps }
