// Branches that have no value on the side where a guard keeps them from being followed.
import changing { Value, between, fixed, input }
import random

test "a cap that's never reached doesn't hide a guarded quotient's causes" {
  visits = between("visits", 0.0, 100.0)
  capped = between("cost", 200.0, 400.0).over(visits).min(fixed(1000.0))
  report = visits.is_at_least(fixed(10.0), "busy").choose(capped, fixed(0.0)).report()
  expect report.contributions["cost"].is_near(9.9, 1e-13) and report.switches.size == 1
}

test "a choice inside a guard is credited though one of its branches starts with no value" {
  visits = between("visits", 0.0, 100.0)
  shared_cost = between("cost", 200.0, 400.0).over(visits)
  price = visits.is_above(fixed(50.0), "flat").choose(between("fee", 1.0, 9.0), shared_cost)
  report = visits.is_at_least(fixed(10.0), "busy").choose(price, fixed(0.0)).report()
  expect report.contributions["fee"].is_near(4.0, 1e-13)
  expect report.contributions["cost"].is_near(4.8, 1e-13)
}

// Draws a formula with choices in it, which has no value where x is zero. Each comparison switches
// at most once, as long as x grows faster than the other inputs do.
fn with_choices(seed: Int, inputs: [Value]) -> Value {
  var rng = random.new(seed)
  [x, cost, cap, fee] = inputs else panic("there are four")
  var value =
    [cost.over(x), cost.minus(x.ln().times(fixed(3.0))), cost.over(x.sqrt())][rng.below(3)]
  for _ in 0..=rng.below(2) {
    limit = cap.times(fixed(0.1 + rng.float()))
    value = if rng.below(2) == 0 { value.min(limit) } else { limit.max(value) }
  }

  is_large = x.ln().is_above(fixed(2.0 * rng.float()), "large")
  match rng.below(6) {
    0 => value.times(fee).exp()
    1 => is_large.choose(fee, value)
    2 => x.is_above(fixed(10.0 * rng.float()), "large").choose(fee, value)
    3 => is_large.choose(fee, cap).times(x)
    4 => x.ln().is_below(fixed(9.0), "always").choose(fixed(2.0), cap).times(fee).sqrt()
    else => value
  }
}

test "a guarded branch is credited as it would be alone, whatever is in it" (seed: u32) {
  var rng = random.new(seed)
  ends = [("x", 0.0, 10.0), ("cost", 2.0, 2.2), ("cap", 1.0, 1.1), ("fee", 3.0, 2.0)]
  (at, is_rising) = (0.01 + 0.9 * rng.float(), rng.below(2) == 0)
  [whole, followed] = [0.0, at].map(from => ends.map(((cause, low, high)) => {
    near = low + from * (high - low)
    if is_rising { between(cause, near, high) } else { between(cause, high, near) }
  })) else panic("there are two")

  is_safe = whole[0].is_above(fixed(10.0 * at), "safe")
  report = is_safe.choose(with_choices(seed, whole), fixed(0.0)).report()
  for cause, amount in with_choices(seed, followed).report().contributions {
    // The guard's own jump goes to x.
    if cause != "x" {
      expect report.contributions[cause].is_near(amount, 1e-11 * (1.0 + amount.abs()))
    }
  }
}

test "a choice may have a value only in the middle of the way" {
  x = between("x", -10.0, 10.0)
  height = fixed(25.0).minus(x.times(x)).sqrt().plus(fixed(3.0)).min(between("cap", 1.0, 2.0))
  inside = x.is_below(fixed(3.0), "early").choose(height, fixed(0.0))
  report = x.is_above(fixed(-3.0), "late").choose(inside, fixed(0.0)).report()
  expect report.contributions["cap"].is_near(0.3, 1e-15)
}

test "a divisor that reaches zero at its guard may be written differently from the guard" {
  price = between("price", 94.34, 105.66)
  units = between("overhead", 10.0, 12.0).over(price.over(fixed(101.0)).minus(fixed(1.0)))
  report = price.is_above(fixed(101.0), "profitable").choose(units, fixed(0.0)).report()
  halfway = 103.33 / 101.0 - 1.0
  expect report.contributions["overhead"].is_near(2.0 * (4.66 / 11.32) / halfway, 1e-11)
}

// Each of these is zero where the price equals the cost, and has the sign of their difference.
fn margins(price: Value, cost: Value, units: Value) -> List<Value> {
  [
    price.minus(cost),
    price.times(fixed(1.2)).minus(cost.times(fixed(1.2))),
    price.times(units).minus(cost.times(units)),
    price.over(cost).minus(fixed(1.0)),
    fixed(1.0).minus(cost.over(price)),
    price.over(cost).ln(),
    price.pow(2.0).minus(cost.pow(2.0)),
  ]
}

fn singular_terms(k: Value, margin: Value) -> List<Value> {
  [k.over(margin), k.over(margin.cbrt()), k.times(margin.pow(-0.1)), k.times(margin.ln())]
}

fn held_at(linear: Value, at: F64) -> Value {
  fixed(linear.report().before + at * linear.report().change)
}

test "a margin is zero at its guard, however the two are written" (seed: u32) {
  var rng = random.new(seed)
  (size, sign) = ([10.0, 0.1, 0.001][rng.below(3)], [1.0, -1.0][rng.below(2)])
  step = size * sign
  price = between("price", 101.0 - step * (1.0 + rng.float()), 101.0 + step * (1.0 + rng.float()))
  cost = input("cost", 101.0, size * rng.float() * F64(rng.below(2)) / 2.0)
  (k, zero) = (input("k", 10.0, 2.0), fixed(0.0))
  units = between("units", 3.0, 1.0 + 4.0 * rng.float())
  all = margins(price, cost, units)
  is_positive = all[rng.below(all.size)].is_above(zero, "positive")

  // The margins are positive for this much of the way, and are taken halfway along that.
  gap = all[0].report()
  length = max(gap.before, gap.after) / gap.change.abs()
  at = if sign > 0.0 { 1.0 - length / 2.0 } else { length / 2.0 }
  halfway = margins(held_at(price, at), held_at(cost, at), held_at(units, at))
  for i, margin in all {
    for j, term in singular_terms(k, margin) {
      expected = length * singular_terms(fixed(2.0), halfway[i])[j].report().before
      amount = is_positive.choose(term, zero).report().contributions["k"]
      expect amount.is_near(expected, 1e-8 * (1.0 + expected.abs()))
    }

    for root in [margin.sqrt(), margin.pow(1.5)] {
      expect is_positive.choose(k.times(root), zero).report().contributions["k"] > 0.0
    }
  }
}

test "a divisor that's only small at its guard is followed" {
  (start, end) = each((-1.0, 1.0), (1e-6, 1e6))
  x = between("x", start, end)
  ratio = between("k", 1.0, 2.0).over(x)
  expect x.is_above(fixed(1e-5), "safe").choose(ratio, fixed(0.0)).report().contributions["k"] > 0.0
}

test "a jump inside a guard keeps its cause though the branch starts with no value" {
  visits = between("visits", 0.0, 100.0)
  is_late = between("day", 0.0, 10.0).is_above(fixed(5.0), "late")
  price = is_late.choose(fixed(9.0), fixed(200.0).over(visits))
  report = visits.is_at_least(fixed(10.0), "busy").choose(price, fixed(0.0)).report()
  expect report.contributions["day"] == 9.0 - 200.0 / 50.0
}

test "a switch is found inside a guard, however steeply its value rises toward the missing end" {
  x = between("x", 0.0, 2.3)
  fee = x.pow(-20.0).is_above(fixed(1.0), "near").choose(between("fee", 0.0, 2.3), fixed(0.0))
  report = x.is_above(fixed(0.5), "safe").choose(fee, fixed(0.0)).report()
  expect report.contributions["fee"].is_near(0.5, 1e-14)
}
