// Terms that have no value just at the switch.
import changing { Value, between, fixed, input, sum }
import random

test "a loan that doubles is credited, as its rate leaves or reaches a guarded zero" {
  (from, to, before, after, from_rate) =
    each((0.0, 0.005, 1000.0, 2065.59, 49.27), (0.005, 0.0, 1032.80, 2000.0, -49.12))

  (loan, rate) = (between("loan", 12_000.0, 24_000.0), between("rate", from, to))
  divisor = fixed(1.0).minus(fixed(1.0).plus(rate).pow(-12.0))
  payment = each(loan.times(rate).over(divisor), loan.times(rate.over(divisor)))
  report = rate.is_equal_to(fixed(0.0), "free").choose(loan.over(fixed(12.0)), payment).report()
  expect report.before.is_near(before, 0.005) and report.after.is_near(after, 0.005)
  expect report.contributions["loan"].is_near(1016.32, 0.005)
  expect report.contributions["rate"].is_near(from_rate, 0.005)
}

test "an average price is credited to the price, though it starts with no units" {
  (units, price) = (between("units", 0.0, 100.0), between("price", 10.0, 12.0))
  average = price.times(units).over(units)
  report = units.is_above(fixed(0.0), "sold").choose(average, fixed(0.0)).report()
  expect report.before == 0.0 and report.after == 12.0
  expect report.contributions["price"].is_near(2.0, 1e-14)
  expect report.contributions["units"].is_near(10.0, 1e-14)
}

// Draws a term that has no value where x is zero.
fn drawn_term(seed: Int, inputs: [Value]) -> Value {
  var rng = random.new(seed)
  [x, a, b] = inputs else panic("there are three")
  var term =
    [a.over(x), a.times(x).over(x.exp().minus(fixed(1.0))), x.ln(), x.pow(-0.5)][rng.below(4)]
  for _ in 0..rng.below(4) {
    term = match rng.below(6) {
      0 => term.times(a).times(b)
      1 => term.plus(a.times(b)).over(b)
      2 => b.over(term.pow(2.0).plus(a))
      3 => term.sin()
      4 => term.times(a.max(b))
      else => term.times(fixed(-3.0))
    }
  }

  term
}

test "a term with no value at the switch is credited at its pace halfway along" (seed: u32) {
  var rng = random.new(seed)
  (at, is_rising) = ([0.0, 0.9 * rng.float()][rng.below(2)], rng.below(2) == 0)
  ends = [
    ("x", -4.0 * at, 4.0 * (1.0 - at)),
    ("a", 1.0 + rng.float(), 1.0 + rng.float()),
    ("b", 1.0 + rng.float(), 1.0 + rng.float()),
  ]

  whole = ends.map(((cause, low, high)) => {
    if is_rising { between(cause, low, high) } else { between(cause, high, low) }
  })

  // A tiny step from halfway along the stretch, with no switch, shows the pace there.
  (tiny, length) = (1e-30, if is_rising { 1.0 - at } else { at - 1.0 })
  halfway = ends.map(((cause, low, high)) => {
    input(cause, low + (1.0 + at) / 2.0 * (high - low), tiny * length * (high - low))
  })

  paces = drawn_term(seed, halfway).report().contributions
  fee = if is_rising { between("fee", 0.0, 1.0) } else { between("fee", 1.0, 0.0) }
  branch = drawn_term(seed, whole).plus(fee)
  report = whole[0].is_above(fixed(0.0), "safe").choose(branch, fixed(0.0)).report()
  expect report.contributions["fee"].is_near(length, 1e-14)
  for cause in ["a", "b"] {
    expected = (paces.get(cause) else 0.0) / tiny
    expect (report.contributions.get(cause) else 0.0).is_near(
      expected,
      1e-10 * (1.0 + expected.abs()),
    )
  }
}

test "a term that has no value halfway either credits nobody" {
  x = between("x", 0.0, 4.0)
  term = between("k", 1.0, 9.0).over(x.times(x.minus(fixed(2.0))))
  report = x.is_above(fixed(0.0), "safe").choose(term, fixed(0.0)).report()
  expect report.contributions["k"] == 0.0 and report.contributions["x"] == 9.0 / 8.0
}

test "what a pace leaves over goes to the causes that pushed" {
  (price, cost) = (between("price", 9.0, 13.0), between("cost", 10.0, 12.0))
  units = between("overhead", 4.0, 8.0).over(price.minus(cost))
  report = price.is_above(cost, "profitable").choose(units, fixed(0.0)).report()

  // Three quarters of the way along, the overhead is 7 and the margin is a half.
  expect report.contributions.values() == [8.0 - 28.0 - 4.0, 28.0, 4.0]
}

test "a pace takes in long sums and cut products, but not a jump that's just halfway" {
  (x, day) = (between("x", 0.0, 4.0), between("day", 0.0, 4.0))
  bonus = day.exp().is_above(fixed(2.0.exp()), "late").choose(fixed(8.0), fixed(0.0))
  rate = day.is_above(fixed(1.0), "high").choose(between("rate", 2.0, 3.0), fixed(0.0))
  products = sum(List.filled(20, between("a", 1.0, 2.0).times(between("b", 1.0, 5.0))))
  average = sum([bonus, rate.times(day), products]).over(x)
  report = x.is_above(fixed(0.0), "safe").choose(average, fixed(0.0)).report()
  for (cause, amount) in [("day", 5.0), ("rate", 1.0), ("a", 30.0), ("b", 60.0)] {
    expect report.contributions[cause].is_near(amount, 1e-13)
  }
}

test "a quotient that's cut is only estimated as far as the cut" {
  units = between("units", 0.0, 4.0)
  fee = units.is_above(fixed(2.0), "bulk").choose(between("fee", 0.0, 8.0), fixed(0.0))
  average = between("cost", 2.0, 6.0).plus(fee).over(units)
  report = units.is_above(fixed(0.0), "sold").choose(average, fixed(0.0)).report()
  mean_reciprocal = (1.0 / 2.0 + 1.0 / 4.0) / 2.0
  expect report.contributions["cost"].is_near(2.0 / 1.0 + 2.0 * mean_reciprocal, 1e-14)
  expect report.contributions["fee"].is_near(4.0 * mean_reciprocal, 1e-14)
}

test "a rate that's charged in one term and taken off in another is paced alike in both" {
  heads = between("heads", 0.0, 10.0)
  usage = between("total", 1000.0, 500.0).over(heads)
  (low, floor) = (between("low", 1.0, 2.0), fixed(200.0))
  step = usage.is_above(floor, "over")
    .choose(usage.minus(floor).times(fixed(3.0).minus(low)), fixed(0.0))
  bill = usage.times(low).plus(step)
  report = heads.is_above(fixed(0.0), "open").choose(bill, fixed(0.0)).report()

  // The usage is over the floor for 40% of the way, and then falls to 50.
  expect report.contributions["low"].is_near(0.4 * 200.0 + 0.6 * 125.0, 1e-11)
}

test "terms that share no rate are each paced on their own stretch" {
  x = between("x", 0.0, 8.0)
  floored = between("m", 4.0, 6.0).over(x).max(fixed(2.25))
  branch = between("k", 0.0, 8.0).over(x.sqrt()).minus(floored)
  report = x.is_above(fixed(0.0), "safe").choose(branch, fixed(0.0)).report()
  expect report.contributions["k"].is_near(8.0 / 2.0, 1e-13)
  expect report.contributions["m"].is_near(-0.5 / 1.0, 1e-13)
}
