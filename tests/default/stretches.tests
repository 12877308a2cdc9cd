// How a switch divides the way between the branch that's left and the one that's entered.
import changing { Switch, Value, between, fixed, input, sum }
import random

test "a constant in both branches doesn't change who is credited" {
  constant = each(0.0, 100.0)
  is_early = between("day", 0.0, 10.0).is_below(fixed(5.0), "early")
  report =
    is_early.choose(between("fee", 10.0, 50.0).plus(fixed(constant)), fixed(constant)).report()
  expect report.before == constant + 10.0 and report.after == constant
  expect report.contributions["fee"] == 20.0 and report.contributions["day"] == -30.0
  expect report.switches == [Switch { name: "early", before: true, after: false }]
}

const causes = ["a", "b", "c", "d", "still"]

// Where each cause's input starts and ends.
data Inputs { ends: List<(F64, F64)> }

fn drawn_inputs(edit rng: random.Rng) -> Inputs {
  Inputs {
    ends: causes.map(cause => {
      start = 1.0 + 9.0 * rng.float()
      (start, if cause == "still" { start } else { 1.0 + 9.0 * rng.float() })
    }),
  }
}

// Returns the inputs as they move over just a part of the way, which runs from 0 to 1.
fn Inputs.over(self, from: F64, to: F64) -> List<Value> {
  List.filled_by(causes.size, i => {
    (start, end) = @ends[i]
    between(causes[i], start + (end - start) * from, start + (end - start) * to)
  })
}

// These draw the same formula of any inputs, if they're given the same seed.
fn drawn_linear(edit rng: random.Rng, inputs: [Value]) -> Value {
  [x, y] = List.filled_by(2, _ => inputs[rng.below(inputs.size)]) else panic("there are two")
  x.times(fixed(4.0 * rng.float() - 2.0)).minus(y.over(fixed(3.0))).plus(fixed(rng.float()))
}

fn products(seed: Int, inputs: [Value], count: Size) -> Value {
  var rng = random.new(seed), total = drawn_linear(edit rng, inputs)
  for _ in 0..count {
    product = drawn_linear(edit rng, inputs).times(drawn_linear(edit rng, inputs))
    total = total.plus(product.times(fixed(rng.float() - 0.5)))
  }

  total
}

// Checks a choice against its branches, each worked out alone on its own stretch with no switch.
fn check_switch(edit rng: random.Rng, branch: fn(Int, [Value]) -> Value) {
  inputs = drawn_inputs(edit rng)
  whole = inputs.over(0.0, 1.0)
  (left_seed, entered_seed, part) = (rng.below(1 << 30), rng.below(1 << 30), rng.float())
  compared = sum([whole[0], whole[1].times(fixed(rng.float())), whole[4]])
  ends = compared.report()
  threshold = fixed(ends.before + (0.01 + 0.98 * part) * ends.change)
  is_passed = if ends.change > 0.0 {
    compared.is_above(threshold, "it")
  } else {
    compared.is_below(threshold, "it")
  }

  // The threshold has been rounded, so the instant is worked out from it and not the other way.
  moved = compared.minus(threshold).report()
  at = moved.before / (moved.before - moved.after)
  left = branch(left_seed, inputs.over(0.0, at)).report()
  entered = branch(entered_seed, inputs.over(at, 1.0)).report()

  constant = fixed([0.0, -left.before, -entered.after, 1000.0][rng.below(4)])
  report = is_passed.choose(
    branch(entered_seed, whole).plus(constant),
    branch(left_seed, whole).plus(constant),
  ).report()
  pushes = moved.contributions.values().map(amount => max(amount / moved.change, 0.0)).sum()
  for cause, amount in report.contributions {
    share = max((moved.contributions.get(cause) else 0.0) / moved.change, 0.0) / pushes
    expected = (left.contributions.get(cause) else 0.0)
      + (entered.before - left.after) * share
      + (entered.contributions.get(cause) else 0.0)
    expect amount.is_near(expected, 1e-10 * (1.0 + share.abs()))
  }
}

test "sums of products are credited exactly, with or without a constant" (seed: u32) {
  var rng = random.new(seed)
  for count in [0, 1, 2, 3, 20] {
    check_switch(edit rng, (which, inputs) => products(which, inputs, count))
  }
}

// The inputs are between 1 and 10, so each of these has a value all the way.
fn curved(seed: Int, inputs: [Value]) -> Value {
  var rng = random.new(seed)
  [x, y, z] = List.filled_by(3, _ => inputs[rng.below(inputs.size)]) else panic("there are three")
  match rng.below(4) {
    0 => x.times(y).times(z)
    1 => x.minus(y).over(z)
    2 => x.ln().times(y.plus(z).sqrt())
    else => x.times(y).sin().plus(z.pow(2.0))
  }
}

test "a sum of thousands of products is still credited exactly" {
  var rng = random.new(each(1, 2))
  check_switch(edit rng, (which, inputs) => products(which, inputs, 2000))
}

test "a curved branch is credited as it would be alone on its stretch" (seed: u32) {
  var rng = random.new(seed)
  check_switch(edit rng, curved)
}

test "a branch is credited even if it has no value where it isn't followed" {
  x = between("x", 4.0, -2.0)
  root = between("k", 1.0, 7.0).times(x.sqrt())
  report = x.is_above(fixed(1.0), "large").choose(root, fixed(0.0)).report()
  expect report.contributions["k"] == 3.0 * 1.5 and report.change == -2.0
}

test "a term that has no value at the switch leaves what its pace misses to the jump" {
  x = between("x", 0.7, -0.3)
  k = between("k", 7.0, 8.0)
  branch = each(k.over(x), k.times(x.pow(-1.0))).plus(between("fee", 0.0, 10.0))
  report = x.is_above(fixed(0.0), "positive").choose(branch, fixed(0.0)).report()
  expect report.contributions["k"].is_near(0.7 / 0.35, 1e-14)
  expect report.contributions["fee"].is_near(7.0, 1e-14)
  expect report.contributions["x"].is_near(-19.0, 1e-14)
}

test "a short stretch keeps its digits beside a huge change" {
  (before, after, sign) = each((1.0, 1e20, 1.0), (1e20, 1.0, -1.0))
  (a, b) = (between("a", before, after), between("b", before, after))
  report = a.is_below(fixed(2.0), "small").choose(a.times(b), fixed(4.0)).report()
  expect report.contributions["a"].is_near(sign * 1.5, 1e-14)
  expect report.contributions["b"].is_near(sign * 1.5, 1e-14)
}

test "a formula that uses each step twice doesn't take twice as long for each" {
  var balance = between("deposit", 1.0, 2.0)
  for _ in 0..200 {
    balance = balance.plus(balance.times(between("rate", 0.001, 0.002)))
  }

  is_open = between("day", 0.0, 1.0).is_below(fixed(0.5), "open")
  report = is_open.choose(balance, fixed(0.0)).report()
  expect report.contributions["deposit"] > 0.0 and report.contributions["rate"] > 0.0
}

test "a jump inside a branch counts only if it comes while that branch is followed" {
  (limit, expected) = each((0.0, 7.0), (2.0, 7.0), (5.0, 0.0), (8.0, 0.0))
  fee = between("weight", 0.0, 10.0).is_above(fixed(limit), "heavy").choose(fixed(7.0), fixed(0.0))
  is_on = between("day", 0.0, 10.0).is_below(fixed(5.0), "sale")
  report = is_on.choose(fee, fixed(20.0)).report()
  expect report.contributions["weight"] == expected
  expect report.contributions["day"] == 20.0 - expected
}

// Each gap reaches zero a quarter of the way along, where x is 2.
test "a comparison of curved values switches where they cross" {
  x = between("x", 1.0, 5.0)
  gap = each(
    x.times(x).minus(fixed(4.0)),
    fixed(0.5).minus(fixed(1.0).over(x)),
    x.pow(60.0).minus(fixed(2.0.pow(60.0))),
    x.min(fixed(2.5)).minus(fixed(2.0)),
    fixed(1.0).over(x.minus(fixed(2.0))),
  )

  report = gap.is_above(fixed(0.0), "it").choose(between("fee", 0.0, 8.0), fixed(0.0)).report()
  expect report.contributions["fee"].is_near(6.0, 1e-13)
}

test "a tiny change of a curved value switches in the right place" {
  change = each(1e-40, 1e-20, 1e-15, 1e-12)
  rise = input("x", 4.0, change).sqrt().minus(fixed(2.0))
  is_past = rise.is_above(fixed(change / 16.0), "it")
  report = is_past.choose(between("fee", 0.0, 8.0), fixed(0.0)).report()
  expect report.contributions["fee"].is_near(6.0, 1e-11)
}

test "a guard on a curved divisor doesn't make the dividend wild" {
  (days, traffic) = (between("days", each(0.0, -1.3), 4.0), between("traffic", 1.0, 2.0))
  visits = each(days.times(traffic), days.max(fixed(0.0)).times(traffic))
  cost = between("cost", 8.0, 16.0).over(visits)
  report = visits.is_above(fixed(0.0), "busy").choose(cost, fixed(0.0)).report()
  length = 4.0 / days.report().change
  expected = 8.0 * length / (2.0 * (2.0 - length / 2.0))
  expect report.change == 2.0 and report.contributions["cost"].is_near(expected, 1e-13)
}

test "a long sum of products can be compared" {
  (x, y) = (between("x", 1.0, 5.0), between("y", 2.0, 10.0))
  (at, limit) = each((0.25, 800.0), (0.75, 3200.0))
  total = sum(List.filled(100, x.times(y)))
  report = total.is_below(fixed(limit), "it").choose(between("fee", 0.0, 8.0), fixed(0.0)).report()
  expect report.contributions["fee"].is_near(8.0 * at, 1e-13)
}

test "a running total can switch at each of thousands of steps" {
  var total = between("start", 5000.0, 0.0)
  for _ in 0..4000 { total = total.plus(fixed(1.0)).min(fixed(4500.0)) }

  report = total.report()
  expect report.change == -500.0 and report.contributions["start"] == -500.0
}

test "a branch may be a long chain of functions" {
  var chain = between("x", 1.0, 3.0)
  for _ in 0..each(1000, 1001, 100_000) { chain = chain.pow(1.0) }

  report = between("day", 0.0, 4.0).is_below(fixed(1.0), "it").choose(chain, fixed(0.0)).report()
  expect report.contributions["x"] == 0.5 and report.contributions["day"] == -1.5
}

test "a curved branch is credited rightly where the compared value barely moves" {
  var rng = random.new(13_041_669)
  check_switch(edit rng, curved)
}

test "a comparison that a jump switches passes its own jump to the same causes" {
  bonus = between("day", 0.0, 4.0).is_above(fixed(1.0), "paid").choose(fixed(50.0), fixed(0.0))
  is_high = between("wage", 60.0, 70.0).plus(bonus).is_above(fixed(100.0), "high")
  report = is_high.choose(between("fee", 4.0, 8.0), fixed(0.0)).report()
  expect report.contributions["wage"] == 0.0
  expect report.contributions["day"] == 5.0 and report.contributions["fee"] == 3.0
}

test "a small jump inside a branch keeps its cause" {
  x = between("x", 0.0, 100.0)
  stepped = x.is_above(fixed(25.0), "high").choose(x.plus(fixed(0.001)), x)
  is_on = between("day", 0.0, 2.0).is_below(fixed(1.0), "on")
  report = is_on.choose(stepped, fixed(0.0)).report()
  expect report.contributions["x"].is_near(50.001, 1e-12)
}

test "a comparison that switches just after a jump isn't put down to it" {
  bonus = between("day", 0.0, 2.0).is_above(fixed(1.0), "paid").choose(fixed(50.0), fixed(0.0))
  is_high = between("wage", 0.0, 50.0).plus(bonus).is_above(fixed(75.001), "high")
  report = is_high.choose(fixed(8.0), fixed(0.0)).report()
  expect report.contributions["wage"] == 4.0 and report.contributions["day"] == 4.0
}

test "branches whose credits overflow count as a jump" {
  offset = between("up", 0.0, 1.2e308).minus(between("down", 0.0, 1.2e308)).plus(fixed(1.0))
  is_late = between("day", 0.0, 10.0).is_above(fixed(1.0), "late")
  report = is_late.choose(offset.times(between("k", 2.0, 3.0)), fixed(0.0)).report()
  expect report.change == 3.0 and report.contributions["day"] == 3.0
}

// Returns the same value, after this many more steps that aren't steady.
fn lengthened(value: Value, steps: Size) -> Value {
  var chain = copy value
  for _ in 0..steps { chain = chain.pow(1.0) }

  chain
}

test "a value remembers how it curved for 1,000 steps" {
  square = lengthened(between("x", 1.0, 5.0).pow(2.0), 999)
  report = between("day", 0.0, 4.0).is_below(fixed(1.0), "it").choose(square, fixed(0.0)).report()
  expect report.contributions["x"].is_near(3.0, 1e-14)
}

test "a long branch that's folded up keeps its values along the way" {
  day = between("day", 0.0, 8.0)
  (early, late) = (between("x", 1.0, 9.0), between("y", 20.0, 4.0))
  choice = day.is_below(fixed(4.0), "early").choose(lengthened(early, 600), lengthened(late, 600))
  (limit, expected) = each((2.0, 2.0 * (1.0 + 3.0) / 2.0), (6.0, 6.0 * (1.0 + 8.0) / 2.0))
  charged = choice.times(between("rate", 0.0, 8.0))
  report = day.is_below(fixed(limit), "open").choose(charged, fixed(0.0)).report()
  expect report.contributions["rate"].is_near(expected, 1e-13)
}
