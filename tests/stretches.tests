// How a switch divides the way between the branch that's left and the one that's entered.
import changing { Switch, Value, between, fixed, sum }
import random

test "a constant in both branches doesn't change who is credited" {
  constant = each(0.0, 100.0)
  is_early = between("day", 0.0, 10.0).is_below(fixed(5.0), "early")
  report =
    is_early.choose(between("fee", 10.0, 50.0).plus(fixed(constant)), fixed(constant)).report()
  expect report.before == constant + 10.0 and report.after == constant
  expect report.contributions["fee"] == 20.0 and report.contributions["day"] == -30.0
  expect report.switches == [Switch { name: "early", before: true, after: false }]
}

const causes = ["a", "b", "c", "d", "still"]

// Where each cause's input starts and ends.
data Inputs { ends: List<(F64, F64)> }

fn drawn_inputs(edit rng: random.Rng) -> Inputs {
  Inputs {
    ends: causes.map(cause => {
      start = 1.0 + 9.0 * rng.float()
      (start, if cause == "still" { start } else { 1.0 + 9.0 * rng.float() })
    }),
  }
}

// Returns the inputs as they move over just a part of the way, which runs from 0 to 1.
fn Inputs.over(self, from: F64, to: F64) -> List<Value> {
  List.filled_by(causes.size, i => {
    (start, end) = @ends[i]
    between(causes[i], start + (end - start) * from, start + (end - start) * to)
  })
}

// These draw the same formula of any inputs, if they're given the same seed.
fn steady(edit rng: random.Rng, inputs: [Value]) -> Value {
  [x, y] = List.filled_by(2, _ => inputs[rng.below(inputs.size)]) else panic("there are two")
  x.times(fixed(4.0 * rng.float() - 2.0)).minus(y.over(fixed(3.0))).plus(fixed(rng.float()))
}

fn products(seed: Int, inputs: [Value], count: Size) -> Value {
  var rng = random.new(seed), total = steady(edit rng, inputs)
  for _ in 0..count {
    product = steady(edit rng, inputs).times(steady(edit rng, inputs))
    total = total.plus(product.times(fixed(rng.float() - 0.5)))
  }

  total
}

// Checks a choice against its branches, each worked out alone on its own stretch with no switch.
fn check_switch(edit rng: random.Rng, branch: fn(Int, [Value]) -> Value) {
  inputs = drawn_inputs(edit rng)
  whole = inputs.over(0.0, 1.0)
  (left_seed, entered_seed, at) =
    (rng.below(1 << 30), rng.below(1 << 30), 0.01 + 0.98 * rng.float())
  left = branch(left_seed, inputs.over(0.0, at)).report()
  entered = branch(entered_seed, inputs.over(at, 1.0)).report()

  compared = sum([whole[0], whole[1].times(fixed(rng.float())), whole[4]])
  moved = compared.report()
  threshold = fixed(moved.before + at * moved.change)
  is_passed = if moved.change > 0.0 {
    compared.is_above(threshold, "it")
  } else {
    compared.is_below(threshold, "it")
  }

  constant = fixed([0.0, -left.before, -entered.after, 1000.0][rng.below(4)])
  report = is_passed.choose(
    branch(entered_seed, whole).plus(constant),
    branch(left_seed, whole).plus(constant),
  ).report()
  for cause, amount in report.contributions {
    share = (moved.contributions.get(cause) else 0.0) / moved.change
    expected = (left.contributions.get(cause) else 0.0)
      + (entered.before - left.after) * share
      + (entered.contributions.get(cause) else 0.0)
    expect amount.is_near(expected, 1e-10 * (1.0 + share.abs() + 1.0 / moved.change.abs()))
  }
}

test "sums of products are credited exactly, with or without a constant" (seed: u32) {
  var rng = random.new(seed)
  for count in 0..4 {
    check_switch(edit rng, (which, inputs) => products(which, inputs, count))
  }
}
