// Generated formulas, against a plain version of the steady split's rules. That carries every
// cause's pace through plain floats, in thousands of equal steps.
import changing { Value, fixed, traced_between }
import random
import ../helpers/checks { largest, steady }

const causes: List<Text> = ["a", "b", "c", "still"]

// Each has a value everywhere. The quotient, the root and the logarithm are of 1 + y * y.
type Operation = plus | minus | times | over | root | ln | exp | sin | cos | min | abs | choice

// The operands are earlier steps, of which the first four are the inputs.
data Step { operation: Operation, x: Size, y: Size, z: Size, limit: F64 }
data Formula { inputs: List<(F64, F64)>, steps: List<Step> }

fn Formula.drawn(edit rng: random.Rng) -> Formula {
  inputs = causes.map(cause => {
    start = 3.0 * rng.float() - 1.5
    (start, if cause == "still" { start } else { 3.0 * rng.float() - 1.5 })
  })

  steps = List.filled_by(10, i => Step {
    operation: rng.choice(Operation.all[..] + [:choice, :times]) else panic("there are some"),
    x: 3 + i - rng.below(2),
    y: rng.below(4 + i),
    z: rng.below(4 + i),
    limit: rng.float() - 0.3,
  })

  Formula { inputs, steps }
}

// Each operation is written in one of two ways, which `rng` picks.
fn Formula.written(self, edit rng: random.Rng) -> Value {
  var values = List.filled_by(4, i => traced_between(causes[i], @inputs[i].0, @inputs[i].1))
  (zero, one) = (fixed(0.0), fixed(1.0))
  for step in @steps {
    (x, y, z) = (values[step.x], values[step.y], values[step.z])
    (lifted, is_over) = (one.plus(y.times(y)), y.is_above(fixed(step.limit), "over"))
    flag = is_over.choose(one, zero)
    (first, second) = match step.operation {
      :plus => (x.plus(y), y.minus(x.negated()))
      :minus => (x.minus(y), y.negated().plus(x))
      :times => (x.times(y), x.times(y.plus(z)).minus(z.times(x)))
      :over => (x.over(lifted), lifted.pow(-1.0).times(x))
      :root => (x.times(lifted.sqrt()), x.times(lifted.pow(1.5).cbrt()))
      :ln => (x.plus(lifted.ln()), x.plus(lifted.log10().times(fixed(10.0.ln()))))
      :exp => (x.sin().exp(), one.over(x.sin().negated().exp()))
      :sin => (x.sin(), x.negated().sin().negated())
      :cos => (x.cos(), one.minus(x.over(fixed(2.0)).sin().pow(2.0).times(fixed(2.0))))
      :min => (x.min(y), x.plus(y).minus(x.minus(y).abs()).over(fixed(2.0)))
      :abs => (x.abs(), x.max(x.negated()))
      :choice => (is_over.choose(x, z), flag.times(x).plus(one.minus(flag).times(z)))
    }

    values.push(if rng.below(2) == 0 { first } else { second })
  }

  values[values.size - 1]
}

// A value, and the pace at which each cause that changes is moving it.
data Moving { value: F64, paces: [F64; 3] = [0.0; 3] }

fn Moving.and(self, slope: F64, operand: Moving) -> Moving {
  var paces = @paces
  for i in 0..3 { paces[i] += slope * operand.paces[i] }

  Moving { value: @value, paces }
}

fn of(value: F64) -> Moving { Moving { value } }

// The result at an instant, and the gap in each comparison, whether or not it's followed.
data State { outcome: Moving, gaps: List<Moving> }

fn Formula.at(self, time: F64) -> State {
  var gaps = List<Moving>()
  var values = List.filled_by(4, i => {
    var input = of(@inputs[i].0 + time * (@inputs[i].1 - @inputs[i].0))
    if i < 3 { input.paces[i] = @inputs[i].1 - @inputs[i].0 }
    input
  })

  for step in @steps {
    (x, y, z) = (values[step.x], values[step.y], values[step.z])
    (a, b, lifted) = (x.value, y.value, 1.0 + y.value * y.value)
    if step.operation == :min { gaps.push(of(a - b).and(1.0, x).and(-1.0, y)) }
    if step.operation == :abs { gaps.push(x) }
    if step.operation == :choice { gaps.push(of(b - step.limit).and(1.0, y)) }
    values.push(match step.operation {
      :plus => of(a + b).and(1.0, x).and(1.0, y)
      :minus => of(a - b).and(1.0, x).and(-1.0, y)
      :times => of(a * b).and(b, x).and(a, y)
      :over => of(a / lifted).and(1.0 / lifted, x).and(-2.0 * a * b / lifted / lifted, y)
      :root => of(a * lifted.sqrt()).and(lifted.sqrt(), x).and(a * b / lifted.sqrt(), y)
      :ln => of(a + lifted.ln()).and(1.0, x).and(2.0 * b / lifted, y)
      :exp => of(a.sin().exp()).and(a.sin().exp() * a.cos(), x)
      :sin => of(a.sin()).and(a.cos(), x)
      :cos => of(a.cos()).and(-a.sin(), x)
      :min => if a > b { y } else { x }
      :abs => of(a.abs()).and(a.sign(), x)
      :choice => if b > step.limit { x } else { z }
    })
  }

  State { outcome: values[values.size - 1], gaps }
}

// Returns the first comparison that comes out differently. Any later one is set off by it.
fn State.switch_from(self, earlier: State) -> Size? {
  for i, gap in @gaps {
    if (gap.value > 0.0) != (earlier.gaps[i].value > 0.0) { return i }
  }

  none
}

data Modeled { parts: [F64; 3] = [0.0; 3], switches: List<F64> = [], jumps: Size = 0 }

// Adds what happens between two instants, by Gauss's rule of three points between switches.
fn Modeled.advance(edit self, formula: Formula, from: F64, to: F64) {
  (before, after, middle) = (formula.at(from), formula.at(to), (from + to) / 2.0)
  switch = after.switch_from(before) else {
    for (place, weight) in [(-(0.6.sqrt()), 5.0), (0.0, 8.0), (0.6.sqrt(), 5.0)] {
      paces = formula.at(middle + place * (to - from) / 2.0).outcome.paces
      for i in 0..3 { @parts[i] += weight / 18.0 * (to - from) * paces[i] }
    }

    return
  }

  if to - from > 1e-13 {
    @advance(formula, from, middle)
    @advance(formula, middle, to)
    return
  }

  direction = after.gaps[switch].value - before.gaps[switch].value
  pushes = before.gaps[switch].paces.map(pace => max(pace * direction.sign(), 0.0))
  jump = after.outcome.value - before.outcome.value
  if jump.abs() > 1e-9 {
    for i in 0..3 { @parts[i] += jump * pushes[i] / pushes.sum() }
    @jumps += 1
  }

  @switches.push(from)
}

// Returns how many jumps were checked. It passes over a formula with switches that are so close
// that either search might miss them, and one that swings too fast for the plain version to add up.
fn check_formula(seed: Int) -> Size {
  var rng = random.new(seed), model = Modeled {}
  formula = Formula.drawn(edit rng)
  for i in 0..2000 { model.advance(formula, F64(i) / 2000.0, F64(i + 1) / 2000.0) }

  for i in 1..model.switches.size {
    if model.switches[i] - model.switches[i - 1] < 0.01 { return 0 }
  }

  change = formula.at(1.0).outcome.value - formula.at(0.0).outcome.value
  if not model.parts.sum().is_near(change, 1e-11 * largest(model.parts) + 1e-13) { return 0 }

  for _ in 0..3 {
    report = steady(formula.written(edit rng))
    for i, part in model.parts {
      amount = report.contributions.get(causes[i]) else 0.0
      expect amount.is_near(part, 1e-9 * largest(model.parts) + 1e-12)
    }
  }

  model.jumps
}

test "formulas agree with the plain version of the steady split, however they're written" (
  seed: u32,
) {
  set_time_limit(120s)
  _ = check_formula(seed)
}

// In each of these, two compared values touch, and rounding can't tell them apart for a while.
test "formulas agree with the plain version where a comparison is slow to leave a tie" {
  _ = check_formula(each(1070, 2931, 3329, 6757, 7224, 8217, 9975, 10_066))
}

test "formulas agree with the plain version where only rounding parts two compared values" {
  _ = check_formula(2_299_818_515)
}

test "formulas agree with the plain version where all of their terms cancel" {
  _ = check_formula(each(5, 11, 5927, 7640, 21_876))
}

test "the plain version of the steady split reaches many jumps" {
  set_time_limit(120s)
  expect List.filled_by(100, check_formula).sum() >= 20
}
