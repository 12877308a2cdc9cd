// Generated formulas, against the model.
import changing { Refusal, Report, Value, between, fixed, input, sum, traced_between, traced_input }
import math
import random
import ../helpers/checks { check_rules }
import ../helpers/default_model { Cause, Formula, Leg }

type Operation =
  | plus
  | minus
  | negated
  | sum
  | times
  | over
  | min
  | max
  | abs
  | choice
  // These make a choice and then multiply or divide by it, which is seldom drawn step by step.
  | gated
  | times_choice
  | over_choice
  | sqrt
  | cbrt
  | cube
  | exp
  | ln
  | log10
  | sin
  | cos

// Returns none if the model has no answer.
fn modeled(operation: Operation, x: Formula, y: Formula, z: Formula) -> Formula? {
  match operation {
    :plus => x.plus(y)
    :minus => x.plus(y.negated())
    :negated => x.negated()
    :sum => x.plus(y).plus(z)
    :times => modeled_product(x, y)
    :over => x.times(y.through(:reciprocal)).cut_at_jumps(x, y)
    :choice => x.choose(y, z)
    :gated => modeled_product(try x.choose(y, :constant(0.0)), z)
    :min => x.plus(y.negated()).choose(y, x)
    :max => x.plus(y.negated()).choose(x, y)
    :abs => x.choose(x, x.negated())
    :times_choice => modeled_product(x, try x.choose(y, z))
    :over_choice => modeled(:over, x, try x.choose(y, z), z)
    :sqrt => x.through(:sqrt)
    :cbrt => x.through(:cbrt)
    :cube => x.through(:cube)
    :exp => x.through(:exp)
    :ln => x.through(:ln)
    :log10 => x.through(:log10)
    :sin => x.through(:sin)
    :cos => x.through(:cos)
  }
}

fn modeled_product(x: Formula, y: Formula) -> Formula? { x.times(y).cut_at_jumps(x, y) }

fn applied(operation: Operation, x: Value, y: Value, z: Value) -> Value {
  match operation {
    :plus => x.plus(y)
    :minus => x.minus(y)
    :negated => x.negated()
    :sum => sum([x, y, z])
    :times => x.times(y)
    :over => x.over(y)
    :min => x.min(y)
    :max => x.max(y)
    :abs => x.abs()
    :choice => x.is_above(fixed(0.0), "choice").choose(y, z)
    :gated => x.is_above(fixed(0.0), "gate").choose(y, fixed(0.0)).times(z)
    :times_choice => x.times(applied(:choice, x, y, z))
    :over_choice => x.over(applied(:choice, x, y, z))
    :sqrt => x.sqrt()
    :cbrt => x.cbrt()
    :cube => x.pow(3.0)
    :exp => x.exp()
    :ln => x.ln()
    :log10 => x.log10()
    :sin => x.sin()
    :cos => x.cos()
  }
}

fn check_against(report: Report, model: Leg) {
  tolerance = 1e-13
  expect report.before.is_near(model.before.float(), tolerance)
  expect report.after.is_near(model.after.float(), tolerance)
  expect report.change.is_near(model.change().float(), tolerance * math.sum(model.gross))
  for i, cause in Cause.all {
    amount = report.contributions.get(cause.name) else 0.0
    expect amount.is_near(model.parts[i].float(), tolerance * model.gross[i])
  }
}

// Checks a run of formulas, each of which is made from inputs and earlier ones. Returns the
// operations that were checked across a switch or a cut of their own.
fn check_formulas(seed: Int, sizes: [F64], operations: [Operation]) -> List<Operation> {
  var rng = random.new(seed), pool = List<(Value, Formula)>(), switched = List<Operation>()
  for cause in Cause.all[..] + [:a] {
    size = if cause == :still { 0.0 } else { sizes[rng.below(sizes.size)] }
    (start, change) = (0.5 + 2.0 * rng.float(), size * (2.0 * rng.float() - 0.25))
    pool.push((input(cause.name, start, change), :input(cause, start, change)))
  }

  for _ in 0..24 {
    operation = operations[rng.below(operations.size)]
    [x, y, z] = List.filled_by(3, _ => pool[rng.below(pool.size)]) else panic("there are three")
    formula = modeled(operation, x.1, y.1, z.1) else continue
    model = formula.on(0.0, 1.0) else continue
    value = applied(operation, x.0, y.0, z.0)
    check_rules(value.report())
    check_against(value.report(), model)
    expect value.report().contributions.keys() == formula.causes().map(cause => Text(cause.name))
    if formula.is_switch() { switched.push(operation) }
    if model.is_tame() { pool.push((value, formula)) }
  }

  switched
}

test "formulas agree with the model, cause by cause" (seed: u32) {
  _ = check_formulas(seed, [1.0, 1.0, 1e-4, 1e-11, 1e-16, 1e-40], Operation.all)
}

const switching: List<Operation> = [:min, :max, :abs, :choice, :gated, :times_choice, :over_choice]

fn check_switching(seed: Int) -> List<Operation> {
  operations = switching + Operation.all + [:choice, :gated, :minus, :minus, :times, :times, :over]
  check_formulas(seed, [-1.5, -2.0, -3.0, 1.5, 1e-20], operations)
}

test "formulas that switch often agree with the model" (seed: u32) { _ = check_switching(seed) }

test "a product is cut for a cause that's in an unused stretch of the other factor's branch" {
  _ = check_switching(2_086_406_211)
}

// The model passes over what it can't be sure of, which mustn't come to be everything.
test "the model reaches every kind of switch and cut" {
  set_time_limit(120s)
  var reached = List<Operation>()
  for seed in 0..300 { reached.append(check_switching(seed)) }

  for operation in switching { expect reached.count(it => it == operation) >= 10 }
}

const extremes = [
  0.0, 5e-324, 1e-308, 1e-160, 1e-20, 0.1, 0.5, 1.0, 1.0000000000000002, 3.0, 709.0, 1e20, 1e160,
  1.7e308,
]

fn extreme(edit rng: random.Rng) -> F64 {
  extremes[rng.below(extremes.size)] * if rng.below(3) == 0 { -1.0 } else { 1.0 }
}

test "any formula on extreme numbers keeps the rules or gives a reason" (seed: u32) {
  var rng = random.new(seed)
  var pool: List<Value> = [
    fixed(extreme(edit rng)),
    input("still", extreme(edit rng), 0.0),
    input("a", extreme(edit rng), extreme(edit rng)),
    between("a", extreme(edit rng), extreme(edit rng)),
    between("b", extreme(edit rng), extreme(edit rng)),
  ]

  for _ in 0..100 {
    [x, y, z, w] = List.filled_by(4, _ => pool[rng.below(pool.size)]) else panic("there are four")
    value = match rng.below(8) {
      0 => x.is_below(y, "below").choose(z, w)
      1 => x.pow(extreme(edit rng))
      else => applied(Operation.all[rng.below(Operation.all.size)], x, y, z)
    }

    report = value.report() catch _ {
      if rng.below(8) == 0 { pool.push(value) }
      continue
    }

    check_rules(report)
    pool.push(value)
  }
}

test "a traced formula on extreme numbers keeps its report, and its steady one keeps the rules" (
  seed: u32,
) {
  set_time_limit(120s)
  var rng = random.new(seed)
  numbers = List.filled_by(6, _ => extreme(edit rng))
  var pool: List<(Value, Value)> = [
    (fixed(numbers[0]), fixed(numbers[0])),
    (input("still", numbers[1], 0.0), traced_input("still", numbers[1], 0.0)),
    (input("a", numbers[2], numbers[3]), traced_input("a", numbers[2], numbers[3])),
    (between("b", numbers[4], numbers[5]), traced_between("b", numbers[4], numbers[5])),
  ]

  for _ in 0..6 {
    [x, y, z] = List.filled_by(3, _ => pool[rng.below(pool.size)]) else panic("there are three")
    operation = Operation.all[rng.below(Operation.all.size)]
    (plain, traced) = (applied(operation, x.0, y.0, z.0), applied(operation, x.1, y.1, z.1))
    pool.push((plain, traced))
    report = plain.report() catch problem {
      expect ("{traced.steady_report()}" catch same { "{same}" }) == "{problem}"
      continue
    }

    expect traced.report() == report
    other = traced.steady_report() catch Refusal(_) { continue }
    check_rules(other)
    expect Report { ..other, contributions: report.contributions } == report
  }
}
