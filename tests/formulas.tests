// Generated formulas, against a model that subtracts precise old values from precise new ones.
import changing { Report, Value, between, fixed, input }
import math
import random
import ./precise { Precise }

type Cause = a | b | c | still

// The gross says, for each cause, how large the terms were that its contribution came from. That's
// what its rounding is measured against.
data Model {
  before: Precise,
  after: Precise,
  parts: List<Precise>,
  gross: List<F64>,
  is_steady: Bool = false,
}

fn model_input(cause: Cause, start: F64, change: F64) -> Model {
  moves = Cause.all.map(other => if other == cause { change } else { 0.0 })
  Model {
    before: Precise(start),
    after: Precise(start).plus(Precise(change)),
    parts: moves.map(move => Precise(move)),
    gross: moves.map(move => move.abs()),
    is_steady: true,
  }
}

fn Model.change(self) -> Precise { @after.minus(@before) }

fn Model.mean(self) -> Precise { @before.plus(@after).times(Precise(0.5)) }

fn weighted(before: Precise, after: Precise, terms: [(Model, Precise)]) -> Model {
  var parts = Cause.all.map(_ => Precise(0.0)), gross = Cause.all.map(_ => 0.0)
  for (operand, weight) in terms {
    for i in 0..parts.size {
      parts[i] = parts[i].plus(operand.parts[i].times(weight))
      gross[i] += operand.gross[i] * max(weight.float().abs(), 1.0)
    }
  }

  Model { before, after, parts, gross }
}

// Returns none if x didn't change though its causes did, since there's then nothing to divide by.
fn Model.through(self, f: fn(Precise) -> Precise) -> Model? {
  (before, after) = (f(@before), f(@after))
  if @change().float() != 0.0 {
    return weighted(before, after, [(self, after.minus(before).over(@change()))])
  }

  if @parts.any(part => part.float() != 0.0) { return none }
  weighted(before, after, [(self, Precise(1.0))])
}

fn Model.plus(self, other: Model, sign: F64) -> Model {
  weight = Precise(sign)
  before = @before.plus(other.before.times(weight))
  after = @after.plus(other.after.times(weight))
  total = weighted(before, after, [(self, Precise(1.0)), (other, weight)])
  Model { ..total, is_steady: @is_steady and other.is_steady }
}

fn Model.times(self, other: Model) -> Model {
  terms = [(self, other.mean()), (other, @mean())]
  weighted(@before.times(other.before), @after.times(other.after), terms)
}

fn positive_part(x: Precise) -> Precise {
  if x.sign() > 0 { x } else { Precise(0.0) }
}

// Whether it's far enough from zero and small enough that no step amplifies rounding much.
fn Model.is_tame(self) -> Bool { [@before, @after].all(x => 0.25 <= x.float().abs() <= 4.0) }

type Operation = plus | minus | times | over | max | sqrt | cube | exp | ln | sin | cos

// Returns none if the model has no answer.
fn modeled(operation: Operation, x: Model, y: Model) -> Model? {
  is_positive = x.before.sign() > 0 and x.after.sign() > 0
  match operation {
    :plus => x.plus(y, 1.0)
    :minus => x.plus(y, -1.0)
    :times => x.times(y)
    :over => x.times(try y.through(v => Precise(1.0).over(v)))
    :max => if y.plus(x, -1.0).is_tame() {
      x.plus(try y.plus(x, -1.0).through(positive_part), 1.0)
    } else {
      none
    }
    :sqrt => if is_positive { x.through(v => v.sqrt()) } else { none }
    :cube => x.through(v => v.times(v).times(v))
    :exp => x.through(v => v.exp())
    :ln => if is_positive { x.through(v => v.ln()) } else { none }
    :sin => x.through(v => v.sin_and_cos().0)
    :cos => x.through(v => v.sin_and_cos().1)
  }
}

fn applied(operation: Operation, x: Value, y: Value) -> Value {
  match operation {
    :plus => x.plus(y)
    :minus => x.minus(y)
    :times => x.times(y)
    :over => x.over(y)
    :max => x.max(y)
    :sqrt => x.sqrt()
    :cube => x.pow(3.0)
    :exp => x.exp()
    :ln => x.ln()
    :sin => x.sin()
    :cos => x.cos()
  }
}

fn check_rules(report: Report) {
  amounts = report.contributions.values()
  expect [report.before, report.after, report.change].all(x => x.is_finite())
  expect amounts.all(amount => amount.is_finite())
  expect (report.contributions.get("still") else 0.0) == 0.0

  largest = amounts.map(amount => amount.abs()).max() else 0.0
  leftover = math.exact_sum(amounts + [-report.change])
  expect leftover.abs() <= F64.epsilon() * max(largest, report.change.abs())
}

// The split is only an estimate at a switch between curved values, and where a factor that changes
// its sign meets a switch. Other tests check those, so the model takes the report's and goes on.
fn Model.accepting(self, report: Report) -> Model {
  amounts = Cause.all.map(cause => report.contributions.get(cause.name) else 0.0)
  gross = List.filled_by(amounts.size, i => max(@gross[i], amounts[i].abs()))
  Model { ..self, parts: amounts.map(amount => Precise(amount)), gross }
}

fn is_estimate(operation: Operation, x: (Value, Model), y: (Value, Model)) -> Bool {
  gap = y.1.plus(x.1, -1.0)
  match operation {
    :max => not gap.is_steady and gap.changes_sign()
    :times => (x.1.changes_sign() and has_switch(y.0)) or (y.1.changes_sign() and has_switch(x.0))
    :over => x.1.changes_sign() and has_switch(y.0)
    else => false
  }
}

fn Model.changes_sign(self) -> Bool { @before.sign() != @after.sign() }

fn has_switch(value: Value) -> Bool { not value.report().switches.is_empty() }

fn check_against(report: Report, model: Model) {
  tolerance = 1e-13
  expect report.before.is_near(model.before.float(), tolerance)
  expect report.after.is_near(model.after.float(), tolerance)
  expect report.change.is_near(model.change().float(), tolerance * math.sum(model.gross))
  for i, cause in Cause.all {
    amount = report.contributions.get(cause.name) else 0.0
    expect amount.is_near(model.parts[i].float(), tolerance * model.gross[i])
  }
}

test "formulas agree with the model, cause by cause" (seed: u32) {
  var rng = random.new(seed), pool = List<(Value, Model)>()
  for cause in Cause.all[..] + [:a] {
    size = if cause == :still { 0.0 } else { [1.0, 1.0, 1e-4, 1e-11, 1e-16, 1e-40][rng.below(6)] }
    (start, change) = (0.5 + 2.0 * rng.float(), size * (2.0 * rng.float() - 0.25))
    pool.push((input(cause.name, start, change), model_input(cause, start, change)))
  }

  for _ in 0..16 {
    operation = Operation.all[rng.below(Operation.all.size)]
    (x, y) = (pool[rng.below(pool.size)], pool[rng.below(pool.size)])
    var model = modeled(operation, x.1, y.1) else continue
    value = applied(operation, x.0, y.0)
    if is_estimate(operation, x, y) { model = model.accepting(value.report()) }
    check_rules(value.report())
    check_against(value.report(), model)
    if model.is_tame() { pool.push((value, model)) }
  }
}

const extremes = [
  0.0, 5e-324, 1e-308, 1e-160, 1e-20, 0.1, 0.5, 1.0, 1.0000000000000002, 3.0, 709.0, 1e20, 1e160,
  1.7e308,
]

fn extreme(edit rng: random.Rng) -> F64 {
  extremes[rng.below(extremes.size)] * if rng.below(3) == 0 { -1.0 } else { 1.0 }
}

test "any formula on extreme numbers keeps the rules or gives a reason" (seed: u32) {
  var rng = random.new(seed)
  var pool: List<Value> = [
    fixed(extreme(edit rng)),
    input("still", extreme(edit rng), 0.0),
    input("a", extreme(edit rng), extreme(edit rng)),
    between("a", extreme(edit rng), extreme(edit rng)),
    between("b", extreme(edit rng), extreme(edit rng)),
  ]

  for _ in 0..100 {
    [x, y, z, w] = List.filled_by(4, _ => pool[rng.below(pool.size)]) else panic("there are four")
    value = match rng.below(8) {
      0 => x.is_below(y, "below").choose(z, w)
      1 => x.pow(extreme(edit rng))
      else => applied(Operation.all[rng.below(Operation.all.size)], x, y)
    }

    report = value.report() catch _ {
      if rng.below(8) == 0 { pool.push(value) }
      continue
    }

    check_rules(report)
    pool.push(value)
  }
}
