// Formulas that cancel freely, where no answer is good to the last digit. The package's should
// never be much worse than plain floats' could be.
import changing { Value, between, fixed, input }
import random
import ../helpers/precise { Precise }

// A true value, and a bound on how far from it plain floats could land.
data Bounded { truth: Precise, error: F64 }

fn rounded(truth: Precise, inherited: F64) -> Bounded {
  Bounded { truth, error: inherited + F64.epsilon() * truth.float().abs() }
}

type Operation = plus | minus | times | over | sqrt | exp | ln | cos

// Returns none where the bound wouldn't hold, or the numbers would outgrow the precise arithmetic.
fn bounded(operation: Operation, x: Bounded, y: Bounded) -> Bounded? {
  (a, b) = (x.truth.float(), y.truth.float())
  is_positive = a > 1000.0 * x.error
  answer = match operation {
    :plus => rounded(x.truth.plus(y.truth), x.error + y.error)
    :minus => rounded(x.truth.minus(y.truth), x.error + y.error)
    :times => rounded(x.truth.times(y.truth), (a.abs() + x.error) * y.error + b.abs() * x.error)
    :over if b.abs() > 1000.0 * y.error => {
      rounded(x.truth.over(y.truth), (x.error + (a / b).abs() * y.error) / b.abs())
    }
    :sqrt if is_positive => rounded(x.truth.sqrt(), x.error / a.sqrt())
    :exp if a.abs() < 40.0 and x.error < 0.001 => rounded(x.truth.exp(), a.exp() * x.error)
    :ln if is_positive => rounded(x.truth.ln(), x.error / a)
    :cos => rounded(x.truth.sin_and_cos().1, (a.sin_full_range().abs() + x.error) * x.error)
    else => return none
  }

  size = answer.truth.float().abs()
  if answer.truth.sign() == 0 or 1e-50 < size < 1e50 { answer } else { none }
}

fn applied(operation: Operation, x: Value, y: Value) -> Value {
  match operation {
    :plus => x.plus(y)
    :minus => x.minus(y)
    :times => x.times(y)
    :over => x.over(y)
    :sqrt => x.sqrt()
    :exp => x.exp()
    :ln => x.ln()
    :cos => x.cos()
  }
}

data Formula { value: Value, before: Bounded, after: Bounded }

fn formula(take value: Value, before: F64, after: Precise) -> Formula {
  Formula { value, before: rounded(Precise(before), 0.0), after: rounded(after, 0.0) }
}

const numbers = [0.0, 1e-20, 1e-15, -1e-9, 0.001, 0.1, 0.3, 1.0, -1.0, 1.0000001, 3.0, 1e8, 1e20]

test "cancellation costs no more than it does in plain floats" (seed: u32) {
  var rng = random.new(seed)
  [a, b, c, d, e, f, k] =
    List.filled_by(7, _ => numbers[rng.below(numbers.size)]) else panic("seven")
  var pool: List<Formula> = [
    formula(input("a", a, b), a, Precise(a).plus(Precise(b))),
    formula(between("a", c, d), c, Precise(d)),
    formula(input("b", e, f), e, Precise(e).plus(Precise(f))),
    formula(fixed(k), k, Precise(k)),
  ]

  for _ in 0..30 {
    operation = Operation.all[rng.below(Operation.all.size)]
    (x, y) = (pool[rng.below(pool.size)], pool[rng.below(pool.size)])
    before = bounded(operation, x.before, y.before) else continue
    after = bounded(operation, x.after, y.after) else continue
    value = applied(operation, x.value, y.value)
    report = value.report()
    change = after.truth.minus(before.truth).float()
    expect report.before.is_near(before.truth.float(), before.error)
    expect report.after.is_near(after.truth.float(), 32.0 * after.error)
    expect report.change.is_near(change, 32.0 * (before.error + after.error))
    pool.push(Formula { value, before, after })
  }
}

// This goes from `start` to `end`, but its old value has passed through a sum with 1e8.
fn damaged(start: F64, end: F64) -> Value {
  large = between("x", 1e8, 0.0)
  large.plus(between("x", start, end)).minus(large)
}

test "a damaged old value does no harm where the formula barely depends on it" {
  expect damaged(0.1, 0.3).times(between("y", 0.0, 1.0)).report().change.is_near(0.3, 1e-15)
  expect damaged(0.1, 0.3).over(between("y", 1e30, 1.0)).report().change.is_near(0.3, 1e-15)
  expect damaged(-50.1, 0.0).exp().report().change.is_near(1.0, 1e-15)
}
