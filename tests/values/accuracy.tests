// Each operation against precise arithmetic, for changes of every size.
import changing { Report, Value, input }
import math
import ../helpers/precise { Precise, is_accurate }

// A change, as a fraction of the starting value.
const fractions = [1e-60, -1e-20, 3e-16, -1e-12, 1e-8, -1e-3, 0.3, -0.6, -0.999999, 7.7, 1e15]

// Where causes offset each other, the total is only as fine as their contributions.
fn has_accurate_change(report: Report, truth: Precise) -> Bool {
  gross = math.sum_of(report.contributions.values(), amount => amount.abs())
  report.change.is_near(truth.float(), 4.0 * F64.epsilon() * gross)
}

test "products and quotients are accurate" {
  a = 0.7
  b = each(-3.3e-9, 1.9e12)
  da = a * each(fractions)
  db = b * each(fractions) * 0.37
  (a0, b0) = (Precise(a), Precise(b))
  (a1, b1) = (a0.plus(Precise(da)), b0.plus(Precise(db)))
  half = Precise(0.5)

  product = input("a", a, da).times(input("b", b, db)).report()
  expect product.before == a * b and is_accurate(product.after, a1.times(b1))
  expect has_accurate_change(product, a1.times(b1).minus(a0.times(b0)))
  expect is_accurate(product.contributions["a"], Precise(da).times(b0.plus(b1)).times(half))
  expect is_accurate(product.contributions["b"], Precise(db).times(a0.plus(a1)).times(half))

  // A cause's part is the mean of its effects before and after the other cause has acted.
  quotient = input("a", a, da).over(input("b", b, db)).report()
  from_a = a1.over(b0).minus(a0.over(b0)).plus(a1.over(b1)).minus(a0.over(b1)).times(half)
  from_b = a0.over(b1).minus(a0.over(b0)).plus(a1.over(b1)).minus(a1.over(b0)).times(half)
  expect quotient.before == a / b and is_accurate(quotient.after, a1.over(b1))
  expect has_accurate_change(quotient, a1.over(b1).minus(a0.over(b0)))
  expect is_accurate(quotient.contributions["a"], from_a)
  expect is_accurate(quotient.contributions["b"], from_b)
}

// Checks a function of one input against its precise version. The new value is the function's where
// the input lands, and the change is that of the change which was given. A float is so coarse
// beside an angle of 1e18 that the two can't both hold, and then the landing decides.
fn check(start: F64, change: F64, f: fn(Value) -> Value, precise: fn(Precise) -> Precise) {
  report = f(input("x", start, change)).report()
  before = precise(Precise(start))
  after = precise(Precise(start).plus(Precise(change)))
  landed = if change.abs() >= start.abs() / 1e9 { precise(Precise(start + change)) } else { after }
  expect is_accurate(report.before, before)
  expect is_accurate(report.after, landed)
  expect is_accurate(report.change, (if change == 1e18 { landed } else { after }).minus(before))
  expect report.contributions["x"] == report.change
}

const changes = [1e-60, -1e-20, 3e-16, -1e-12, 1e-8, -1e-3, 0.3, -0.6, 7.7, -41.3, 99.9]

test "exponentials are accurate" {
  check(each(0.0, 1e-9, -0.7, 2.5, -130.1, 600.3), each(changes), x => x.exp(), x => x.exp())
}

test "logarithms are accurate" {
  start = each(1.0, 1.0000001, 0.3, 7e-30, 5e200)
  change = start * each(fractions)
  check(start, change, x => x.ln(), x => x.ln())
  check(start, change, x => x.log10(), x => x.ln().over(Precise(10.0).ln()))
}

fn precise_power(x: Precise, exponent: Precise) -> Precise { x.ln().times(exponent).exp() }

test "roots are accurate" {
  start = each(1.0, 0.3, 7e-30, 5e100)
  change = start * each(fractions)
  check(start, change, x => x.sqrt(), x => x.sqrt())
  check(start, change, x => x.cbrt(), x => precise_power(x, Precise(1.0).over(Precise(3.0))))
}

test "powers are accurate" {
  start = each(1.0, 0.3, 12345.6)
  exponent = each(2.0, -1.0, 0.2, -2.5, 1e-9, 7.0)
  check(
    start,
    start * each(fractions),
    x => x.pow(exponent),
    x => precise_power(x, Precise(exponent)),
  )
}

test "powers of negative numbers are accurate, even across zero" {
  change = each(1e-30, -1e-9, 0.2, 0.69, 1.4000000001, 1.39999999, 50.0)
  check(-0.7, change, x => x.pow(2.0), x => x.times(x))
  check(-0.7, change, x => x.pow(3.0), x => x.times(x).times(x))
  check(-0.7, change, x => x.pow(-2.0), x => Precise(1.0).over(x.times(x)))
}

test "a huge power of a tiny change is accurate" {
  exponent = each(1e10, 1e20, -1e20, 2e20, -2e20)
  check(1.0, 1e-20, x => x.pow(exponent), x => precise_power(x, Precise(exponent)))
}

test "sines and cosines are accurate, at peaks and over whole turns" {
  start = each(0.0, 0.4, math.pi / 2.0, -math.pi, 1e6)
  change = each(changes[..] + [math.tau, -0.8, 1e18])
  check(start, change, x => x.sin(), x => x.sin_and_cos().0)
  check(start, change, x => x.cos(), x => x.sin_and_cos().1)
}

// Floats are thousands of turns apart here. A long step may happen to end near the height that it
// began at, as 7.7 does, so the error is measured against the most that such a step can change.
test "sines and cosines of a huge angle are accurate" {
  change = each(changes[..] + [math.tau, -0.8, 1e18])
  angle = input("x", 1e20, change)
  (sin0, cos0) = Precise(1e20).sin_and_cos()
  (sin1, cos1) = Precise(1e20).plus(Precise(change)).sin_and_cos()
  for (value, before, after) in [(angle.sin(), sin0, sin1), (angle.cos(), cos0, cos1)] {
    report = value.report()
    tolerance = 2.0 * F64.epsilon() * min(change.abs(), 2.0)
    expect is_accurate(report.before, before)
    expect report.after.is_near(after.float(), 2.0 * F64.epsilon())
    expect report.change.is_near(after.minus(before).float(), tolerance)
  }
}
