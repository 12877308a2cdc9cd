// The steady split where a formula is infinitely steep or has no value.
import changing { Refusal, Switch, Value, fixed, traced_between }
import math { pi }
import ../helpers/checks { check_steady, steady }
import ../helpers/formulas { flag_above, payments }

// Returns `value` where x is above zero, and otherwise zero.
fn guarded(x: Value, value: Value) -> Value {
  x.is_above(fixed(0.0), "positive").choose(value, fixed(0.0))
}

test "a loan's rate may leave a guarded zero" {
  (loan, rate) = (traced_between("loan", 12_000.0, 24_000.0), traced_between("rate", 0.0, 0.005))
  for payment in payments(loan, rate) {
    paid = rate.is_equal_to(fixed(0.0), "free").choose(loan.over(fixed(12.0)), payment)
    check_steady(paid, [("loan", 1016.349116), ("rate", 49.245197)], 1e-6)
    expect steady(paid).switches == [Switch { name: "free", before: true, after: false }]
  }
}

test "a root may start or end at zero" {
  sign = each(1.0, -1.0)
  (x, y) = if sign > 0.0 {
    (traced_between("x", 0.0, 4.0), traced_between("y", 1.0, 2.0))
  } else {
    (traced_between("x", 4.0, 0.0), traced_between("y", 2.0, 1.0))
  }

  check_steady(x.sqrt().times(y), [("x", sign * 8.0 / 3.0), ("y", sign * 4.0 / 3.0)])
}

test "two roots that leave zero together share by their powers, however small" {
  (x, y) = (traced_between("x", 0.0, 1.0), traced_between("y", 0.0, 1.0))
  power = each(0.5, 0.1, 0.001)
  check_steady(x.pow(power).times(y.pow(2.0 * power)), [("x", 1.0 / 3.0), ("y", 2.0 / 3.0)])
}

test "a root may leave zero on the way, where a cause pulls against it" {
  (a, b) = (traced_between("a", 0.3, 3.3), traced_between("b", 1.0, 2.0))
  (x, power) = (a.minus(b), each(0.5, 0.1, 0.01))
  root = each(x.max(fixed(0.0)).pow(power), guarded(x, x.pow(power)))
  check_steady(root, [("a", 1.5 * 1.3.pow(power)), ("b", -0.5 * 1.3.pow(power))])
}

test "a cube root may pass through zero" {
  (x, y) = (traced_between("x", -1.0, 8.0), traced_between("y", 0.0, 1.0))
  check_steady(x.cbrt().times(y), [("x", 0.75), ("y", 1.25)])
}

test "an absolute value may be written as the root of a square" {
  (x, y, one) = (traced_between("x", 0.0, 3.0), traced_between("y", 0.0, 1.0), fixed(1.0))
  size = each(
    x.minus(one).abs(),
    x.minus(one).pow(2.0).sqrt(),
    x.times(x).minus(x.plus(x)).plus(one).sqrt(),
  )

  check_steady(size.times(y), [("x", 7.0 / 6.0), ("y", 5.0 / 6.0)])
}

test "a single instant with no value does no harm" {
  (x, y) = (traced_between("x", -1.0, each(1.0, 2.0)), traced_between("y", 1.0, 2.0))
  one = each(x.over(x), x.sin().over(x).times(x.over(x.sin())), x.times(x.pow(-1.0)))
  check_steady(one.times(y), [("x", 0.0), ("y", 1.0)])
}

test "a growth may pass through one, where its closed form has no value" {
  size = each(0.1, 1e-3, 1e-5)
  (growth, one) = (traced_between("growth", 1.0 - size, 1.0 + 2.0 * size), fixed(1.0))
  y = traced_between("y", 1.0, 1.0 + size)
  expected = steady(one.plus(growth).plus(growth.times(growth)).times(y)).contributions
  closed = growth.pow(3.0).minus(one).over(growth.minus(one)).times(y)
  check_steady(closed, [("growth", expected["growth"]), ("y", expected["y"])], 1e-10)
}

test "a guarded quotient may cancel twice over where it leaves zero" {
  (x, y, one) = (traced_between("x", 0.0, 1.0), traced_between("y", 1.0, 2.0), fixed(1.0))
  quotient = one.plus(x).pow(3.0).minus(one).minus(x.times(fixed(3.0))).over(x.times(x))
  value = x.is_above(fixed(0.0), "positive").choose(quotient, fixed(3.0))
  check_steady(value.times(y), [("x", 1.5), ("y", 3.5)])
}

test "a sign jumps alike as a quotient and as a choice" {
  (x, z) = (traced_between("x", -1.0, 3.0), traced_between("z", 1.0, -3.0))
  sign = each(
    x.over(x.abs()),
    x.abs().over(x),
    x.over(x.times(x).sqrt()),
    x.abs().times(x.pow(-1.0)),
    flag_above(x).times(fixed(2.0)).minus(fixed(1.0)),
    flag_above(fixed(1.0).over(x)).times(fixed(2.0)).minus(fixed(1.0)),
  )

  value = sign.times(traced_between("y", 1.0, 5.0)).plus(z.abs().over(z))
  check_steady(value, [("x", 4.0), ("y", 2.0), ("z", -2.0)])
}

test "a comparison switches where its sides part, however slowly they do" {
  (x, y) = (traced_between("x", each(-1.0, 0.0), 1.0), traced_between("y", 2.0, 3.0))
  at = if x.report().before == 0.0 { 0.0 } else { 0.5 }
  expected = [("x", 2.0 + at), ("y", 1.0 - at)]
  check_steady(flag_above(x.pow(each(3.0, 21.0))).times(y), expected)

  // Within a ten-millionth of zero, this is all rounding.
  check_steady(flag_above(x.minus(x.sin())).times(y), expected, if at == 0.0 { 1e-9 } else { 1e-6 })
}

test "a guard keeps its jump where its branch has no bound, but the result has" {
  (x, y) = (traced_between("x", 0.0, 1.0), traced_between("y", 1.0, 3.0))
  inverse = x.is_equal_to(fixed(0.0), "none").choose(y, fixed(2.0).over(x))
  check_steady(y.over(inverse), [("x", 0.0), ("y", 0.5)])
}

test "a logarithm may be floored just short of zero" {
  floor = each(1e-3, 1e-12, 1e-15, 1e-40)
  (x, y) = (traced_between("x", -1.0, 1.0), traced_between("y", 0.0, 2.0))
  mean = (1.0 + floor) * floor.ln() - 1.0 - floor * floor.ln() + floor
  check_steady(x.max(fixed(floor)).ln().times(y), [("x", -mean), ("y", mean)])
}

test "a narrow bump isn't stepped over" {
  (x, y) = (traced_between("x", -1e5, 2e5), traced_between("y", 0.0, 3e5))
  check_steady(x.times(x).negated().exp().times(y), [("x", -pi.sqrt()), ("y", pi.sqrt())])
}

pub fn refusal_of(value: Value) -> Refusal? {
  _ = value.steady_report() catch Refusal(refusal) { return refusal }
  none
}

fn check_refused(value: Value, expected: Refusal) {
  _ = value.report()
  expect refusal_of(value) == expected
  expect "{expected}".starts_with("between the old and the new values, ")
}

test "a divisor that crosses zero is refused" {
  equity = traced_between("equity", -50.0, 100.0)
  check_refused(traced_between("profit", 10.0, 20.0).over(equity), :unbounded)
}

test "a root of a product that's negative on the way is refused, however briefly" {
  x = traced_between("x", -1.0, 2.0)
  y = each(traced_between("y", -2.0, 1.0), traced_between("y", -1.000001, 2.0))
  check_refused(x.times(y).sqrt(), :no_value(:root_of_negative))
}

test "a quotient that has no bound beside its guard is refused" {
  x = traced_between("x", 0.0, 4.0)
  check_refused(guarded(x, traced_between("k", 1.0, 2.0).over(x)), :unbounded)
}

test "a pole is refused even if it's faint, or its divisor only touches zero" {
  (x, one) = (traced_between("x", -1.0, each(1.0, 2.3)), fixed(1.0))
  shifted = x.plus(one)
  pole = each(
    x.pow(-2.0),
    x.times(x).ln(),
    x.abs().ln(),
    x.abs().pow(-0.1),
    one.over(one.minus(x.cos())),
    one.over(shifted.times(shifted).minus(shifted.plus(shifted)).plus(one)),
    x.exp().minus(one).minus(x).over(x.pow(3.0)),
  )

  check_refused(pole.times(fixed(each(1.0, 1e-9))).plus(traced_between("y", 0.0, 1.0)), :unbounded)
}

test "parts that have no bound are refused, even though they cancel" {
  (x, y) = (traced_between("x", -1.0, 2.0), traced_between("y", -2.0, 4.0))
  check_refused(x.over(y), :unbounded)
}

test "a root whose operand only touches zero, between offsetting causes, is refused" {
  sales = traced_between("price", 10.0, 20.0).times(traced_between("units", 100.0, 50.0))
  check_refused(fixed(1125.0).minus(sales).sqrt(), :unbounded)
}

test "a result that overflows on the way is refused" {
  x = traced_between("x", -30.0, 30.0)
  check_refused(fixed(900.0).minus(x.times(x)).exp(), :no_value(:overflow))
}

test "a branch does no harm where it isn't followed" {
  (x, y) = (traced_between("x", -2.0, 2.0), traced_between("y", 0.0, 4.0))
  value = x.is_above(fixed(1.0), "large").choose(x.ln().plus(x.pow(-1.0)), fixed(1.0))
  mean = 2.0 + 3.0 * 2.0.ln()
  check_steady(value.times(y), [("x", 4.0 * (2.0.ln() + 0.5) - mean), ("y", mean)])
}
