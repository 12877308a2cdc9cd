// The functions of one number, at the edges of what they accept.
import changing { between, fixed, input }

test "a function keeps its causes in proportion" {
  report = input("a", 1.0, 0.25).plus(input("b", 1.0, 0.75)).ln().report()
  expect report.change.is_near(1.5.ln(), 1e-16)
  expect report.contributions["b"].is_near(3.0 * report.contributions["a"], 2e-16)
}

test "causes that offset each other exactly are still shown" {
  report = input("up", 1.0, 0.5).plus(input("down", 3.0, -0.5)).ln().report()
  expect report.change == 0.0
  expect report.contributions["up"] == 0.125 and report.contributions["down"] == -0.125
}

test "an exponential may underflow at one end" {
  rise = between("x", -1e20, 1.0).exp().report()
  expect rise.before == 0.0 and rise.change.is_near(1.0.exp(), 1e-15)
  fall = between("x", 700.0, -800.0).exp().report()
  expect fall.after == 0.0 and (fall.change / fall.before).is_near(-1.0, 1e-15)
}

test "an exponential that overflows says where" {
  expect between("x", 1.0, 710.0).exp().report() fails :after(:overflow)
}

test "exp(x) - 1 is accurate near zero" {
  x = each(1e-6, -1e-10, 1e-17, 1e-300)
  after = input("x", 0.0, x).exp().minus(fixed(1.0)).report().after
  expect after.is_near(x.expm1(), 1e-15 * x.abs())
}

test "a logarithm can cross the whole range of floats" {
  expect between("x", 1e-300, 1e300).log10().report().change.is_near(600.0, 1e-12)
  expect between("x", 1e300, 1e-300).log10().report().change.is_near(-600.0, 1e-12)
  expect between("x", 5e-324, 1e-323).ln().report().change.is_near(2.0.ln(), 1e-15)
}

test "a logarithm needs a positive number on each side" {
  expect between("x", 0.0, 1.0).ln().report() fails :before(:logarithm_not_positive)
  expect between("x", 1.0, -1.0).log10().report() fails :after(:logarithm_not_positive)
}

test "exact roots and powers give round numbers" {
  expect "{between("x", 9.0, 49.0).sqrt().report()}" == "3 -> 7 (+4)\n  x: +4"
  expect "{between("x", -8.0, 27.0).cbrt().report()}" == "-2 -> 3 (+5)\n  x: +5"
  expect "{between("x", 10.0, 11.0).pow(3.0).report()}" == "1000 -> 1331 (+331)\n  x: +331"
}

test "a root or a power may start or end at zero" {
  expect input("x", 0.0, 1e-40).sqrt().report().change.is_near(1e-20, 1e-35)
  expect between("x", 2.0, 0.0).pow(0.5).report().change.is_near(-(2.0.sqrt()), 1e-15)
  expect between("x", 0.0, 5.0).pow(0.0).report().change == 0.0
}

test "a root that stays at zero credits nobody" {
  still = input("up", 1.0, 1.0).minus(input("down", 1.0, 1.0))
  root = each(still.sqrt(), still.cbrt(), still.pow(0.1))
  expect "{root.report()}" == "0 -> 0 (0)\n  up: 0\n  down: 0"
  expect "{still.pow(1.0).report()}" == "{still.report()}"
}

test "the new value of a steep power may be far below the old" {
  after = input("x", 1.0, -1e-20).pow(5e21).report().after
  expect (after / (-50.0).exp()).is_near(1.0, 1e-13)
}

test "a root or a power with no value says why" {
  expect between("x", 1.0, -1.0).sqrt().report() fails :after(:root_of_negative)
  expect input("x", 1.0, -1e-30).minus(fixed(1.0)).sqrt().report() fails :after(:root_of_negative)
  expect between("x", -1.0, 1.0).pow(1.5).report() fails :before(:root_of_negative)
  expect between("x", 1.0, 0.0).pow(-1.0).report() fails :after(:division_by_zero)
  expect between("x", 1.0, 10.0).pow(400.0).report() fails :after(:overflow)
  expect fixed(1.0).pow(F64.nan()).report() fails :before(:constant_not_finite)
}

test "1 - cos(x) is accurate near zero" {
  x = each(1e-3, -1e-8, 1e-100)
  expected = 2.0 * (x / 2.0).sin().powi(2)
  report = fixed(1.0).minus(input("x", 0.0, x).cos()).report()
  expect report.after.is_near(expected, 1e-15 * expected)
  expect report.change.is_near(expected, 1e-15 * expected)
}

test "a sine can come down from a huge angle" {
  change = between("x", 1e20, 1.0).sin().report().change
  expect change.is_near(1.0.sin() - 1e20.sin_full_range(), 1e-15)
}
