import changing { between, fixed, input }
import ../helpers/checks { problem_with }

test "an input's whole change belongs to its cause" {
  expect "{input("price", 10.0, 2.5).report()}" == "10 -> 12.5 (+2.5)\n  price: +2.5"
  expect "{between("price", 10.0, 7.0).report()}" == "10 -> 7 (-3)\n  price: -3"
}

test "a constant has no cause" { expect "{fixed(3.0).report()}" == "3 -> 3 (0)" }

test "a change that's too small to show in the new value is kept" {
  report = input("drift", 1.0, 1e-300).report()
  expect report.after == 1.0 and report.change == 1e-300
}

test "a new value that's too small to show in the change is kept" {
  report = between("crash", 1e20, 1.0).report()
  expect report.after == 1.0 and report.change == -1e20
}

test "a number that isn't finite is reported with its side and its cause" {
  bad = each(F64.nan(), F64.infinity(), -F64.infinity())
  expect input("x", bad, 1.0).report() fails :before(:input_not_finite("x"))
  expect input("x", 1.0, bad).report() fails :after(:input_not_finite("x"))
  expect between("x", bad, 1.0).report() fails :before(:input_not_finite("x"))
  expect between("x", 1.0, bad).report() fails :after(:input_not_finite("x"))
  expect fixed(bad).report() fails :before(:constant_not_finite)
}

test "an input that overflows is reported" {
  expect input("x", 1e308, 1e308).report() fails :after(:overflow)
  expect between("x", -1e308, 1e308).report() fails :change_too_large
}

test "a problem reads as a sentence" {
  x = between("x", 0.0, -1.0)
  expect problem_with(input("rate", 1.0, F64.nan()))
    == "after the change, an input for \"rate\" isn't finite"
  expect problem_with(fixed(F64.nan())) == "before the change, a constant isn't finite"
  expect problem_with(x.over(x)) == "before the change, a number is divided by zero"
  expect problem_with(x.ln())
    == "before the change, a logarithm is taken of zero or a negative number"
  expect problem_with(x.sqrt())
    == "after the change, a square root or a fractional power is taken of a negative number"
  expect problem_with(fixed(1000.0).exp()) == "before the change, a result is too large for a float"
}

test "a change that overflowed is remembered through later steps" {
  expect problem_with(between("x", -1e308, 1e308).plus(fixed(1.0)))
    == "the change, or one cause's part of it, is too large for a float"
}

test "of two faults on the same side, the first is reported" {
  (x, y) = (input("x", 1.0, F64.nan()), input("y", 1.0, F64.nan()))
  value = each(x.plus(y), x.minus(y), x.times(y), x.over(y), x.min(y), x.max(y))
  expect value.report() fails :after(:input_not_finite("x"))
}
