// Reports in a fixed number of decimals: their figures, their text and what's refused.
import changing { Report, RoundingProblem, between, fixed, input, traced_between }
import ../helpers/formulas { payments }
import ../helpers/rounding { checked }

fn moved(before: F64, after: F64) -> Report { between("x", before, after).report() }

test "a rounded report prints in the same layout" {
  (price, units) = (between("price", 10.0, 12.0), input("units", 100.0, 50.0))
  bonus = units.is_above(fixed(125.0), "target met").choose(fixed(40.0), fixed(0.0))
  expect "{price.times(units).plus(bonus).report().rounded(2)}" == """
    1000.00 -> 1840.00 (+840.00)
      price: +250.00
      units: +590.00
      switched "target met": false -> true
    """
}

test "either split of a loan can be rounded" {
  loan = traced_between("loan", 12_000.0, 24_000.0)
  payment = payments(loan, traced_between("rate", 0.001, 0.005))[0]
  (report, default) = (payment.steady_report(), payment.report())
  expect "{report.rounded(2)}" == "1006.51 -> 2065.59 (+1059.08)\n  loan: +1019.62\n  rate: +39.46"
  expect "{report.rounded(0)}" == "1007 -> 2066 (+1059)\n  loan: +1020\n  rate: +39"
  expect "{default.rounded(3)}"
    == "1006.512 -> 2065.594 (+1059.082)\n  loan: +1819.607\n  rate: -760.525"

  cents = report.rounded(2)
  expect (cents.decimals, cents.before, cents.after, cents.change) == (2, 1006.51, 2065.59, 1059.08)
  expect cents.contributions == Map.of_pairs([("loan", 1019.62), ("rate", 39.46)])
}

test "a half goes away from zero, by the digits that are printed" {
  expect "{moved(0.125, 2.675).rounded(2)}" == "0.13 -> 2.68 (+2.55)\n  x: +2.55"
  expect "{moved(-0.125, -2.675).rounded(2)}" == "-0.13 -> -2.68 (-2.55)\n  x: -2.55"
  expect moved(0.0, 1.005).rounded(2).after == 1.01
  expect moved(0.0, 2.6749999999999994).rounded(2).after == 2.67
  expect moved(0.0, 0.49999999999999994).rounded(0).after == 0.0
  expect moved(0.0, 5e-7).rounded(6).after == 1e-6
}

test "zero has no sign" {
  expect "{moved(0.001, -0.001).rounded(2)}" == "0.00 -> 0.00 (0.00)\n  x: 0.00"
  expect moved(0.001, -0.001).change == -0.002

  rounded = moved(-0.0, each(-0.0, -0.4, -1e-19, -5e-324)).rounded(0)
  expect "{rounded}" == "0 -> 0 (0)\n  x: 0"
  for figure in [rounded.before, rounded.after, rounded.change, rounded.contributions["x"]] {
    expect figure.bits() == 0
  }
}

test "a report has 0 to 6 decimals" {
  report = moved(0.0000012, 0.0000031)
  expect "{report.rounded(6)}" == "0.000001 -> 0.000003 (+0.000002)\n  x: +0.000002"

  decimals = each(7, -1, Int.max_value(), Int.min_value())
  expect report.rounded(decimals) fails :decimals_out_of_range(decimals)
}

test "a figure has up to 15 digits" {
  expect "{moved(0.0, 9_999_999_999_999.99).rounded(2)}"
    == "0.00 -> 9999999999999.99 (+9999999999999.99)\n  x: +9999999999999.99"
  expect moved(0.0, 1e13).rounded(2) fails :too_many_digits
  expect "{moved(0.0, 1e13).rounded(0)}"
    == "0 -> 10000000000000 (+10000000000000)\n  x: +10000000000000"
}

test "a contribution isn't refused if a figure of 15 digits is within one of it" {
  sign = each(1.0, -1.0)
  report = each(
    moved(-sign * 0.004, sign * 9_999_999_999_999.994),
    between("x", 0.0, sign * 1e13).minus(between("y", 0.0, sign * 9e12)).report(),
  )

  expect checked(report, 2).contributions["x"] == sign * 9_999_999_999_999.99
}

test "any one figure that's too long is refused" {
  sign = each(1.0, -1.0)
  report = each(
    moved(sign * 1e13, sign * 9e12),
    moved(sign * 9e12, sign * 9_999_999_999_999.996),
    between("x", sign * 5e12, 0.0).plus(between("y", 0.0, -sign * 5e12)).report(),
    between("x", 0.0, sign * (1e13 + 0.002)).minus(between("y", 0.0, sign * 9e12)).report(),
    moved(0.0, sign * each(1e17, F64.max_value())),
    Report { ..moved(0.0, 1.0), after: sign * each(F64.infinity(), F64.nan()) },
  )

  expect report.rounded(2) fails :too_many_digits
}

test "a rounding problem says what's wrong" {
  expect "{RoundingProblem.decimals_out_of_range(7)}"
    == "a report can have 0 to 6 decimals, and not 7"
  expect "{RoundingProblem.too_many_digits}"
    == "in that many decimals, a figure would need more than 15 digits"
  expect "{RoundingProblem.does_not_add_up}"
    == "in that many decimals, the contributions can't add up to the change"
}
