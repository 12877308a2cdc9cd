// If the old and the new value are both at a half, the rounded change can be a whole cent from the
// real one. A cause that's already in whole cents then has to take it.
import changing { Report, between, fixed }
import ../helpers/rounding { added, checked, shares }

test "the largest cause takes a whole cent" {
  expect shares(added(-0.5, [1.0, 7.0, -3.0]), 0) == [1.0, 8.0, -3.0]
  expect shares(added(0.5, [1.0, -7.0, 3.0]), 0) == [1.0, -8.0, 3.0]
}

test "noise doesn't get a report refused" {
  report = between("x", -0.005, 0.045).report()
  expect report.change == 0.049999999999999996
  expect "{report.rounded(2)}" == "-0.01 -> 0.05 (+0.06)\n  x: +0.06"
}

test "an input may cross zero from any half to any other" (low: u32, high: u32) {
  (decimals, sign) = (each(0..=6), each(1, -1))
  (from, to) = (-sign * Int(low), sign * Int(high))
  half = sign * 5
  before = F64.from_decimal(10 * from - half, -decimals - 1)
  after = F64.from_decimal(10 * to + half, -decimals - 1)
  rounded = between("x", before, after).report().rounded(decimals)
  expect rounded.change == F64.from_decimal(to - from + 2 * sign, -decimals)
  expect rounded.contributions["x"] == rounded.change
}

fn crossing(after: F64, a: F64, b: F64) -> Report {
  contributions: Map<Text, F64> = Map.of_pairs([("a", a), ("b", b)])
  Report { before: -0.5, after, change: after + 0.5, contributions, switches: [] }
}

test "noise is only overlooked where there's no other way" {
  expect checked(crossing(7.5, 6.999999999999999, 1.0), 0).contributions.values() == [7.0, 2.0]
}

test "more than noise isn't overlooked" {
  expect crossing(6.5, 6.9999999, 0.0).rounded(0) fails :does_not_add_up
  expect checked(crossing(6.5, 6.9999999, 1e-7), 0).contributions.values() == [7.0, 1.0]
  expect crossing(7e12 - 0.5, 7e12 - 0.002, 0.0).rounded(0) fails :does_not_add_up
}

// A rate that's charged and all taken off again can be left with noise of the wrong sign.
test "a cause that's only noise doesn't get a cent that another can take" {
  rounded = crossing(6.5, 6.999999999999999, 1e-15).rounded(0)
  expect rounded.contributions.values() == [8.0, 0.0]
}

test "a tiny cause gets the cent if it alone moved" {
  value = fixed(2.6749999999999994).plus(between("x", 0.0, 5e-16))
  expect "{checked(value.report(), 2)}" == "2.67 -> 2.68 (+0.01)\n  x: +0.01"
}
