// How a switch divides the way between the branch that's left and the one that's entered.
import changing { Switch, between, fixed }

test "a constant in both branches doesn't change who is credited" {
  constant = each(0.0, 100.0)
  is_early = between("day", 0.0, 10.0).is_below(fixed(5.0), "early")
  report =
    is_early.choose(between("fee", 10.0, 50.0).plus(fixed(constant)), fixed(constant)).report()
  expect report.before == constant + 10.0 and report.after == constant
  expect report.contributions["fee"] == 20.0 and report.contributions["day"] == -30.0
  expect report.switches == [Switch { name: "early", before: true, after: false }]
}
