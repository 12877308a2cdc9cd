// Inputs whose start and change come to a threshold.
import changing { Switch, fixed, input }

test "a balance that reaches the threshold has its fee waived" {
  (balance, threshold) = (input("balance", 999.9, 0.1), fixed(1000.0))
  is_waived = each(
    balance.is_at_least(threshold, "waived"),
    threshold.minus(balance).is_at_most(fixed(0.0), "waived"),
  )

  report = is_waived.choose(fixed(0.0), fixed(15.0)).report()
  expect report.before == 15.0 and report.after == 0.0 and report.contributions["balance"] == -15.0
  expect report.switches == [Switch { name: "waived", before: false, after: true }]
}

test "a root has an answer where its operand lands on zero" {
  report = fixed(1.0).minus(input("x", 0.9, 0.1)).sqrt().report()
  expect report.before.is_near(0.316228, 1e-6) and report.after == 0.0
  expect report.change.is_near(-report.before, 1e-15)
}

test "a tiny step off a threshold still switches, and keeps its digits" {
  is_above = input("x", 100.0, 1e-20).is_above(fixed(100.0), "above")
  expect is_above.choose(fixed(1.0), fixed(0.0)).report().switches
    == [Switch { name: "above", before: false, after: true }]
  excess = input("x", 100.0, 1e-6).minus(fixed(100.0)).max(fixed(0.0))
  expect excess.report().change.is_near(1e-6, 1e-21)
}
