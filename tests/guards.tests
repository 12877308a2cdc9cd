// Branches that have no value on the side where a guard keeps them from being followed.
import changing { Value, between, fixed }

test "a cap that's never reached doesn't hide a guarded quotient's causes" {
  visits = between("visits", 0.0, 100.0)
  capped = between("cost", 200.0, 400.0).over(visits).min(fixed(1000.0))
  report = visits.is_at_least(fixed(10.0), "busy").choose(capped, fixed(0.0)).report()
  expect report.contributions["cost"].is_near(9.9, 1e-13) and report.switches.size == 1
}

test "a choice inside a guard is credited though one of its branches starts with no value" {
  visits = between("visits", 0.0, 100.0)
  shared_cost = between("cost", 200.0, 400.0).over(visits)
  price = visits.is_above(fixed(50.0), "flat").choose(between("fee", 1.0, 9.0), shared_cost)
  report = visits.is_at_least(fixed(10.0), "busy").choose(price, fixed(0.0)).report()
  expect report.contributions["fee"].is_near(4.0, 1e-13)
  expect report.contributions["cost"].is_near(4.8, 1e-13)
}
