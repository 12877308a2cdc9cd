import changing { Switch, Value, between, fixed, input }

fn with_discount(units: Value, price: Value) -> Value {
  full = units.times(price)
  units.is_at_least(fixed(100.0), "bulk").choose(full.minus(fixed(30.0)), full)
}

test "a comparison that stays the same follows one branch, and reports nothing" {
  price = fixed(2.0)
  expect "{with_discount(between("units", 10.0, 20.0), price).report()}"
    == "20 -> 40 (+20)\n  units: +20"
  expect with_discount(between("units", 100.0, 120.0), price).report().after == 210.0
}

test "a switch is reported, and its jump goes to the cause that moved the comparison" {
  report = with_discount(between("units", 80.0, 120.0), between("price", 2.0, 3.0)).report()
  expect report.before == 160.0 and report.after == 330.0 and report.change == 170.0
  expect report.contributions["price"] == 100.0 and report.contributions["units"] == 100.0 - 30.0
  expect report.switches == [Switch { name: "bulk", before: false, after: true }]
}

test "each branch is credited for its part of the way" {
  is_late = between("day", 0.0, 4.0).is_above(fixed(1.0), "late")
  cost = is_late.choose(between("express", 10.0, 18.0), between("post", 2.0, 6.0))
  expect "{cost.report()}" == """
    2 -> 18 (+16)
      day: +9
      express: +6
      post: +1
      switched "late": false -> true
    """
}

test "every relation is right on each side" {
  (a0, a1, b0, b1) = (each(0.1, 0.3), each(0.1, 0.3, 1e-30), each(0.1, 0.2), each(0.1, 0.3))
  (a, b) = (between("a", a0, a1), between("b", b0, b1))
  cases = [
    (a.is_below(b, "it"), a0 < b0, a1 < b1),
    (a.is_at_most(b, "it"), a0 <= b0, a1 <= b1),
    (a.is_equal_to(b, "it"), a0 == b0, a1 == b1),
    (a.is_at_least(b, "it"), a0 >= b0, a1 >= b1),
    (a.is_above(b, "it"), a0 > b0, a1 > b1),
  ]

  for (condition, before, after) in cases {
    report = condition.choose(fixed(1.0), fixed(0.0)).report()
    expect (report.before == 1.0) == before and (report.after == 1.0) == after
    expect report.change == report.after - report.before
    expect report.switches.size == if before == after { 0 } else { 1 }
  }
}

test "a change that's too small for a float to show still switches a comparison" {
  change = each(1e-200, 1e-17, 3e-16, 1e-11)
  grown = input("x", 1.3, change).ln().times(fixed(0.1))
  report = grown.is_above(fixed(1.3).ln().times(fixed(0.1)), "grew")
    .choose(fixed(5.0), fixed(0.0))
    .report()
  expect report.before == 0.0 and report.after == 5.0 and report.contributions["x"] == 5.0
}

test "a branch may be undefined where it isn't followed" {
  (before, after) = each((4.0, -1.0), (-1.0, 4.0), (-1.0, -2.0))
  x = between("x", before, after)
  report = x.is_above(fixed(0.0), "positive").choose(x.sqrt(), fixed(0.0)).report()
  expect report.before == max(before, 0.0).sqrt() and report.after == max(after, 0.0).sqrt()
  expect report.contributions["x"] == report.after - report.before
}

test "a guard against dividing by zero works" {
  visits = between("visits", 0.0, 8.0)
  rate = visits.is_equal_to(fixed(0.0), "idle").choose(fixed(0.0), fixed(2.0).over(visits))
  expect "{rate.report()}"
    == "0 -> 0.25 (+0.25)\n  visits: +0.25\n  switched \"idle\": true -> false"
}

test "a fault in a comparison, or in a branch that's followed, is reported" {
  x = between("x", 4.0, -1.0)
  expect x.sqrt().is_above(x, "it").choose(x, x).report() fails :after(:root_of_negative)
  expect x.is_above(fixed(0.0), "it").choose(x, x.sqrt()).report() fails :after(:root_of_negative)
}

test "a branch that's never followed contributes zero, and its switches aren't reported" {
  inner = between("y", -1.0, 1.0).is_above(fixed(0.0), "inner").choose(fixed(1.0), fixed(2.0))
  is_positive = between("x", 1.0, 2.0).is_above(fixed(0.0), "outer")
  expect "{is_positive.choose(fixed(7.0), inner).report()}" == "7 -> 7 (0)\n  x: 0\n  y: 0"
  expect is_positive.choose(inner, fixed(7.0)).report().switches.size == 1
}

test "a switch is remembered through later steps, and reported once" {
  step = between("x", -1.0, 1.0).is_above(fixed(0.0), "on").choose(fixed(2.0), fixed(1.0))
  one = fixed(1.0)
  later = each(
    step.plus(step),
    one.minus(step),
    one.times(step),
    one.over(step),
    step.exp(),
    step.is_above(fixed(9.0), "high").choose(one, one),
  )

  expect later.report().switches == [Switch { name: "on", before: false, after: true }]
}

test "numbers whose gap overflows can be compared" {
  is_above = fixed(1e308).is_above(input("x", -1e308, 1.0), "it")
  expect "{is_above.choose(fixed(1.0), fixed(0.0)).report()}" == "1 -> 1 (0)\n  x: 0"
}

test "a switch is followed even where rounding has hidden the change in its gap" {
  a = between("crash", 1e20, 1.0).times(fixed(0.1)).plus(input("still", 0.0, 0.0))
  b = between("crash", 1e20, 2.0).times(fixed(0.1))
  report = a.is_below(b, "it").choose(fixed(5.0), fixed(0.0)).report()
  expect report.after == 5.0 and report.contributions["crash"] == 5.0
  expect report.contributions["still"] == 0.0
}

test "a value that reaches its cap is credited only up to it" {
  paid = between("claim", 6.0, 14.0).min(between("cap", 8.0, 8.0), "capped")
  expect "{paid.report()}"
    == "6 -> 8 (+2)\n  claim: +2\n  cap: 0\n  switched \"capped\": false -> true"
}

test "a maximum credits each value for as long as it leads, in either order" {
  (a, b) = (between("a", 10.0, 14.0), between("b", 9.0, 17.0))
  report = each(a.max(b), b.max(a)).report()
  expect report.before == 10.0 and report.after == 17.0 and report.switches.size == 1
  expect report.contributions["a"] == 1.0 and report.contributions["b"] == 6.0
}

test "a value that meets its floor exactly doesn't switch" {
  expect between("x", 10.0, 12.0).over(fixed(3.0)).min(fixed(4.0)).report().switches.is_empty()
  expect between("x", 0.9, 0.3).max(fixed(0.3)).report().switches.is_empty()
}

test "a tiny step off a floor keeps its digits" {
  change = each(1e-40, 1e-15, 1e-9)
  floor = fixed(2.0).sqrt()
  report = floor.max(input("x", 2.0, change).sqrt()).report()
  expect report.change.is_near(change / (2.0.sqrt() + (2.0 + change).sqrt()), 1e-15 * change)
}

test "a huge fall below a floor doesn't swamp the part above it" {
  report = between("x", 5.0, -1e20).max(input("floor", 0.0, 1e-30)).report()
  expect report.contributions["x"].is_near(-5.0, 1e-14)
  expect report.contributions["floor"].is_near(1e-30, 1e-44)
}

test "an absolute value crosses zero" {
  expect "{between("x", -3.0, 5.0).abs().report()}"
    == "3 -> 5 (+2)\n  x: +2\n  switched \"abs\": true -> false"
  expect input("x", -1.0, 2.0).plus(input("y", 0.0, 1e-30)).abs().report().change == 1e-30
}

test "a branch that's wild where it isn't followed doesn't swamp the report" {
  (before, after) = each((1.0, 1e-12), (1e-12, 1.0))
  x = between("x", before, after)
  constant = fixed(each(0.0, 1e6))
  ratio = between("k", 2.0, 2.2).over(x).plus(constant)
  report = x.is_above(fixed(0.01), "large").choose(ratio, fixed(1.0).plus(constant)).report()

  // The division is followed for 99% of the way, on which 1 / x runs between 1 and 100.
  expect report.contributions["k"].is_near(0.2 * 0.99 * 50.5, 1e-9)
  expect (report.contributions["k"] + report.contributions["x"]).is_near(report.change, 1e-15)
}

test "branches that meet are credited up to where they meet" {
  report = between("rising", 0.0, 100.0).min(between("falling", 100.0, 0.0)).report()
  expect report.contributions["rising"] == 50.0 and report.contributions["falling"] == -50.0
}

// Checks both values, and that the switch is listed just if the comparison came out differently.
fn check_choice(value: Value, name: Str, before: (F64, Bool), after: (F64, Bool)) {
  report = value.report()
  expect report.before == before.0 and report.after == after.0
  expect report.change == after.0 - before.0
  switch = Switch { name, before: before.1, after: after.1 }
  expect report.switches == [switch].filter(it => it.before != it.after)
}

test "min, max and abs switch where they strictly apply, and not on just reaching the limit" {
  (x0, x1) = (each(-2.0, -0.0, 0.0, 3.0), each(-2.0, -0.0, 0.0, 3.0))
  x = between("x", x0, x1)
  check_choice(x.abs(), "abs", (x0.abs(), x0 < 0.0), (x1.abs(), x1 < 0.0))
  check_choice(x.abs("loss"), "loss", (x0.abs(), x0 < 0.0), (x1.abs(), x1 < 0.0))

  (y0, y1) = (each(-2.0, 0.0, 3.0), each(-2.0, 0.0, 3.0))
  y = between("y", y0, y1)
  check_choice(x.min(y), "min", (min(x0, y0), y0 < x0), (min(x1, y1), y1 < x1))
  check_choice(x.max(y), "max", (max(x0, y0), y0 > x0), (max(x1, y1), y1 > x1))
}

test "every relation sees a step off a tie that's too small for a float to show" {
  step = each(1e-30, 0.0, -1e-30)
  (a, b) = (input("a", 0.3, step), fixed(0.3))
  cases = [
    (a.is_below(b, "it"), false, step < 0.0),
    (a.is_at_most(b, "it"), true, step <= 0.0),
    (a.is_equal_to(b, "it"), true, step == 0.0),
    (a.is_at_least(b, "it"), true, step >= 0.0),
    (a.is_above(b, "it"), false, step > 0.0),
  ]

  for (condition, before, after) in cases {
    flag = condition.choose(fixed(1.0), fixed(0.0))
    check_choice(flag, "it", (F64(Int(before)), before), (F64(Int(after)), after))
  }
}
