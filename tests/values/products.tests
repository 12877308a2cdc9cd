import changing { between, fixed, input }

test "the two sides of a product share their joint effect evenly" {
  // Price alone adds 2 * 100, units alone add 10 * 50, and together they add 2 * 50 more.
  revenue = between("price", 10.0, 12.0).times(between("units", 100.0, 150.0))
  expect "{revenue.report()}" == "1000 -> 1800 (+800)\n  price: +250\n  units: +550"
}

type Whole = Int where -1000 <= it <= 1000

test "each side gets its own effect and half of the joint one" (
  a: Whole,
  da: Whole,
  b: Whole,
  db: Whole,
) {
  report = input("a", F64(a), F64(da)).times(input("b", F64(b), F64(db))).report()
  joint = F64(da * db)
  expect report.contributions["a"] == F64(da * b) + joint / 2.0
  expect report.contributions["b"] == F64(a * db) + joint / 2.0
  expect report.change == F64((a + da) * (b + db) - a * b)
}

test "a quotient is split like a product with the reciprocal" {
  speed = between("distance", 8.0, 12.0).over(between("time", 2.0, 4.0))
  expect "{speed.report()}" == "4 -> 3 (-1)\n  distance: +1.5\n  time: -2.5"
}

test "round numbers stay round" {
  third = between("x", 3003.0, 3006.0).over(fixed(3.0)).minus(fixed(1000.0))
  expect "{third.report()}" == "1 -> 2 (+1)\n  x: +1"
  expect between("x", 3001.0, 3003.0).over(fixed(3.0)).minus(fixed(1000.0)).report().after == 1.0
}

test "tiny changes pass through a product and a quotient" {
  x = input("x", 3.0, 1e-40)
  y = input("y", 7.0, 1e-60)
  product = x.times(y).report()
  expect product.contributions["x"].is_near(7e-40, 1e-55)
  expect product.contributions["y"].is_near(3e-60, 1e-75)
  quotient = x.over(y).report()
  expect quotient.contributions["x"].is_near(1e-40 / 7.0, 1e-56)
  expect quotient.contributions["y"].is_near(-3e-60 / 49.0, 1e-76)
}

test "huge causes that offset each other don't spoil the total" {
  product = between("up", 1.0, 1e20).times(between("down", 1.0, 1.5e-20))
  expect product.report().change.is_near(0.5, 1e-15)
  expect product.plus(fixed(1e30)).report().change.is_near(0.5, 1e-15)
}

test "a slope may be too large for a float when its effect isn't" {
  report = fixed(1.0).over(input("x", 1e-200, 1e-300)).report()
  expect report.change.is_near(-1e100, 1e85)
}

test "a factor near the largest float has a mean" {
  expect fixed(1.5e308).times(between("x", 0.25, 0.75)).report().change == 7.5e307
}

test "a divisor may change its sign" {
  expect "{fixed(1.0).over(between("x", -2.0, 2.0)).report()}" == "-0.5 -> 0.5 (+1)\n  x: +1"
}

test "dividing by zero says where" {
  expect fixed(1.0).over(between("x", 0.0, 1.0)).report() fails :before(:division_by_zero)
  expect fixed(1.0).over(between("x", 1.0, 0.0)).report() fails :after(:division_by_zero)
}

test "a contribution that overflows is reported" {
  product = between("up", 1e-200, 1e200).times(between("down", 1e200, 1e-200))
  expect product.report() fails :change_too_large
}
