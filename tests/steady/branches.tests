// The steady split of formulas that switch, and of their jumps.
import changing { Switch, Value, fixed, sum, traced_between, traced_input }
import math { pi }
import ../helpers/checks { check_steady, steady }
import ../helpers/formulas { flag_above, if_so }

// Each charges the rate on the usage above the floor.
fn bills(usage: Value, floor: F64, rate: Value) -> List<Value> {
  excess = usage.minus(fixed(floor))
  [
    excess.max(fixed(0.0)).times(rate),
    if_so(usage.is_above(fixed(floor), "over"), excess.times(rate)),
    flag_above(usage, floor).times(excess).times(rate),
    usage.minus(usage.min(fixed(floor))).times(rate),
    excess.plus(excess.abs()).times(rate).over(fixed(2.0)),
  ]
}

test "a rate is credited for just the stretch on which it's charged, however that's written" {
  for bill in bills(traced_between("usage", 40.0, 130.0), 100.0, traced_between("rate", 2.0, 3.0)) {
    check_steady(bill, [("usage", 85.0), ("rate", 5.0)])
  }
}

test "a usage may fall, jump, and pass its floor three times" {
  usage = traced_between("base", 106.0, 32.0)
    .plus(flag_above(traced_between("day", 0.0, 10.0), 8.0).times(fixed(67.0)))
  for bill in bills(usage, 100.0, traced_between("rate", 2.0, 3.0)) {
    expect steady(bill).before == 12.0 and steady(bill).after == 0.0
    check_steady(bill, [("base", -52.17), ("day", 38.64), ("rate", 1.53)], 1e-10)
  }
}

test "a jump counts for what it moves the result by just then" {
  (price, units) = (traced_between("price", 10.0, 12.0), traced_between("units", 100.0, 150.0))
  (exchange, bonus) = (traced_between("exchange", 1.0, 1.4), fixed(500.0))
  paid = each(
    if_so(price.times(units).is_at_least(fixed(1500.0), "met"), bonus).times(exchange),
    if_so(units.is_at_least(fixed(1500.0).over(price), "met"), bonus.times(exchange)),
  )

  expect steady(paid).change == 700.0
  check_steady(paid, [("price", 201.446949), ("units", 429.215437), ("exchange", 69.337614)], 1e-6)
}

test "a cause that's pulling the other way gets none of a jump" {
  revenue = traced_between("revenue", 10_000.0, 11_000.0)
  profit = revenue.minus(traced_between("cost", 9005.0, 9995.0))
  bonus = if_so(profit.is_at_least(fixed(1000.0), "bonus"), fixed(500.0))
  expect steady(bonus).contributions.values() == [500.0, 0.0]
}

test "a switch that's undone is followed, but not listed" {
  sales = traced_between("price", 10.0, 20.0).times(traced_between("units", 100.0, 50.0))
  for commission in bills(sales, 1100.0, traced_between("rate", 0.1, 0.2)) {
    expect steady(commission).change == 0.0 and steady(commission).switches.is_empty()
    check_steady(
      commission,
      [("price", 49.938851), ("units", -50.684207), ("rate", 0.745356)],
      1e-6,
    )
  }
}

test "a comparison may switch dozens of times" {
  wave = traced_between("angle", 0.0, 90.0 * pi).sin()
  y = traced_between("y", 0.0, 1.0)
  check_steady(flag_above(wave, 0.5).times(y), [("angle", -1.0 / 3.0), ("y", 1.0 / 3.0)])
}

test "a narrow band is found, whether it takes two comparisons or one that turns back" {
  (x, y) = (traced_between("x", 0.0, 1.0), traced_between("y", 0.0, 1e6))
  band = each(
    flag_above(x, 0.3).minus(flag_above(x, 0.300001)),
    if_so(x.is_above(fixed(0.3), "in"), flag_above(x.negated(), -0.300001)),
    flag_above(x.minus(fixed(0.3)).times(fixed(0.300001).minus(x))),
  )

  check_steady(band.times(y), [("x", -1.0), ("y", 1.0)], 1e-8)
}

test "a switch within a tiny change is found, and its jump keeps its digits" {
  size = each(1e-30, 1e-15, 1e-11)
  (usage, rate) = (traced_input("usage", 100.0, 4.0 * size), traced_between("rate", 2.0, 3.0))
  for bill in bills(usage.minus(fixed(100.0)), size, rate) {
    check_steady(bill, [("usage", 7.875 * size), ("rate", 1.125 * size)])
  }

  is_late = traced_between("day", 0.0, 4.0).is_above(fixed(3.0), "late")
  price = is_late.choose(traced_input("new", 100.0, 8.0 * size), usage)
  check_steady(price, [("day", 3.0 * size), ("new", 2.0 * size), ("usage", 3.0 * size)])
}

test "a jump may come at the very start or the very end" {
  (x, y) = (traced_between("x", 0.0, 1.0), traced_between("y", 2.0, 3.0))
  check_steady(flag_above(x).times(y), [("x", 2.0), ("y", 1.0)])
  check_steady(if_so(x.is_at_least(fixed(1.0), "done"), y), [("x", 3.0), ("y", 0.0)])
  check_steady(if_so(x.is_equal_to(fixed(0.0), "idle"), y), [("x", -2.0), ("y", 0.0)])
}

test "an input that lands on a threshold switches there" {
  amount = traced_input("amount", 999.9, 0.1)
  fee = if_so(amount.is_at_least(fixed(1000.0), "reached"), traced_between("fee", 2.0, 3.0))
  expect steady(fee).switches == [Switch { name: "reached", before: false, after: true }]
  check_steady(fee, [("amount", 3.0), ("fee", 0.0)])
}

test "a branch that holds for a single instant has no effect" {
  (x, y) = (traced_between("x", -1.0, each(1.0, 2.3)), traced_between("y", 2.0, 3.0))
  is_zero = each(x.is_equal_to(fixed(0.0), "zero"), x.times(x).is_at_most(fixed(0.0), "zero"))
  check_steady(is_zero.choose(fixed(1000.0), y), [("x", 0.0), ("y", 1.0)])
}

test "a compared value may rest at its threshold" {
  (usage, rate) = (traced_between("usage", 40.0, 130.0), traced_between("rate", 2.0, 5.0))
  excess = each(usage.minus(fixed(100.0)).max(fixed(0.0)), usage.minus(usage.min(fixed(100.0))))
  check_steady(flag_above(excess).times(rate), [("usage", 4.0), ("rate", 1.0)])
}

test "two values that stay equal follow the branch that holds at a tie" {
  (a, b) = (traced_between("a", 1.0, 2.0), traced_between("b", 1.0, 2.0))
  check_steady(a.max(b), [("a", 1.0), ("b", 0.0)])
  check_steady(a.is_above(b, "ahead").choose(a, b), [("a", 0.0), ("b", 1.0)])
}

test "a compared value that jumps across hands the jump to its own causes" {
  usage = traced_between("base", 40.0, 60.0)
    .plus(flag_above(traced_between("day", 0.0, 10.0), 5.0).times(fixed(each(50.0, 67.0))))
  fee = if_so(usage.is_at_least(fixed(100.0), "over"), fixed(9.0))
  expect steady(fee).contributions.values() == [0.0, 9.0]
}

test "one comparison that's written in two ways switches at one instant" {
  end = 150.0 + F64(each(0..20)) / 7.0
  (price, units) = (traced_between("price", 10.0, 12.0), traced_between("units", 100.0, end))
  (a, b) =
    (flag_above(price.times(units), 1500.0), flag_above(units.minus(fixed(1500.0).over(price))))

  // Between two instants, this would have no value.
  check_steady(fixed(1.0).minus(a.minus(b).abs()).ln(), [("price", 0.0), ("units", 0.0)], 1e-15)
}

test "unrelated jumps at the same instant are shared as in the default split" {
  start = each(-1.0, 0.0)
  sign = each(1.0, -1.0)
  [a, b, c] = [("a", 1.0), ("b", 0.7), ("c", 3.0)].map(((cause, size)) => {
    (from, to) = (start * size, size)
    flag_above(
      if sign > 0.0 { traced_between(cause, from, to) } else { traced_between(cause, to, from) }
    )
  }) else panic("there are three")

  for value in [a.times(b).times(c), a.minus(b), sum([a, b, b]).exp(), a.over(b.plus(fixed(1.0)))] {
    for cause, amount in value.report().contributions {
      expect steady(value).contributions[cause].is_near(amount, 1e-12)
    }
  }
}

test "a choice and one inside it that switch together are shared as in the default split" {
  (from, to) = each((-1.0, 1.0), (1.0, -1.0), (0.0, 1.0), (1.0, 0.0))
  inner = flag_above(traced_between("inner", from, to)).plus(fixed(2.0))
  value = if_so(traced_between("outer", from, to).is_above(fixed(0.0), "outer"), inner)
  expect steady(value) == value.report()
}
