import changing { between, fixed, input }

test "a new value keeps its digits through a cancellation" {
  change = each(1e-5, 1e-9, 1e-13, 3e-16, 1e-20, -1e-9)
  x = input("x", 1.0, change)
  report = x.times(x).minus(fixed(1.0)).report()
  landed = if change.abs() >= 1e-9 { (1.0 + change) - 1.0 } else { change }
  for (found, step) in [(report.after, landed), (report.change, change)] {
    expected = step * (2.0 + step)
    expect found.is_near(expected, 1e-15 * expected.abs())
  }
}

test "rounding doesn't move a value against its change" {
  for i in 1..200 {
    x = input("x", 1.0 + F64(i) / 200.0, 1.3e-16)
    report = x.times(fixed(0.7)).over(x.plus(fixed(30.0))).report()
    expect report.change > 0.0 and report.after >= report.before
  }
}

test "an ordinary change gives the new value that plain floats do" {
  for i in 1..200 {
    after = F64(i) / 7.0
    report = between("x", 10.1, after).times(fixed(0.1)).over(fixed(3.0)).report()
    expect report.after == after * 0.1 / 3.0
  }
}

test "two values that arrive at the same place differ by nothing" {
  tenth = fixed(0.1)
  gap = between("x", 11.99, 12.0).times(tenth).minus(between("y", 11.98, 12.0).times(tenth))
  expect gap.report().after == 0.0
}

test "an old value that rounding has ruined doesn't ruin the new one" {
  huge = between("huge", 1e20, 0.0)
  report = huge.plus(fixed(3.0)).minus(huge).times(fixed(0.1)).report()
  expect report.after == 3.0 * 0.1
}
