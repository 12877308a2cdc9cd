import system { FakeLog, FakeStdout }

test "the demo prints the bakery's report" {
  var stdout = FakeStdout.new()
  code = with Console = edit stdout, Log = FakeLog.new() { main() }
  expect code == 0
  expect stdout.out.utf8_lossy().starts_with("""
    Profit: 1100 -> 2500 (+1400)
      loaves sold: +1150
      price: +500
      flour: -250
      rent: 0
      switched "bulk rebate": false -> true
    """)
}

// The expected numbers are from mpmath, at 300 bits.
test "the clock and the savings agree with another program" {
  expect clock_day().report().change.is_near(9.44043826863603372e-15, 1e-29)
  expect savings().report().change.is_near(5900.9980488311784731, 1e-10)
}
