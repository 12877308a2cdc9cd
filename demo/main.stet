// Three before-and-after questions, answered with the package.
import changing { Value, between, fixed, input }

// Why did a bakery's profit move? Its supplier gives a rebate from 1,000 loaves up.
fn profit() -> Value {
  loaves = between("loaves sold", 800.0, 1200.0)
  price = between("price", 4.0, 4.5)
  flour = input("flour", 1.5, 0.25)
  rent = input("rent", 900.0, 0.0)
  rebate = loaves.is_at_least(fixed(1000.0), "bulk rebate").choose(fixed(100.0), fixed(0.0))
  loaves.times(price.minus(flour)).minus(rent).plus(rebate)
}

// How many seconds a day does a clock gain when it's lifted by a millimeter? Plain floats give the
// same answer for both heights, so their difference is zero.
fn clock_day() -> Value {
  schwarzschild_radius = fixed(0.00887)
  radius = input("height", 6_371_000.0, 0.001)
  fixed(1.0).minus(schwarzschild_radius.over(radius)).sqrt().times(fixed(86_400.0))
}

// Savings grow for longer, at a lower rate.
fn savings() -> Value {
  rate = between("rate", 0.05, 0.04)
  years = between("years", 20.0, 30.0)
  fixed(1.0).plus(rate).ln().times(years).exp().times(fixed(10_000.0))
}

fn main() {
  Console.print("Profit: {profit().report()}")
  Console.print("A clock's day: {clock_day().report()}")
  Console.print("Savings: {savings().report()}")
}
