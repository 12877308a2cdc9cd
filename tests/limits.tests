// Tiny changes that are measured from a limit close to the value.
import changing { Value, fixed, input }

fn payment(rate: Value) -> Value {
  one = fixed(1.0)
  fixed(200_000.0).times(rate).over(one.minus(one.plus(rate).pow(-12.0)))
}

test "a loan's payment keeps its digits as it steps off a floor" {
  paid = payment(input("rate", 0.005, 2e-12))
  alone = paid.report()
  expect fixed(alone.before).max(paid).report().change.is_near(alone.change, 1e-14 * alone.change)
}

test "a value that only just passes its floor keeps its digits" {
  (change, floor) = (1.9e-12, 1.00000000000092)
  expected = change / (1.0 + (1.0 + change).sqrt()) - (floor - 1.0)
  expect input("x", 1.0, change).sqrt().max(fixed(floor)).report().change.is_near(expected, 1e-27)
}
