// The steady split of values that miss a tie by only a few roundings.
import changing { traced_between }
import random
import ../helpers/checks { check_steady, steady }
import ../helpers/formulas { fee_under, total }

test "a tie that plain floats just miss switches where the default split has it" {
  shares = total((0.7, 0.2), (0.2, 0.3)).plus(traced_between("c", 0.1, 0.5))
  check_steady(fee_under(shares, 1.0), [("a", 0.0), ("b", -4.0), ("c", -16.0), ("fee", 5.0)])
}

test "a total that's a few roundings to either side of its threshold has a steady split" {
  balance = total((0.22999999999999762, 0.21), (0.7700000000000014, 0.79))
  expect 0.0 <= steady(fee_under(balance, 1.0)).contributions["fee"] <= 5.000001
}

// Running out of panels is what takes the time, and that ends in a refusal.
test "a near tie has a steady split, however many roundings wide it is" (seed: u32) {
  set_time_limit(120s)
  var rng = random.new(seed)
  width = 1e-13 * 2.0.pow(20.0 * rng.float())
  [a0, a1] = List.filled_by(2, _ => F64(1 + rng.below(99_999)) / 100.0) else panic("there are two")
  (first, last) = (width * (2.0 * rng.float() - 1.0), width * (2.0 * rng.float() - 1.0))
  balance = total((a0, a1), (1000.0 - a0 + first, 1000.0 - a1 + last))
  part = steady(fee_under(balance, 1000.0)).contributions["fee"]

  // The fee is charged on this much of the way, as nearly as rounding lets that be told.
  charged = (max(-first, 0.0) + max(-last, 0.0)) / (first.abs() + last.abs())
  expect part.is_near(5.0 * charged, 1e-9 + 1e-10 / (first.abs() + last.abs()))
}
