// The steady split of values that are tied at both ends, or nearly so.
import changing { Value, fixed, sum, traced_between }
import random
import ./helpers/checks { check_steady, largest, steady }
import ./helpers/drawing { drawn }
import ./helpers/drawn_ties { plain_ties }
import ./helpers/formulas { comparisons, fee_under, total }

test "a fee that's waived all the way isn't credited" {
  fee = fee_under(total((18.93, 46.5), (981.07, 953.5)), 1000.0)
  expect steady(fee).before == 0.0 and steady(fee).after == 0.0
  check_steady(fee, [("a", 0.0), ("b", 0.0), ("fee", 0.0)])
}

test "a payment that's made all the way is credited in full" {
  is_whole = total((0.59, 0.6), (0.41, 0.4)).is_equal_to(fixed(1.0), "whole")
  paid = is_whole.choose(traced_between("k", 15.0, 20.0), fixed(0.0))
  check_steady(paid, [("a", 0.0), ("b", 0.0), ("k", 5.0)])
}

test "values that are tied at both ends follow their branches if they really part on the way" {
  product = traced_between("x", 1.0, 2.0).times(traced_between("y", 2.0, 1.0))
  paid = product.is_at_most(fixed(2.0), "low").choose(traced_between("k", 10.0, 20.0), fixed(0.0))
  expect steady(paid).before == 10.0 and steady(paid).after == 20.0
  check_steady(paid, [("x", -10.0), ("y", 20.0), ("k", 0.0)])
}

test "a lasting tie follows its own branch, unless a tiny cause parts it" (seed: u32) {
  set_time_limit(120s)
  (yes, no) = (traced_between("yes", 15.0, 20.0), traced_between("no", 3.0, 4.0))

  // Another switch cuts the way, so that the tie has to last beyond an instant of its own.
  other = traced_between("other", 0.0, 1.0).max(fixed(F64(seed % 97) / 97.0))
  tiny = [0.0, 0.0, 1e-20, -1e-40][seed % 4]
  for tie in plain_ties(seed, tiny) {
    (condition, holds) = comparisons(tie.left.value, tie.right.value, tiny)[seed % 5]
    parts = steady(condition.choose(yes, no).plus(other)).contributions
    expect parts["yes"].is_near(if holds { 5.0 } else { 0.0 }, 1e-9)
    expect parts["no"].is_near(if holds { 0.0 } else { 1.0 }, 1e-9)
    if tiny == 0.0 {
      expect parts.all((cause, part) => part == 0.0 or cause is "yes" | "no" | "other")
    }
  }
}

test "the causes that offset each other in a lasting tie keep their parts" (seed: u32) {
  set_time_limit(120s)
  for tie in plain_ties(seed) {
    (a, b) = (tie.left.value, tie.right.value)
    alone = steady(a).contributions
    allowed =
      1e-9 * largest(alone.values()) + 1e-13 * max(tie.left.before.abs(), tie.left.after.abs())
    for cause, part in steady(a.max(b)).contributions {
      expect part.is_near(alone.get(cause) else 0.0, allowed)
    }

    expect steady(a.minus(b).sqrt()).contributions.all((_, part) => part == 0.0)
  }
}

fn lines(count: Size) -> Value {
  var rng = random.new(1)
  exchange = traced_between("exchange", 1.0, 1.4)
  sum(List.filled_by(count, i => {
    price = drawn(edit rng, "price {i}", 1.0, 10.0, :traced)
    units = drawn(edit rng, "units {i}", 1.0, 100.0, :traced)
    price.times(units).times(exchange)
  }))
}

test "a fee that's waived all the way leaves the split of 1,000 lines as it is" {
  fee = fee_under(total((92.44, 50.5), (907.56, 949.5)), 1000.0)
  alone = steady(lines(1000)).contributions.map((cause, part) => (cause, part))
  parts = steady(lines(1000).plus(fee)).contributions
  expect [parts["a"], parts["b"], parts["fee"]] == [0.0, 0.0, 0.0]
  for (cause, part) in alone { expect parts[cause].is_near(part, 1e-8) }
}

test "a tie that plain floats just miss switches where the default split has it" {
  shares = total((0.7, 0.2), (0.2, 0.3)).plus(traced_between("c", 0.1, 0.5))
  check_steady(fee_under(shares, 1.0), [("a", 0.0), ("b", -4.0), ("c", -16.0), ("fee", 5.0)])
}

test "a total that's a few roundings to either side of its threshold has a steady split" {
  balance = total((0.22999999999999762, 0.21), (0.7700000000000014, 0.79))
  expect 0.0 <= steady(fee_under(balance, 1.0)).contributions["fee"] <= 5.000001
}

// Running out of panels is what takes the time, and that ends in a refusal.
test "a near tie has a steady split, however many roundings wide it is" (seed: u32) {
  set_time_limit(120s)
  var rng = random.new(seed)
  width = 1e-13 * 2.0.pow(20.0 * rng.float())
  [a0, a1] = List.filled_by(2, _ => F64(1 + rng.below(99_999)) / 100.0) else panic("there are two")
  (first, last) = (width * (2.0 * rng.float() - 1.0), width * (2.0 * rng.float() - 1.0))
  balance = total((a0, a1), (1000.0 - a0 + first, 1000.0 - a1 + last))
  part = steady(fee_under(balance, 1000.0)).contributions["fee"]

  // The fee is charged on this much of the way, as nearly as rounding lets that be told.
  charged = (max(-first, 0.0) + max(-last, 0.0)) / (first.abs() + last.abs())
  expect part.is_near(5.0 * charged, 1e-9 + 1e-10 / (first.abs() + last.abs()))
}

// Returns |min(v * y / 100, y) - 1|, where y starts at zero and v at 100.
fn distance_from_one(v_end: F64, y_end: F64) -> Value {
  (v, y) = (traced_between("v", 100.0, v_end), traced_between("y", 0.0, y_end))
  v.times(y).over(fixed(100.0)).min(y).minus(fixed(1.0)).abs()
}

test "a comparison may be slow to leave a tie, shortly before another one switches" {
  value = distance_from_one(90.0, 176.67)
  expect steady(value).before == 1.0 and steady(value).after.is_near(158.003, 1e-9)
  check_steady(value, [("v", -8.832933), ("y", 165.835933)], 1e-6)
}

test "two values that start together, at the same pace, have a steady split" (seed: u32) {
  set_time_limit(120s)
  var rng = random.new(seed)
  for _ in 0..10 {
    (fall, y_end) = (F64(1 + rng.below(40)), F64(200 + rng.below(50_000)) / 100.0)

    // The product passes 1 at this instant. Up to there, what v takes off it adds to the distance.
    steepness = fall / 100.0 * y_end
    at = 2.0 / (y_end + (y_end * y_end - 4.0 * steepness).sqrt())
    part = steepness * (at * at - 0.5)
    value = distance_from_one(100.0 - fall, y_end)
    check_steady(value, [("v", part), ("y", value.report().change - part)])
  }
}

test "a choice that's slow to leave a tie may bring another comparison to one" {
  (start, end) = (F64(each(1..5)), F64(each(5..9)))
  (x, y) = (traced_between("x", 0.0, 3.0), traced_between("y", start, end))
  chosen = x.times(y).is_above(x.times(fixed(start)), "grew").choose(y, fixed(11.0))

  // It's 11 at the start, and then follows y, which is above its own start from there on.
  (condition, holds) = comparisons(chosen, fixed(start), 1.0)[each(0..5)]
  paid = condition.choose(traced_between("k", 15.0, 20.0), fixed(0.0))
  check_steady(paid, [("x", 0.0), ("y", 0.0), ("k", if holds { 5.0 } else { 0.0 })])
}
