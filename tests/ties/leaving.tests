// The steady split of values that start at a tie, and are slow to leave it.
import changing { Value, fixed, traced_between }
import random
import ../helpers/checks { check_steady, steady }
import ../helpers/formulas { comparisons }

// Returns |min(v * y / 100, y) - 1|, where y starts at zero and v at 100.
fn distance_from_one(v_end: F64, y_end: F64) -> Value {
  (v, y) = (traced_between("v", 100.0, v_end), traced_between("y", 0.0, y_end))
  v.times(y).over(fixed(100.0)).min(y).minus(fixed(1.0)).abs()
}

test "a comparison may be slow to leave a tie, shortly before another one switches" {
  value = distance_from_one(90.0, 176.67)
  expect steady(value).before == 1.0 and steady(value).after.is_near(158.003, 1e-9)
  check_steady(value, [("v", -8.832933), ("y", 165.835933)], 1e-6)
}

test "two values that start together, at the same pace, have a steady split" (seed: u32) {
  set_time_limit(120s)
  var rng = random.new(seed)
  for _ in 0..10 {
    (fall, y_end) = (F64(1 + rng.below(40)), F64(200 + rng.below(50_000)) / 100.0)

    // The product passes 1 at this instant. Up to there, what v takes off it adds to the distance.
    steepness = fall / 100.0 * y_end
    at = 2.0 / (y_end + (y_end * y_end - 4.0 * steepness).sqrt())
    part = steepness * (at * at - 0.5)
    value = distance_from_one(100.0 - fall, y_end)
    check_steady(value, [("v", part), ("y", value.report().change - part)])
  }
}

test "a choice that's slow to leave a tie may bring another comparison to one" {
  (start, end) = (F64(each(1..5)), F64(each(5..9)))
  (x, y) = (traced_between("x", 0.0, 3.0), traced_between("y", start, end))
  chosen = x.times(y).is_above(x.times(fixed(start)), "grew").choose(y, fixed(11.0))

  // It's 11 at the start, and then follows y, which is above its own start from there on.
  (condition, holds) = comparisons(chosen, fixed(start), 1.0)[each(0..5)]
  paid = condition.choose(traced_between("k", 15.0, 20.0), fixed(0.0))
  check_steady(paid, [("x", 0.0), ("y", 0.0), ("k", if holds { 5.0 } else { 0.0 })])
}
