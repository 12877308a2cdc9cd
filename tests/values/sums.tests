import changing { between, fixed, input, sum }
import math
import random
import ../helpers/precise { Precise }

test "a difference credits each side with its sign" {
  profit = between("sales", 100.0, 130.0).minus(between("costs", 60.0, 70.0))
  expect "{profit.report()}" == "40 -> 60 (+20)\n  sales: +30\n  costs: -10"
  expect "{profit.negated().report()}" == "-40 -> -60 (-20)\n  sales: -30\n  costs: +10"
}

test "inputs that name the same cause are reported together" {
  costs = input("inflation", 50.0, 2.0).plus(input("inflation", 25.0, 1.0))
  expect "{costs.report()}" == "75 -> 78 (+3)\n  inflation: +3"
}

test "an input that didn't change is listed with exactly zero" {
  total = input("a", 0.1, 0.2).plus(input("still", 0.7, 0.0)).plus(input("b", 1e9, 0.3))
  expect total.report().contributions["still"] == 0.0
}

test "a tiny change comes back into view when the baseline is taken away" {
  report = input("drift", 1.0, 1e-30).minus(fixed(1.0)).report()
  expect report.before == 0.0 and report.after == 1e-30 and report.change == 1e-30
}

test "a tiny cause survives a transfer between two large ones" {
  parts = [input("out", 1000.1, -999.3), input("fee", 0.0, 1e-30), input("in", 0.2, 999.3)]
  report = sum(parts).report()
  expect report.change == 1e-30 and report.contributions["fee"] == 1e-30
}

test "a tiny cause survives a large one that's added and taken away" {
  large = between("large", 1000.0, 0.5)
  report = large.plus(input("tiny", 0.1, 1e-30)).minus(large).report()
  expect report.change == 1e-30 and report.contributions["large"] == 0.0
}

test "two huge changes that nearly cancel leave the right difference" {
  gap = between("crash", 1e20, 1.0).minus(between("crash", 1e20, 2.0))
  expect "{gap.report()}" == "0 -> -1 (-1)\n  crash: -1"
}

test "a sum of nothing is zero" { expect "{sum([]).report()}" == "0 -> 0 (0)" }

test "a sum keeps thousands of causes apart, in order" {
  report = sum(List.filled_by(3000, i => input("shop {i}", 1.0, F64(i)))).report()
  expect report.before == 3000.0 and report.change == 4_498_500.0
  expect report.contributions.values() == List.filled_by(3000, i => F64(i))
}

test "a sum that overflows says where" {
  huge = fixed(1e308)
  expect huge.plus(between("x", 1e308, 0.0)).report() fails :before(:overflow)
  expect huge.plus(between("x", 0.0, 1e308)).report() fails :after(:overflow)
  swing = between("x", -6e307, 6e307)
  expect swing.plus(swing).report() fails :change_too_large
}

test "a bad input is remembered through later steps" {
  bad = input("x", 1.0, F64.nan())
  expect fixed(1.0).minus(bad).plus(fixed(2.0)).report() fails :after(:input_not_finite("x"))
}

test "a tiny change from zero isn't swallowed by a large one" {
  (large, tiny) = (between("large", 0.5, 1.0), input("tiny", 0.0, 1e-30))
  expect large.plus(tiny).minus(fixed(1.0)).report().after == 1e-30
  expect tiny.minus(large).plus(fixed(1.0)).report().after == 1e-30
}

// The proof that contributions add up takes this for granted.
test "an exact sum is the float nearest to the true one" (seed: u32) {
  var rng = random.new(seed), truth = Precise(0.0)
  drawn = List.filled_by(8, _ => (rng.float() - 0.5).ldexp(rng.below(200) - 100))
  terms = drawn + drawn[..rng.below(8)].map(term => -term)
  for term in terms { truth = truth.plus(Precise(term)) }

  expect math.exact_sum(terms) == truth.float()
}
