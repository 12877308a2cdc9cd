// Values that are equal both before and after, while their inputs move, in both splits.
import changing { Report, Switch, Value, fixed, sum, traced_between, traced_input }
import random
import ../helpers/checks { check_steady, largest, steady }
import ../helpers/drawing { drawn }
import ../helpers/drawn_ties { plain_ties }
import ../helpers/formulas { comparisons, fee_under, total }

fn both_splits(value: Value) -> List<Report> { [value.report(), steady(value)] }

// Checks that both splits stay at this amount, with no switch and nothing credited.
fn check_stays(value: Value, amount: F64) {
  for report in both_splits(value) {
    expect report.before == amount and report.after == amount and report.change == 0.0
    expect report.switches.is_empty() and report.contributions.all((_, part) => part == 0.0)
  }
}

test "a loan that stays at just 80% of a house's value keeps its fee waived" {
  loan = traced_between("loan", 80_000.0, 120_000.0)
  ratio = loan.over(traced_between("value", 100_000.0, 150_000.0))
  check_stays(ratio.is_at_most(fixed(0.8), "low").choose(fixed(0.0), fixed(1200.0)), 0.0)
}

// It's waived from 1,000 up.
fn fixed_fee(balance: Value) -> Value {
  balance.is_at_least(fixed(1000.0), "waived").choose(fixed(0.0), fixed(25.0))
}

test "amounts that keep their total keep a fee waived" {
  check_stays(fixed_fee(total((8.4, 248.73), (991.6, 751.27))), 0.0)
}

test "amounts that lose a cent of their total are charged the fee" {
  for report in both_splits(fixed_fee(total((8.4, 248.73), (991.6, 751.26)))) {
    expect report.before == 0.0 and report.after == 25.0
    expect report.contributions.values() == [0.0, 25.0]
    expect report.switches == [Switch { name: "waived", before: true, after: false }]
  }
}

test "shares that add up to one stay equal to one" {
  shares = total((0.5, 0.7), (0.5, 0.3), each(false, true))
  check_stays(shares.is_equal_to(fixed(1.0), "whole").choose(fixed(100.0), fixed(0.0)), 100.0)
}

test "what's left of a total that's all shared out has a root" {
  check_stays(fixed(1.0).minus(total((0.7, 0.2), (0.3, 0.8), each(false, true))).sqrt(), 0.0)
}

test "a change that plain floats don't show still counts, if nothing offsets it" {
  (value, limit) = each(
    (traced_input("x", 100.0, 1e-20), 100.0),
    (fixed(1e20).plus(traced_between("x", 0.0, 1.0)), 1e20),
    (fixed(1000.0).plus(traced_between("x", 0.1, 0.10000000000000002)), 1000.1),
  )

  for report in both_splits(value.is_above(fixed(limit), "above").choose(fixed(1.0), fixed(0.0))) {
    expect report.switches == [Switch { name: "above", before: false, after: true }]
    expect report.contributions["x"] == 1.0
  }
}

test "values that are equal before and after are parted by a real change, and by nothing else" (
  seed: u32,
) {
  for tiny in [0.0, 1e-20, -1e-20, -1e-200] {
    for tie in plain_ties(seed, tiny) {
      (a, b) = (tie.left.value, tie.right.value)
      at_tie = comparisons(a, b, 0.0)
      for i, (condition, holds) in comparisons(a, b, tiny) {
        report = condition.choose(fixed(1.0), fixed(0.0)).report()
        expect (report.before == 1.0) == at_tie[i].1 and (report.after == 1.0) == holds
        expect report.switches.is_empty() == (holds == at_tie[i].1)
      }
    }
  }
}

test "values that are equal before and after have nothing between them" (seed: u32) {
  for tie in plain_ties(seed) {
    (a, b) = (tie.left.value, tie.right.value)
    for gap in [a.minus(b), b.minus(a)] {
      root = gap.sqrt().report()
      expect root.after == 0.0 and root.contributions.all((_, part) => part == 0.0)
      expect fixed(1.0).over(gap).report() fails :before(:division_by_zero)
    }
  }
}

test "a fee that's waived all the way isn't credited" {
  fee = fee_under(total((18.93, 46.5), (981.07, 953.5)), 1000.0)
  expect steady(fee).before == 0.0 and steady(fee).after == 0.0
  check_steady(fee, [("a", 0.0), ("b", 0.0), ("fee", 0.0)])
}

test "a payment that's made all the way is credited in full" {
  is_whole = total((0.59, 0.6), (0.41, 0.4)).is_equal_to(fixed(1.0), "whole")
  paid = is_whole.choose(traced_between("k", 15.0, 20.0), fixed(0.0))
  check_steady(paid, [("a", 0.0), ("b", 0.0), ("k", 5.0)])
}

test "values that are tied at both ends follow their branches if they really part on the way" {
  product = traced_between("x", 1.0, 2.0).times(traced_between("y", 2.0, 1.0))
  paid = product.is_at_most(fixed(2.0), "low").choose(traced_between("k", 10.0, 20.0), fixed(0.0))
  expect steady(paid).before == 10.0 and steady(paid).after == 20.0
  check_steady(paid, [("x", -10.0), ("y", 20.0), ("k", 0.0)])
}

test "a lasting tie follows its own branch, unless a tiny cause parts it" (seed: u32) {
  set_time_limit(120s)
  (yes, no) = (traced_between("yes", 15.0, 20.0), traced_between("no", 3.0, 4.0))

  // Another switch cuts the way, so that the tie has to last beyond an instant of its own.
  other = traced_between("other", 0.0, 1.0).max(fixed(F64(seed % 97) / 97.0))
  tiny = [0.0, 0.0, 1e-20, -1e-40][seed % 4]
  for tie in plain_ties(seed, tiny) {
    (condition, holds) = comparisons(tie.left.value, tie.right.value, tiny)[seed % 5]
    parts = steady(condition.choose(yes, no).plus(other)).contributions
    expect parts["yes"].is_near(if holds { 5.0 } else { 0.0 }, 1e-9)
    expect parts["no"].is_near(if holds { 0.0 } else { 1.0 }, 1e-9)
    if tiny == 0.0 {
      expect parts.all((cause, part) => part == 0.0 or cause is "yes" | "no" | "other")
    }
  }
}

test "the causes that offset each other in a lasting tie keep their parts" (seed: u32) {
  set_time_limit(120s)
  for tie in plain_ties(seed) {
    (a, b) = (tie.left.value, tie.right.value)
    alone = steady(a).contributions
    allowed =
      1e-9 * largest(alone.values()) + 1e-13 * max(tie.left.before.abs(), tie.left.after.abs())
    for cause, part in steady(a.max(b)).contributions {
      expect part.is_near(alone.get(cause) else 0.0, allowed)
    }

    expect steady(a.minus(b).sqrt()).contributions.all((_, part) => part == 0.0)
  }
}

fn lines(count: Size) -> Value {
  var rng = random.new(1)
  exchange = traced_between("exchange", 1.0, 1.4)
  sum(List.filled_by(count, i => {
    price = drawn(edit rng, "price {i}", 1.0, 10.0, :traced)
    units = drawn(edit rng, "units {i}", 1.0, 100.0, :traced)
    price.times(units).times(exchange)
  }))
}

test "a fee that's waived all the way leaves the split of 1,000 lines as it is" {
  fee = fee_under(total((92.44, 50.5), (907.56, 949.5)), 1000.0)
  alone = steady(lines(1000)).contributions.map((cause, part) => (cause, part))
  parts = steady(lines(1000).plus(fee)).contributions
  expect [parts["a"], parts["b"], parts["fee"]] == [0.0, 0.0, 0.0]
  for (cause, part) in alone { expect parts[cause].is_near(part, 1e-8) }
}
