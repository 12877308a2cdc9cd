// Values that are equal both before and after, while their inputs move.
import changing { Report, Switch, Value, fixed, traced_between, traced_input }
import ./helpers/checks { steady }
import ./helpers/formulas { total }

fn both_splits(value: Value) -> List<Report> { [value.report(), steady(value)] }

// Checks that both splits stay at this amount, with no switch and nothing credited.
fn check_stays(value: Value, amount: F64) {
  for report in both_splits(value) {
    expect report.before == amount and report.after == amount and report.change == 0.0
    expect report.switches.is_empty() and report.contributions.all((_, part) => part == 0.0)
  }
}

test "a loan that stays at just 80% of a house's value keeps its fee waived" {
  loan = traced_between("loan", 80_000.0, 120_000.0)
  ratio = loan.over(traced_between("value", 100_000.0, 150_000.0))
  check_stays(ratio.is_at_most(fixed(0.8), "low").choose(fixed(0.0), fixed(1200.0)), 0.0)
}

// It's waived from 1,000 up.
fn fixed_fee(balance: Value) -> Value {
  balance.is_at_least(fixed(1000.0), "waived").choose(fixed(0.0), fixed(25.0))
}

test "amounts that keep their total keep a fee waived" {
  check_stays(fixed_fee(total((8.4, 248.73), (991.6, 751.27))), 0.0)
}

test "amounts that lose a cent of their total are charged the fee" {
  for report in both_splits(fixed_fee(total((8.4, 248.73), (991.6, 751.26)))) {
    expect report.before == 0.0 and report.after == 25.0
    expect report.contributions.values() == [0.0, 25.0]
    expect report.switches == [Switch { name: "waived", before: true, after: false }]
  }
}

test "shares that add up to one stay equal to one" {
  shares = total((0.5, 0.7), (0.5, 0.3), each(false, true))
  check_stays(shares.is_equal_to(fixed(1.0), "whole").choose(fixed(100.0), fixed(0.0)), 100.0)
}

test "what's left of a total that's all shared out has a root" {
  check_stays(fixed(1.0).minus(total((0.7, 0.2), (0.3, 0.8), each(false, true))).sqrt(), 0.0)
}

test "a change that plain floats don't show still counts, if nothing offsets it" {
  (value, limit) = each(
    (traced_input("x", 100.0, 1e-20), 100.0),
    (fixed(1e20).plus(traced_between("x", 0.0, 1.0)), 1e20),
    (fixed(1000.0).plus(traced_between("x", 0.1, 0.10000000000000002)), 1000.1),
  )

  for report in both_splits(value.is_above(fixed(limit), "above").choose(fixed(1.0), fixed(0.0))) {
    expect report.switches == [Switch { name: "above", before: false, after: true }]
    expect report.contributions["x"] == 1.0
  }
}
