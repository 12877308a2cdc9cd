// Checks on a report of either split.
import changing { Report, Value }
import math

pub fn largest(amounts: [F64]) -> F64 { amounts.map(amount => amount.abs()).max() else 0.0 }

// Checks the rules that hold for every report. A cause named "still" is one that didn't change.
pub fn check_rules(report: Report) {
  amounts = report.contributions.values()
  expect [report.before, report.after, report.change].all(x => x.is_finite())
  expect amounts.all(amount => amount.is_finite())
  expect (report.contributions.get("still") else 0.0) == 0.0

  leftover = math.exact_sum(amounts + [-report.change])
  expect leftover.abs() <= F64.epsilon() * max(largest(amounts), report.change.abs())
}

pub fn check_split(report: Report, expected: [(Str, F64)]) {
  expect report.contributions.size == expected.size
  for (cause, amount) in expected {
    expect report.contributions[cause].is_near(amount, 1e-14 * amount.abs())
  }
}

// Returns the steady report, once it's been checked against the rules that always hold.
pub fn steady(value: Value) -> Report {
  (report, default) = (value.steady_report(), value.report())
  expect Report { ..report, contributions: default.contributions } == default
  expect report.contributions.keys() == default.contributions.keys()
  check_rules(report)
  report
}

// The tolerance is a billionth of the largest contribution, unless it's given.
pub fn check_steady(value: Value, expected: [(Str, F64)], tolerance: F64? = none) {
  report = steady(value)
  allowed = tolerance else (1e-9 * largest(expected.map(pair => pair.1)))
  expect report.contributions.size == expected.size
  for (cause, amount) in expected { expect report.contributions[cause].is_near(amount, allowed) }
}

// Returns the text of a value's problem, or "none" if it has a report.
pub fn problem_with(value: Value) -> Text {
  _ = value.report() catch problem { return "{problem}" }
  "none"
}
