// Numbers that carry a starting value and a change through a formula. They keep tiny differences
// accurate, and divide each difference among its named causes.

pub module

import ./core/report as reports
import ./core/side { Point, Side }

pub type Report = reports.Report
pub type Problem = reports.Problem
pub type Fault = side.Fault

// A number before and after a change, and what each cause contributed.
//
// No operation on a Value fails. One with no answer is remembered for just the side that it's on,
// since a later branch may not need that side. `report` fails if it's still needed at the end.
pub type Value {
  before: Side,
  after: Side,
  // This is none if a side is undefined or the change overflowed. The contributions are then zero.
  change: F64?,
  contributions: Map<Text, F64>,
}

// Returns an input that starts at `start` and moves by `change`, which may be far too small to show
// in `start + change`. Inputs that name the same cause are reported together.
pub fn input(cause: Str, start: F64, change: F64) -> Value {
  after: Side = if start.is_finite() and change.is_finite() {
    Side.of_result(Point.of_sum(start, change))
  } else {
    :undefined(:input_not_finite(cause))
  }

  new_input(cause, Side.of(start, :input_not_finite(cause)), after, change)
}

// Returns an input whose old and new values are both known.
pub fn between(cause: Str, before: F64, after: F64) -> Value {
  fault = Fault.input_not_finite(cause)
  new_input(cause, Side.of(before, fault), Side.of(after, fault), after - before)
}

fn new_input(cause: Str, take before: Side, take after: Side, change: F64) -> Value {
  is_known = before is :known(_) and after is :known(_) and change.is_finite()
  var contributions = Map<Text, F64>()
  contributions[cause] = if is_known { change } else { 0.0 }
  Value { before, after, change: if is_known { change } else { none }, contributions }
}

// Returns a constant, which has no cause.
pub fn fixed(value: F64) -> Value {
  Value {
    before: Side.of(value, :constant_not_finite),
    after: Side.of(value, :constant_not_finite),
    change: if value.is_finite() { 0.0 } else { none },
    contributions: Map(),
  }
}

// Returns the old value, the new value and each cause's contribution.
pub fn Value.report(self) -> Report fails Problem {
  before = match @before {
    :known(point) => point.value
    :undefined(fault) => fail Problem.before(fault)
  }

  after = match @after {
    :known(point) => point.value
    :undefined(fault) => fail Problem.after(fault)
  }

  change = @change else fail Problem.change_too_large
  Report { before, after, change, contributions: @contributions }
}
