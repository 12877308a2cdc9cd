// Numbers that carry a starting value and a change through a formula. They keep tiny differences
// accurate, and divide each difference among its named causes.

pub module

part branches, cuts, operations, steady

import ./core/default/course { Course, Credit, Jump, Shape, Turn, follow_branch, kept_branch }
import ./core/default/crossing { doubles_back, find_crossing, find_reach }
import ./core/default/way { Instant, Stretch, cuts_around, whole_way }
import ./core/report as reports
import ./core/rounded/figures
import ./core/steady/journey { travel }
import ./core/steady/tape { Tape }
import ./core/steady/trace { Ends, Origin, Trace }
import ./core/value/balance
import ./core/value/curve { Curve }
import ./core/value/operator { Operator }
import ./core/value/plain { Plain }
import ./core/value/side { Point, Side }
import ./core/value/sides { Sides }
import ./core/value/slope { Slope }
import ./core/value/span { Span }
import ./core/value/split { Degree, Split, Tally }
import ./core/value/unrounded { Unrounded }

pub type Decimals = figures.Decimals

pub type Report = reports.Report
pub type RoundedReport = reports.RoundedReport
pub type Switch = reports.Switch
pub type Problem = reports.Problem
pub type Refusal = reports.Refusal
pub type RoundingProblem = figures.RoundingProblem
pub type Fault = side.Fault

// A number before and after a change, and what each cause contributed.
//
// No operation on a Value fails. One with no answer is remembered for just the side that it's on,
// since a later branch may not need that side. `report` fails if it's still needed at the end.
pub type Value {
  before: Side,
  after: Side,
  // This is none if no input was rounded as it landed.
  unrounded: Unrounded? = none,
  plain: Plain,
  split: Frozen<Split>,
  switches: Set<Switch> = Set(),
  // This is none if the value moves steadily, since the rest then says all about its course.
  nonlinear: Frozen<Course>? = none,
  // This is none unless an input was traced, so that only the steady split pays for it.
  trace: Frozen<Trace>? = none,
}
  claim @before.is_finite() and @after.is_finite() and @split.is_finite()
  claim @split.adds_up()

// The cause contributes exactly zero to this value, and to any that's made from only such values.
pub spec fn Value.owes_nothing_to(self, cause: Text) -> Bool {
  @split.spares(cause)
    and (if @nonlinear is some(known) { known.spares(cause) })
    and (if @trace is some(known) { known.spares(cause) })
}

// Whether this value's report lists the switch.
pub spec fn Value.lists(self, switch: Switch) -> Bool { @switches.has(switch) }

// Returns an input that starts at `start` and moves by `change`, which may be far too small to show
// in `start + change`. Inputs that name the same cause are reported together.
//
// If the change is at least a billionth of the start in size, the input lands where plain floats
// put `start + change`. A smaller one is added exactly.
pub fn input(cause: Str, start: F64, change: F64) -> Value {
  exact = Point.of_sum(start, change)
  is_rounded = not exact.is_exact and change.abs() >= start.abs() / 1e9
  after: Side = if start.is_finite() and change.is_finite() {
    Side.of_result(if is_rounded { Point { value: exact.value } } else { exact })
  } else {
    :undefined(:input_not_finite(cause))
  }

  Value {
    ..new_input(cause, Side.of(start, :input_not_finite(cause)), after, change),
    unrounded: if is_rounded {
      Unrounded { point: exact, overshoot: (exact.value - start) - change }
    } else {
      none
    },
  }
}

// Returns an input whose old and new values are both known.
pub fn between(cause: Str, before: F64, after: F64) -> Value {
  fault = Fault.input_not_finite(cause)
  new_input(cause, Side.of(before, fault), Side.of(after, fault), after - before)
}

fn new_input(cause: Str, take before: Side, take after: Side, change: F64) -> Value {
  proved require before.is_finite() and after.is_finite()

  is_known = before is :known(_) and after is :known(_) and change.is_finite()
  split = Split.of_input(cause, if is_known { change } else { none })
  plain = Plain.of_input(before.value() else F64.nan(), after.value() else F64.nan(), change)
  Value { before, after, plain, split: Frozen.of(split) }
}

// Returns a constant, which has no cause.
pub fn fixed(value: F64) -> Value {
  split = Split { change: if value.is_finite() { 0.0 } else { none }, contributions: Map() }
  Value {
    before: Side.of(value, :constant_not_finite),
    after: Side.of(value, :constant_not_finite),
    plain: Plain.of_constant(value),
    split: Frozen.of(split),
  }
}

// Returns the old value, the new value and each cause's contribution.
pub fn Value.report(self) -> Report fails Problem {
  claim if succeeds {
    result.before.is_finite()
      and result.after.is_finite()
      and result.change.is_finite()
      and every _, amount in result.contributions { amount.is_finite() }
  }

  claim succeeds == (@before is :known(_) and @after is :known(_) and @split.change is not none)
  claim if succeeds {
    identical(some(result.before), @before.value())
      and identical(some(result.after), @after.value())
  }

  claim if succeeds {
    identical(some(result.change), @split.change)
      and identical(result.contributions, @split.contributions)
  }

  claim if succeeds { balance.adds_up(result.contributions, result.change) }
  claim if succeeds {
    every switch: Switch { result.switches.has(switch) == @lists(switch) }
  }

  claim if succeeds {
    every cause: Text {
      if @owes_nothing_to(cause) { (result.contributions.get(cause) else 0.0) == 0.0 }
    }
  }

  before = match @before {
    :known(point) => point.value
    :undefined(fault) => fail Problem.before(fault)
  }

  after = match @after {
    :known(point) => point.value
    :undefined(fault) => fail Problem.after(fault)
  }

  change = @split.change else fail Problem.change_too_large
  Report { before, after, change, contributions: @split.contributions, switches: @switches.keys() }
}

pub fn Value.plus(self, other: Value) -> Value { @combine(:plus, other) }

pub fn Value.minus(self, other: Value) -> Value { @combine(:minus, other) }

pub fn Value.negated(self) -> Value { fixed(0.0).minus(self) }

// Adds the values in pairs, then those sums in pairs, and so on. That takes n log n steps for n
// causes, where a loop over `plus` would take n squared.
// allow(deep-input): each level halves the list
pub fn sum(values: [Value]) -> Value {
  claim terminates
  claim every switch: Switch {
    result.lists(switch) == any value in values { value.lists(switch) }
  }

  claim every cause: Text {
    if (every value in values { value.owes_nothing_to(cause) }) { result.owes_nothing_to(cause) }
  }

  if values.is_empty() { return fixed(0.0) }
  if values.size == 1 { return values[0] }
  half = values.size / 2
  sum(values[..half]).plus(sum(values[half..]))
}

// Each side's change is weighted by the mean of the other side's old and new values. That gives
// each of them half of their joint effect.
pub fn Value.times(self, other: Value) -> Value {
  claim every cause: Text {
    if @owes_nothing_to(cause) and other.owes_nothing_to(cause) { result.owes_nothing_to(cause) }
  }

  @combine(:times, other).cut_at_jumps(self, other)
}

// Divides the change as a product with the reciprocal of `divisor` would.
pub fn Value.over(self, divisor: Value) -> Value {
  @combine(:over, divisor).cut_at_jumps(self, divisor)
}

pub fn Value.sqrt(self) -> Value { @through(:sqrt) }

pub fn Value.cbrt(self) -> Value { @through(:cbrt) }

// A negative number needs a whole exponent. For an exponent that changes too, write
// `base.ln().times(exponent).exp()`.
pub fn Value.pow(self, exponent: F64) -> Value { @through(:power(exponent)) }

pub fn Value.exp(self) -> Value { @through(:exp) }

pub fn Value.ln(self) -> Value { @through(:ln) }

pub fn Value.log10(self) -> Value { @through(:log10) }

// The angle is in radians.
pub fn Value.sin(self) -> Value { @through(:sin) }

pub fn Value.cos(self) -> Value { @through(:cos) }
