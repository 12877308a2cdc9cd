// One step of a formula at one instant of the way.
//
// It's worked out from its operands, and also as a shift from its anchor, which is the same step at
// an instant nearby. Whichever rounds less is kept. So a tiny change keeps its digits, and so does
// a value that's just leaving zero, while a huge change doesn't spoil a small result.
import ../../value/curve { Curve }
import ../../value/floats { rounding_unit, scaled }
import ../../value/operator { Operator }
import ../../value/side { Point }
import ../trace { Ends }

// Stands for `value + residue`. The value is NaN if there's none.
pub data Spot {
  value: F64,
  residue: F64 = 0.0,
  // How far it is above its anchor.
  shift: F64 = 0.0,
  // Roughly how much rounding has gathered since the anchor.
  error: F64 = 0.0,
  // How much it would change over the whole way, at the speed that it has here.
  pace: F64 = 0.0,
  // Its derivatives by its first and second operands.
  slopes: (F64, F64) = (0.0, 0.0),
  // The size of what may have canceled to give it.
  bulk: F64 = 0.0,
}

// How many times its error a spot may be off by, since that counts only its worse operand's.
pub const spot_margin = 4.0

// A change that's under this fraction of its start has three digits or more that the new value
// lacks. Any larger one is left out, so that the end is just what the default report has.
const small_change = 1.0 / 1024.0

// Returns the anchor for a step at the end of the way.
pub fn Spot.at_end(ends: Ends) -> Spot {
  if not (ends.change.abs() < small_change * ends.before.abs()) {
    return Spot { value: ends.after }
  }

  point = Point.of_sum(ends.before, ends.change)
  Spot { value: point.value, residue: point.residue }
}

pub fn Spot.has_value(self) -> Bool { not @value.is_nan() }

pub fn Spot.above(self, other: Spot) -> F64 { (@value - other.value) + (@residue - other.residue) }

pub fn branch_for(gap: Spot, branches: [Size; 3]) -> Size? {
  if not gap.has_value() { return none }
  branches[if gap.value < 0.0 { 0 } else if gap.value == 0.0 { 1 } else { 2 }]
}

// If `lean` isn't zero, a comparison that's at a tie goes the way that it's heading in that
// direction.
pub fn branch_heading(gap: Spot, lean: F64, branches: [Size; 3]) -> Size? {
  branch_for(if gap.value == 0.0 { Spot { value: scaled(lean, gap.pace) } } else { gap }, branches)
}

// These four are called on a step's anchor, and return the step at another instant.

// The input has moved on by `offset`, which is a part of the way and may be negative.
pub fn Spot.as_input(self, change: F64, offset: F64) -> Spot {
  shift = offset * change
  Spot {
    ..@shifted(Working.of(shift, shift.abs())),
    pace: change,
    bulk: min(@value.abs(), change.abs()),
  }
}

pub fn Spot.as_operation(self, operator: Operator, a_anchor: F64, a: Spot, b: Spot) -> Spot {
  match operator {
    :plus | :minus => {
      sign = if operator == :plus { 1.0 } else { -1.0 }
      bulk = a.value.abs() + b.value.abs()
      carried = Working.of_terms(a.shift, sign * b.shift)
      sum = @finer(Working.of(a.value + sign * b.value, bulk), carried).moved_by(a, 1.0, b, sign)
      cancels = a.value * sign * b.value < 0.0
      error = if cancels { min(sum.error, most_gathered_error * bulk) } else { sum.error }
      Spot { ..sum, error, bulk }
    }
    :times => {
      plain = a.value * b.value
      carried = Working.of_terms(a.shift * b.value, a_anchor * b.shift)
      @finer(Working.of(plain, 2.0 * plain.abs()), carried).moved_by(a, b.value, b, a.value)
    }
    :over => {
      plain = a.value / b.value
      carried = Working.of_terms(a.shift / b.value, -@value * (b.shift / b.value))
      @finer(Working.of(plain, 2.0 * plain.abs()), carried)
        .moved_by(a, 1.0 / b.value, b, -plain / b.value)
    }
  }
}

// Errors are added without their signs. In a long recurrence they'd grow to dwarf values that are
// in fact accurate, so a difference is trusted to this fraction of its operands.
const most_gathered_error = 1e-12

pub fn Spot.as_function(self, curve: Curve, x_anchor: Spot, x: Spot) -> Spot {
  if not x.has_value() or curve.domain_fault(x.value) is not none { return no_value() }
  plain = curve.at(x.value)
  slope = curve.derivative(x.point(), plain)
  rise = curve.rise(x_anchor.point(), @value, x.shift)
  carried = Working.of(rise, rise.abs() + scaled(x.shift, slope).abs())
  direct = Working.of(plain, plain.abs() + scaled(x.value, slope).abs())
  bulk = if curve is :ln | :log10 | :sin | :cos { direct.rounded } else { 0.0 }
  Spot { ..@finer(direct, carried).moved_by(x, slope, Spot { value: 0.0 }, 0.0), bulk }
}

pub fn Spot.as_choice(self, branch_anchor: Spot, branch: Spot) -> Spot {
  shift = branch_anchor.above(self) + branch.shift
  Spot {
    ..branch,
    shift: if shift.is_nan() { branch.above(self) } else { shift },
    slopes: (1.0, 0.0),
    bulk: 0.0,
  }
}

pub fn no_value() -> Spot { Spot { value: F64.nan() } }

// What the anchors' rounding does may be all of a tiny change. So it's only taken for rounding up
// to this fraction of how far the step moves, which leaves such a change half of a float's digits.
pub const most_lost_movement = 1e-8

// Returns how far the anchors' own rounding may take a step.
pub fn anchor_error(bulk: F64, movement: F64) -> F64 {
  min(most_gathered_error * bulk, most_lost_movement * movement)
}

fn Spot.point(self) -> Point { Point { value: @value, residue: @residue } }

// What one working of a step gives, and the size of the numbers that it rounds.
data Working { amount: F64, rounded: F64 }

fn Working.of(amount: F64, rounded: F64) -> Working { Working { amount, rounded } }

fn Working.of_terms(a: F64, b: F64) -> Working { Working.of(a + b, a.abs() + b.abs()) }

// A carried shift is NaN where an anchor has no value, and the direct working is then taken.
fn Spot.finer(self, direct: Working, carried: Working) -> Spot {
  if not direct.amount.is_finite() { return no_value() }
  if carried.rounded <= direct.rounded and @has_value() { return @shifted(carried) }
  plain = Spot { value: direct.amount, error: rounding_unit * direct.rounded }
  Spot { ..plain, shift: plain.above(self) }
}

fn Spot.shifted(self, shift: Working) -> Spot {
  point = Point.of_sum(@value, @residue + shift.amount)
  if not point.value.is_finite() { return no_value() }
  error = rounding_unit * shift.rounded
  Spot { value: point.value, residue: point.residue, shift: shift.amount, error }
}

fn Spot.moved_by(self, a: Spot, a_slope: F64, b: Spot, b_slope: F64) -> Spot {
  Spot {
    ..self,
    error: @error + max(scaled(a.error, a_slope).abs(), scaled(b.error, b_slope).abs()),
    pace: scaled(a.pace, a_slope) + scaled(b.pace, b_slope),
    slopes: (a_slope, b_slope),
  }
}
