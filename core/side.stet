// One side of a before-and-after comparison: a number, or the reason that there isn't one.

// Why a formula has no value.
pub type Fault = input_not_finite(Text) | constant_not_finite | overflow

Fault is Shown {
  fn text(self) -> Text {
    match self {
      :input_not_finite(cause) => "an input for \"{cause}\" isn't finite"
      :constant_not_finite => "a constant isn't finite"
      :overflow => "a result is too large for a float"
    }
  }
}

// Stands for `value + residue`. The residue is the part of a change that's too small to show in the
// value, so it's always zero on the old side.
pub data Point { value: F64, residue: F64 = 0.0 }

pub type Side = known(Point) | undefined(Fault)

// Returns `a + b` with nothing lost, unless it overflows.
pub fn Point.of_sum(a: F64, b: F64) -> Point {
  value = a + b
  residue = if a.abs() >= b.abs() { b - (value - a) } else { a - (value - b) }
  Point { value, residue }
}

pub fn Side.of(value: F64, take if_not_finite: Fault) -> Side {
  if value.is_finite() { :known(Point { value }) } else { :undefined(if_not_finite) }
}

pub fn Side.of_result(point: Point) -> Side {
  if point.value.is_finite() { :known(point) } else { :undefined(:overflow) }
}
