// One side of a before-and-after comparison: a number, or the reason that there isn't one.
import ./floats { rounding_unit }

// Why a formula has no value.
pub type Fault =
  | input_not_finite(Text)
  | constant_not_finite
  | division_by_zero
  | logarithm_not_positive
  | root_of_negative
  | overflow

Fault is Shown {
  fn text(self) -> Text {
    match self {
      :input_not_finite(cause) => "an input for \"{cause}\" isn't finite"
      :constant_not_finite => "a constant isn't finite"
      :division_by_zero => "a number is divided by zero"
      :logarithm_not_positive => "a logarithm is taken of zero or a negative number"
      :root_of_negative => "a square root or a fractional power is taken of a negative number"
      :overflow => "a result is too large for a float"
    }
  }
}

// Stands for `value + residue`. The residue is the part of a change that's too small to show in the
// value, so it's always zero on the old side.
pub data Point {
  value: F64,
  residue: F64 = 0.0,
  // Whether nothing has been rounded on the way to `value`, so that it's the true answer.
  is_exact: Bool = true,
  // Roughly how far off `value` may be, if the last operation's operands were each rounded once.
  error: F64 = 0.0,
  // The same, counting every rounding on the way. In a long formula, this may be far too cautious.
  drift: F64 = 0.0,
}

pub type Side = known(Point) | undefined(Fault)

pub spec fn Side.is_finite(self) -> Bool {
  if self is :known(point) { point.value.is_finite() }
}

// Returns `a + b` with nothing lost, unless it overflows.
pub fn Point.of_sum(a: F64, b: F64) -> Point {
  if b == 0.0 { return Point { value: a } }
  value = a + b
  residue = if a.abs() >= b.abs() { b - (value - a) } else { a - (value - b) }
  Point { value, residue, is_exact: residue == 0.0 }
}

// Returns how far this point is above `start`.
pub fn Point.above(self, start: F64) -> F64 { (@value - start) + @residue }

pub fn Point.relative_residue(self) -> F64 {
  if @residue == 0.0 { 0.0 } else { @residue / @value }
}

// What operands add to a result's error and to its drift.
pub data Errors { error: F64, drift: F64 }

pub fn Point.errors(self) -> Errors {
  Errors { error: if @is_exact { 0.0 } else { rounding_unit * @value.abs() }, drift: @drift }
}

// Returns the errors in a result, given the effect that an amount in the operand has on it.
pub fn Errors.through(self, effect: pure fn(F64) -> F64) -> Errors {
  Errors { error: effect(@error).abs(), drift: effect(@drift).abs() }
}

fn Errors.plus(self, other: Errors) -> Errors {
  Errors { error: @error + other.error, drift: @drift + other.drift }
}

// A change within this many of a value's errors would have only three or four digits in it.
const tiny_change = 4096.0

// How many times its error a point may be off by, since that only counts the last operation.
pub const point_margin = 16.0

// Returns `start + change` where that's a better new value than this one, which was worked out from
// the operands' new values. That's so when the change is tiny, or when this one has lost digits to
// a cancellation, as `x * x - 1` does near 1.
//
// Otherwise this one is kept, so that two formulas which plain floats find equal stay equal.
pub fn Point.refined(self, start: Point, change: F64) -> Point {
  if @is_exact { return self }
  carried = Point.of_sum(start.value, change)
  rounding = rounding_unit * (start.value.abs() + change.abs())
  is_tiny = change.abs() <= tiny_change * @error
  has_lost_digits = point_margin * rounding <= @error
  is_finer = if carried.value.abs() < start.value.abs() / 2.0 {
    // The sum cancels too. So it has to be far finer, and mustn't break a tie.
    tiny_change * rounding <= min(@error, @drift) and @value != 0.0
  } else {
    is_tiny or has_lost_digits
  }

  // The two differ by the drift of both sides. That's no excuse if the old side has most of it.
  drift = if start.drift <= 2.0 * @drift { start.drift + @drift } else { 0.0 }
  agrees =
    carried.value.is_finite() and carried.value.is_near(@value, point_margin * @error + drift)
  if is_finer and agrees {
    Point { ..self, value: carried.value, residue: carried.residue }
  } else {
    self
  }
}

// Returns the new side of a value that plain floats bring back to `start`, and that has this much
// real change. One that's too large for this side's rounding to hide was hidden by the old side's.
pub fn Point.leveled(self, start: Point, change: F64) -> Point {
  if @is_exact { return self }
  is_hidden_here = change.abs() <= point_margin * max(@error, @above(start.value).abs())
  carried = Point.of_sum(start.value, if is_hidden_here { change } else { 0.0 })
  Point { ..self, value: carried.value, residue: carried.residue }
}

pub fn Side.of(value: F64, take if_not_finite: Fault) -> Side {
  if value.is_finite() { :known(Point { value }) } else { :undefined(if_not_finite) }
}

pub fn Side.of_result(point: Point) -> Side {
  if point.value.is_finite() { :known(point) } else { :undefined(:overflow) }
}

// Returns an operation's result. `plain` is what floats give for the operands' values, `shift` is
// what their residues add to it, and `inherited` is what their errors do to it.
//
// The rounding of `plain` is left out of the residue on purpose, so that equal operands give equal
// results on the two sides.
pub fn Side.of_operation(plain: F64, shift: F64, is_exact: Bool, inherited: Errors) -> Side {
  point = Point.of_sum(plain, shift)
  own = if is_exact { 0.0 } else { rounding_unit * plain.abs() }
  (error, drift) = (own + inherited.error, own + inherited.drift)
  Side.of_result(Point { ..point, is_exact, error, drift })
}

pub fn Side.value(self) -> F64? {
  if self is :known(point) { point.value } else { none }
}

pub fn Side.negated(self) -> Side {
  :known(point) = self else return self
  :known(Point { ..point, value: -point.value, residue: -point.residue })
}

pub fn Side.plus(self, other: Side) -> Side {
  :known(a) = self else return self
  :known(b) = other else return other
  is_exact = a.is_exact and b.is_exact and Point.of_sum(a.value, b.value).is_exact
  Side.of_operation(a.value + b.value, a.residue + b.residue, is_exact, a.errors().plus(b.errors()))
}

pub fn Side.times(self, other: Side) -> Side {
  :known(a) = self else return self
  :known(b) = other else return other
  plain = a.value * b.value
  shift = a.value * b.residue + a.residue * b.value
  is_exact = a.is_exact and b.is_exact and is_exact_product(a.value, b.value, plain)
  inherited = a.errors().through(it => it * b.value).plus(b.errors().through(it => a.value * it))
  Side.of_operation(plain, shift, is_exact, inherited)
}

pub fn Side.over(self, other: Side) -> Side {
  :known(a) = self else return self
  :known(b) = other else return other
  if b.value == 0.0 { return :undefined(:division_by_zero) }
  plain = a.value / b.value
  shift = a.residue / b.value - plain * (b.residue / b.value)
  is_exact = a.is_exact and b.is_exact and is_exact_product(plain, b.value, a.value)
  from_divisor = b.errors().through(it => plain * (it / b.value))
  inherited = a.errors().through(it => it / b.value).plus(from_divisor)
  Side.of_operation(plain, shift, is_exact, inherited)
}

// Below this size, a product's rounding error can underflow and look like zero.
const smallest_checked_product = 1e-290

// Returns true only if `a * b` is `product` with no rounding.
pub fn is_exact_product(a: F64, b: F64, product: F64) -> Bool {
  if product == 0.0 { return a == 0.0 or b == 0.0 }
  product.abs() >= smallest_checked_product and a.mul_add(b, -product) == 0.0
}
