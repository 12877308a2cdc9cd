// The stretch of numbers that an operand moves across.
import ./side { Point, Side }
import ./slope { Slope }

pub data Span {
  start: F64,
  end: Point,
  // How far the operand's two sides disagree with its change, as a fraction of the larger side.
  // It's more than a rounding or two only if a cancellation has damaged one of the sides.
  mismatch: F64 = 0.0,
}

// A short span ends at `start + change`, which is finer than the operand's new value. A long one
// ends at the new value, since that sum could cancel.
pub fn Span.new(start: F64, end: Point, change: F64) -> Span {
  is_short = change.abs() <= start.abs() / 2.0 and (start + change).is_finite()
  disagreement = (end.above(start) - change).abs()
  mismatch = if disagreement == 0.0 {
    0.0
  } else {
    disagreement / max(start.abs(), end.value.abs())
  }

  Span { start, end: if is_short { Point.of_sum(start, change) } else { end }, mismatch }
}

// Returns none unless both sides are known.
pub fn Span.between(before: Side, after: Side, change: F64) -> Span? {
  :known(end) = after else return none
  Span.new(try before.value(), end, change)
}

// Returns a span of no length, across which a slope is a derivative.
pub fn Span.at(x: F64) -> Span { Span { start: x, end: Point { value: x } } }

// This is negative if the operand fell.
pub fn Span.length(self) -> F64 { @end.above(@start) }

pub fn Span.size(self) -> F64 { max(@start.abs(), @end.value.abs()) }

// Returns the span of this length that has the same end.
pub fn Span.last(self, length: F64) -> Span { Span(@end.above(length), @end, length) }

// Whether the ends differ in sign, or are far apart in size.
pub fn Span.is_wide(self) -> Bool { @length().abs() > 0.75 * @size() }

// Whether this factor is the more damaged of the two, and the other moves far enough to magnify
// that.
pub fn Span.is_magnified_by(self, other: Span) -> Bool {
  @mismatch > 0.0 and @mismatch >= other.mismatch and other.is_wide()
}

// These two keep what a float would round away, which matters to the sine of a large angle.
pub fn Span.middle(self) -> Point { halfway(@start, @end) }

pub fn Span.half_length(self) -> Point { halfway(-@start, @end) }

fn halfway(a: F64, b: Point) -> Point {
  rough = Point.of_sum(a / 2.0, b.value / 2.0)
  Point.of_sum(rough.value, rough.residue + b.residue / 2.0)
}

// Returns the mean of the two ends.
pub fn Span.mean(self) -> Slope {
  total = @end.above(-@start)
  if total.is_finite() { Slope.of(total, 2.0) } else { Slope.of(@start / 2.0 + @end.value / 2.0) }
}

// Returns the mean of 1 / x at the two ends.
pub fn Span.mean_reciprocal(self) -> Slope {
  at_start = Slope.of(1.0, @start)
  if @end.value == @start { return at_start }
  @mean().times(at_start).times(Slope.of(1.0, @end.value))
}

// Returns the slope of 1 / x from one end to the other.
pub fn Span.reciprocal_slope(self) -> Slope {
  Slope.of(-1.0, @start).times(Slope.of(1.0, @end.value))
}
