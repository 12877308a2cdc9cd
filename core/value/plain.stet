// What plain floats make of a value, and the terms of its change. Together they show a value that's
// back where it started, so that the rounding of causes which offset each other can't break a tie.
import ./curve { Curve }
import ./floats { rounding_unit }
import ./operator { Operator, Weights }
import ./side { Point }
import ./slope { Slope }
import ./span { Span }
import ./terms { Terms, blur_of_number, blur_of_term, relative_blur }

// The old and the new value in plain floats. One that's missing is NaN.
pub data Plain {
  before: F64,
  after: F64,
  // How far those may be from the numbers on paper, counting the rounding of the inputs themselves.
  blur: F64 = 0.0,
  change: Terms = Terms {},
  // The part of the change that's from causes far smaller than the rest. It's kept apart so that it
  // still counts if the rest offset each other.
  fine: Terms = Terms {},
}

pub fn Plain.of_constant(value: F64) -> Plain {
  Plain { before: value, after: value, blur: blur_of_number(value) }
}

pub fn Plain.of_input(before: F64, after: F64, change: F64) -> Plain {
  blur = blur_of_number(before) + blur_of_number(after)
  Plain { before, after, blur, change: Terms.of_input(before, after, change) }
}

fn Plain.size(self) -> F64 { max(@before.abs(), @after.abs()) }

fn Plain.relative_blur(self) -> F64 { relative_blur(@blur, @size()) }

// The spans are the operands', and the weights are their slopes across those.
pub fn Plain.combined(
  self,
  operator: Operator,
  other: Plain,
  spans: (Span?, Span?),
  weights: Weights?,
) -> Plain {
  is_sum = operator is :plus | :minus
  slope_blur = if is_sum { 0.0 } else { @relative_blur() + other.relative_blur() }
  var plain = Plain.of_result(operator.at(@before, other.before), operator.at(@after, other.after))
  plain.blur += if is_sum { @blur + other.blur } else { slope_blur * plain.size() }
  (some(a), some(b), some(whole)) = (spans.0, spans.1, weights) else return plain
  plain.change =
    @change.times(whole.first, slope_blur).plus(other.change.times(whole.second, slope_blur))

  // In a product, it's the changes as fractions of their values that compare.
  scale = if is_sum { 1.0 } else { a.size() / b.size() }
  (first, second) = (@fine_beside(other.change, scale), other.fine_beside(@change, 1.0 / scale))
  if first.gross != 0.0 or second.gross != 0.0 {
    last = operator.weights(a.last(first.net), b.last(second.net)) else panic("the spans are known")
    plain.fine = first.times(last.first, slope_blur).plus(second.times(last.second, slope_blur))
  }

  plain
}

pub fn Plain.through(self, curve: Curve, span: Span?, slope: Slope?) -> Plain {
  var plain = Plain.of_result(curve.at(@before), curve.at(@after))
  (some(x), some(whole)) = (span, slope) else return plain
  plain.blur += whole.apply(@blur).abs()
  slope_blur = @relative_blur() + plain.relative_blur()
  plain.change = @change.times(whole, slope_blur)
  if @fine.gross != 0.0 {
    plain.fine = @fine.times(curve.slope(x.last(@fine.net)), slope_blur)
  }

  plain
}

fn Plain.of_result(before: F64, after: F64) -> Plain {
  Plain { before, after, blur: rounding_unit * max(before.abs(), after.abs()) }
}

// A blur or a drift counts each rounding once, and a function may round a few times. This allows
// for that, where the two sides are to be trusted over the terms.
const sides_margin = 4.0

// Blurs are only rough. So the sides have to be this many times finer than the terms, which is more
// than the margins in both, to show that they're really the better.
const least_sharpening = 64.0

// Where huge terms offset each other, the value's two sides tell its change better than they do.
pub fn Plain.sharpened(self, start: Point, end: Point) -> Plain {
  (net, blur) = (end.above(start.value), sides_margin * (@blur + start.drift + end.drift))
  if not (blur < net.abs() and least_sharpening * blur < @change.blur) { return self }
  Plain { ..self, change: Terms { ..@change, net, blur } }
}

// Returns the part of this change to keep apart from `other` times `scale`. That's all of it, if
// it would be lost beside that.
fn Plain.fine_beside(self, other: Terms, scale: F64) -> Terms {
  is_lost = @change.net.abs() <= scale * max(finest_part * other.gross, other.slack())
  if is_lost and not @change.is_offset() { @change } else { @fine }
}

// A change that's this small beside another may be lost in the rounding of a cause that's added
// later. It has only five digits there, and none once a cause is 100,000 times larger.
const finest_part = 1e-11

// Returns a choice that starts as this branch and ends as another. It steps from one's old value to
// the other's, and then changes as that one does, if it has a change of its own.
pub fn Plain.switched_to(self, entered: Plain, has_change: Bool) -> Plain {
  plain = Plain { before: @before, after: entered.after, blur: @blur + entered.blur }
  if not has_change {
    return Plain { ..plain, change: Terms.of(entered.after - @before, plain.blur) }
  }

  if entered.before == @before { return Plain { ..entered, blur: plain.blur } }
  step = Terms.of(entered.before - @before, plain.blur)
  Plain { ..plain, change: step.plus(entered.change), fine: entered.fine_beside(step, 1.0) }
}

// What hides a change is rounded too, so it may hide this many times as much.
const hiding_margin = 2.0

// Terms that offset each other leave either nothing or about a rounding of themselves. What's under
// this fraction of their blur is far too small for that, and so comes from a still tinier cause.
const least_left_by_rounding = 1e-6

// If this is back where it started, and its causes offset each other but for rounding, returns it
// with just the change that's real. `found` is the change that its contributions add up to.
pub fn Plain.leveled(self, start: Point, end: Point, found: F64) -> Plain? {
  if @before != @after or @change.gross == 0.0 or not @change.is_offset() { return none }

  // A fine part is itself offset if it's more than the terms or the two sides could hide.
  hidden = hiding_margin * min(@change.blur, start.drift + end.drift + end.above(start.value).abs())
  real = if @fine.net.abs() <= hidden and not @fine.is_offset() {
    @fine
  } else if found.abs() < least_left_by_rounding * blur_of_term(@fine.gross) {
    // The fine causes offset each other too, but not all of them.
    Terms.of(found, 0.0)
  } else {
    Terms {}
  }

  Plain { ..self, change: real, fine: Terms {} }
}
