// What plain floats make of a value, and how much of its change may be only rounding. Amounts that
// keep their total on paper seldom quite do as floats, and that mustn't break a tie.
import ./curve { Curve }
import ./operator { Operator, Weights }
import ./side { Point, rounding_unit }
import ./slope { Slope }
import ./span { Span }

// The old and the new value in plain floats. One that's missing is NaN.
pub data Plain {
  before: F64,
  after: F64,
  // How far those may be from the numbers on paper, counting the rounding of the inputs themselves.
  blur: F64 = 0.0,
  change: Amount = Amount {},
  // The part of the change that's from causes far smaller than the rest. It's kept apart so that it
  // still counts if the rest offset each other.
  fine: Amount = Amount {},
}

// A sum of terms, the sum of their sizes, and how far rounding may have taken it.
pub data Amount { net: F64 = 0.0, gross: F64 = 0.0, blur: F64 = 0.0 }

// Returns how far the few roundings that go into a term may take it.
pub fn blur_of_term(term: F64) -> F64 { 8.0 * rounding_unit * term.abs() }

fn Amount.of(term: F64, blur: F64) -> Amount {
  Amount { net: term, gross: term.abs(), blur: blur + blur_of_term(term) }
}

fn Amount.plus(self, other: Amount) -> Amount {
  net = @net + other.net
  blur = @blur + other.blur + rounding_unit * net.abs()
  Amount { net, gross: @gross + other.gross, blur }
}

// `damage` is how far off the slope may be, as a fraction of it.
fn Amount.times(self, slope: Slope, damage: F64) -> Amount {
  if @gross == 0.0 { return self }
  net = slope.apply(@net)
  blur = slope.apply(@blur).abs() + damage * net.abs()
  Amount { ..Amount.of(net, blur), gross: slope.apply(@gross).abs() }
}

// Returns the most that may be left of terms which offset each other. A change of one last digit
// is within its own rounding too, but nothing offsets it.
pub fn slack_of(blur: F64, gross: F64) -> F64 { min(blur, gross / 64.0) }

fn Amount.slack(self) -> F64 { slack_of(@blur, @gross) }

fn Amount.is_offset(self) -> Bool { @net.abs() <= @slack() }

// A float that ends in many zero bits, as 1,000 and 0.25 do, is taken to be just what was meant.
fn blur_of_number(number: F64) -> F64 {
  if number.bits() & 0xffff == 0 { 0.0 } else { rounding_unit * number.abs() }
}

pub fn Plain.of_constant(value: F64) -> Plain {
  Plain { before: value, after: value, blur: blur_of_number(value) }
}

// A change that's the difference of the two values has their rounding in it.
pub fn Plain.of_input(before: F64, after: F64, change: F64) -> Plain {
  blur = blur_of_number(before) + blur_of_number(after)
  is_difference = change != 0.0 and change == after - before
  Plain {
    before,
    after,
    blur,
    change: Amount.of(change, if is_difference { 2.0 * blur } else { 0.0 }),
  }
}

fn Plain.size(self) -> F64 { max(@before.abs(), @after.abs()) }

// Returns the blur as a fraction of the value. A slope that's made from it is off by about that.
fn Plain.damage(self) -> F64 {
  if @size() == 0.0 { 0.0 } else { @blur / @size() }
}

// The spans are the operands', and the weights are their slopes across those.
pub fn Plain.combined(
  self,
  operator: Operator,
  other: Plain,
  spans: (Span?, Span?),
  weights: Weights?,
) -> Plain {
  is_sum = operator is :plus | :minus
  damage = if is_sum { 0.0 } else { @damage() + other.damage() }
  var plain = Plain.of_result(operator.at(@before, other.before), operator.at(@after, other.after))
  plain.blur += if is_sum { @blur + other.blur } else { damage * plain.size() }
  (some(a), some(b), some(whole)) = (spans.0, spans.1, weights) else return plain
  plain.change = @change.times(whole.first, damage).plus(other.change.times(whole.second, damage))

  // In a product, it's the changes as fractions of their values that compare.
  scale = if is_sum { 1.0 } else { a.size() / b.size() }
  (first, second) = (@fine_beside(other.change, scale), other.fine_beside(@change, 1.0 / scale))
  if first.gross != 0.0 or second.gross != 0.0 {
    last = operator.weights(a.last(first.net), b.last(second.net)) else panic("the spans are known")
    plain.fine = first.times(last.first, damage).plus(second.times(last.second, damage))
  }

  plain
}

pub fn Plain.through(self, curve: Curve, span: Span?, slope: Slope?) -> Plain {
  var plain = Plain.of_result(curve.at(@before), curve.at(@after))
  (some(x), some(whole)) = (span, slope) else return plain
  plain.blur += whole.apply(@blur).abs()
  damage = @damage() + plain.damage()
  plain.change = @change.times(whole, damage)
  if @fine.gross != 0.0 {
    plain.fine = @fine.times(curve.slope(x.last(@fine.net)), damage)
  }

  plain
}

fn Plain.of_result(before: F64, after: F64) -> Plain {
  Plain { before, after, blur: rounding_unit * max(before.abs(), after.abs()) }
}

// Where huge terms offset each other, the value's two sides tell its change better than they do.
pub fn Plain.sharpened(self, start: Point, end: Point) -> Plain {
  (net, blur) = (end.above(start.value), 4.0 * (@blur + start.drift + end.drift))
  if not (blur < net.abs() and 64.0 * blur < @change.blur) { return self }
  Plain { ..self, change: Amount { ..@change, net, blur } }
}

// Returns the part of this change to keep apart from `other` times `scale`. That's all of it, if
// it would be lost beside that.
fn Plain.fine_beside(self, other: Amount, scale: F64) -> Amount {
  is_lost = @change.net.abs() <= scale * max(finest_part * other.gross, other.slack())
  if is_lost and not @change.is_offset() { @change } else { @fine }
}

// A change that's this small beside another may be lost in the rounding of a cause that's added
// later.
const finest_part = 1e-11

// Returns a choice that starts as this branch and ends as another. It steps from one's old value to
// the other's, and then changes as that one does, if it has a change of its own.
pub fn Plain.switched_to(self, entered: Plain, has_change: Bool) -> Plain {
  plain = Plain { before: @before, after: entered.after, blur: @blur + entered.blur }
  if not has_change {
    return Plain { ..plain, change: Amount.of(entered.after - @before, plain.blur) }
  }

  if entered.before == @before { return Plain { ..entered, blur: plain.blur } }
  step = Amount.of(entered.before - @before, plain.blur)
  Plain { ..plain, change: step.plus(entered.change), fine: entered.fine_beside(step, 1.0) }
}

// If this is back where it started, and its causes offset each other but for rounding, returns it
// with just the change that's real. `found` is the change that its contributions add up to.
pub fn Plain.leveled(self, start: Point, end: Point, found: F64) -> Plain? {
  if @before != @after or @change.gross == 0.0 or not @change.is_offset() { return none }

  // A fine part is itself offset if it's more than the terms or the two sides could hide.
  hidden = 2.0 * min(@change.blur, start.drift + end.drift + end.above(start.value).abs())
  real = if @fine.net.abs() <= hidden and not @fine.is_offset() {
    @fine
  } else if found.abs() < 1e-6 * blur_of_term(@fine.gross) {
    // The fine causes offset each other too, and what's left is far too small to be their rounding.
    Amount.of(found, 0.0)
  } else {
    Amount {}
  }

  Plain { ..self, change: real, fine: Amount {} }
}
