// The functions of one number. Each has a slope across a span, which comes from an identity that
// doesn't subtract nearly equal results.
import ./side { Fault, Point, Side }
import ./slope { Slope }
import ./span { Span }

pub type Curve = exp | ln | log10

const ln_10 = 2.302585092994046

// Returns the function's value on one side.
pub fn Curve.on(self, operand: Side) -> Side {
  :known(x) = operand else return operand
  if @domain_fault(x.value) is some(fault) { return :undefined(fault) }
  plain = @at(x.value)
  shift = @effect(Span { start: x.value, end: x }, x.residue)
  inherited = @effect(Span { start: x.value, end: Point { value: x.value } }, x.noise())
  Side.of_operation(plain, shift, false, inherited.abs())
}

fn Curve.effect(self, span: Span, amount: F64) -> F64 {
  if amount == 0.0 { 0.0 } else { @slope(span).apply(amount) }
}

fn Curve.domain_fault(self, x: F64) -> Fault? {
  match self {
    :exp => none
    :ln | :log10 => if x > 0.0 { none } else { :logarithm_not_positive }
  }
}

pub fn Curve.at(self, x: F64) -> F64 {
  match self {
    :exp => x.exp()
    :ln => x.ln()
    :log10 => x.log10()
  }
}

// Returns the function's change across the span, divided by the span's length. For a span of no
// length, that's the derivative.
pub fn Curve.slope(self, span: Span) -> Slope {
  match self {
    :exp => exp_slope(span)
    :ln => ln_slope(span)
    :log10 => ln_slope(span).times(Slope.of(1.0, ln_10))
  }
}

// e^high - e^low = e^high * -expm1(low - high). Starting from the high end can't overflow, and
// doesn't mind if the low end underflows.
fn exp_slope(span: Span) -> Slope {
  length = span.length()
  high = if length > 0.0 { span.end } else { Point { value: span.start } }
  Slope.of(high.value.exp() * (1.0 + high.residue)).times(expm1_slope(-length.abs()))
}

// Returns expm1(x) / x, which tends to 1 at zero.
fn expm1_slope(x: F64) -> Slope {
  if x == 0.0 { Slope.of(1.0) } else { Slope.of(x.expm1(), x) }
}

// ln(b) - ln(a) = log1p((b - a) / a), or ln(b / a) where b is far below a.
fn ln_slope(span: Span) -> Slope {
  length = span.length()
  growth = length / span.start
  if growth == 0.0 { return Slope.of(1.0, span.start) }
  if growth.abs() <= 0.5 { return Slope.of(growth.log1p() / growth, span.start) }
  ratio = span.end.value / span.start
  is_in_range = ratio.is_finite() and ratio >= F64.smallest_normal()
  Slope.of(if is_in_range { ratio.ln() } else { span.end.value.ln() - span.start.ln() }, length)
}
