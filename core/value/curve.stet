// The functions of one number. Each has a slope across a span, which comes from an identity that
// doesn't subtract nearly equal results.
import ./side { Fault, Point, Side, is_exact_product }
import ./slope { Slope }
import ./span { Span }

pub type Curve = sqrt | cbrt | power(F64) | exp | ln | log10 | sin | cos

const ln_10 = 2.302585092994046

// Returns the function's value on one side.
pub fn Curve.on(self, operand: Side) -> Side {
  :known(x) = operand else return operand
  if @domain_fault(x.value) is some(fault) { return :undefined(fault) }
  inherited = x.errors().through(amount => @effect(Span.at(x.value), amount))
  if self is :power(exponent) and is_steep(x, exponent) {
    return Side.of_operation(power_at(x, exponent), 0.0, false, inherited)
  }

  plain = @at(x.value)
  shift = @effect(Span { start: x.value, end: x }, x.residue)
  Side.of_operation(plain, shift, x.is_exact and @is_exact(x.value, plain), inherited)
}

fn Curve.effect(self, span: Span, amount: F64) -> F64 {
  if amount == 0.0 { 0.0 } else { @slope(span).apply(amount) }
}

pub fn Curve.domain_fault(self, x: F64) -> Fault? {
  match self {
    :cbrt | :exp | :sin | :cos => none
    :sqrt => if x >= 0.0 { none } else { :root_of_negative }
    :power(exponent) if not exponent.is_finite() => :constant_not_finite
    :power(exponent) if x == 0.0 and exponent < 0.0 => :division_by_zero
    :power(exponent) if x < 0.0 and exponent != exponent.floor() => :root_of_negative
    :power(_) => none
    :ln | :log10 => if x > 0.0 { none } else { :logarithm_not_positive }
  }
}

// Whether the function has no value at zero or just below it, or is infinitely steep there.
pub fn Curve.is_singular_at_zero(self) -> Bool {
  match self {
    :sqrt | :cbrt | :ln | :log10 => true
    :power(exponent) => exponent < 0.0 or exponent != exponent.floor()
    :exp | :sin | :cos => false
  }
}

pub fn Curve.at(self, x: F64) -> F64 {
  match self {
    :sqrt => x.sqrt()
    :cbrt => x.cbrt()
    :power(exponent) => x.pow(exponent)
    :exp => x.exp()
    :ln => x.ln()
    :log10 => x.log10()
    :sin => x.sin_full_range()
    :cos => x.cos_full_range()
  }
}

// Returns the derivative at x, where the function's value is y. A root has none at zero, and
// gets 0.
pub fn Curve.derivative(self, x: Point, y: F64) -> F64 {
  match self {
    :sqrt | :cbrt | :power(_) if x.value == 0.0 => if self == :power(1.0) { 1.0 } else { 0.0 }
    :sqrt => 0.5 / y
    :cbrt => y / x.value / 3.0
    :power(exponent) => exponent * (y / x.value)
    :exp => y
    :ln => 1.0 / x.value
    :log10 => 1.0 / x.value / ln_10
    :sin => cos_at(x)
    :cos => -sin_at(x)
  }
}

// Returns how far the function rises from y, its value at x, as x moves by `shift`. It's NaN where
// the identity doesn't reach, as for a power that leaves zero or crosses it.
pub fn Curve.rise(self, x: Point, y: F64, shift: F64) -> F64 {
  if shift == 0.0 { return 0.0 }
  match self {
    :sqrt => grown(y, (shift / x.value).log1p() / 2.0)
    :cbrt => grown(y, (shift / x.value).log1p() / 3.0)
    :power(exponent) => grown(y, (shift / x.value).log1p() * exponent)
    :exp => grown(y, shift)
    :ln => (shift / x.value).log1p()
    :log10 => (shift / x.value).log1p() / ln_10
    :sin | :cos => {
      half = (shift / 2.0).sin_full_range()
      @derivative(x, y) * shift.sin_full_range() - 2.0 * y * half * half
    }
  }
}

fn grown(y: F64, growth: F64) -> F64 {
  if y.abs() < F64.smallest_normal() { F64.nan() } else { y * growth.expm1() }
}

// Returns true only if the function's value at x is y with no rounding.
fn Curve.is_exact(self, x: F64, y: F64) -> Bool {
  match self {
    :sqrt => is_exact_power(y, 2, x)
    :cbrt => is_exact_power(y, 3, x)
    :power(exponent) =>
      exponent.to_int(0, 64) is some(n) and F64(n) == exponent and is_exact_power(x, n, y)
    :exp | :ln | :log10 | :sin | :cos => false
  }
}

fn is_exact_power(base: F64, exponent: Int, power: F64) -> Bool {
  var product = 1.0
  for _ in 0..exponent {
    if not is_exact_product(product, base, product * base) { return false }
    product *= base
  }

  product == power
}

// Returns the function's change across the span, divided by the span's length. For a span of no
// length, that's the derivative.
pub fn Curve.slope(self, span: Span) -> Slope {
  match self {
    :sqrt => root_slope(span.start.sqrt() + span.end.value.sqrt())
    :cbrt => {
      (a, b) = (span.start.cbrt(), span.end.value.cbrt())
      root_slope(a * a + a * b + b * b)
    }
    :power(exponent) => power_slope(span, exponent)
    :exp => exp_slope(span)
    :ln => ln_slope(span)
    :log10 => ln_slope(span).times(Slope.of(1.0, ln_10))
    :sin => Slope.of(cos_at(span.middle())).times(sinc(span.half_length()))
    :cos => Slope.of(-sin_at(span.middle())).times(sinc(span.half_length()))
  }
}

// Whether damage to one end of the span could alter the slope by far more than it alters the
// function. That's so where the function is much flatter at that end than across the span.
pub fn Curve.magnifies(self, span: Span) -> Bool {
  if span.mismatch == 0.0 { return false }
  rise = @effect(span, span.length()).abs()
  [span.start, span.end.value].any(x => @effect(Span.at(x), span.length()).abs() < rise / 4.0)
}

// The difference of two roots, times their conjugate, is the difference of the numbers. A root that
// stays at zero has no finite slope, but nor has it changed, so no cause gets anything.
fn root_slope(conjugate: F64) -> Slope {
  if conjugate == 0.0 { Slope.of(0.0) } else { Slope.of(1.0, conjugate) }
}

fn power_slope(span: Span, exponent: F64) -> Slope {
  if exponent == 0.0 or exponent == 1.0 { return Slope.of(exponent) }
  signs = span.start.sign() * span.end.value.sign()
  if signs > 0.0 { return one_sided_power_slope(span, exponent) }
  if span.length() == 0.0 { return Slope.of(0.0) }

  // An even power can cancel across zero, so measure from the start's mirror image.
  if signs < 0.0 and exponent.floor_mod(2.0) == 0.0 {
    mirrored = Span { ..span, start: -span.start }
    return one_sided_power_slope(mirrored, exponent)
      .times(Slope.of(mirrored.length(), span.length()))
  }

  subtracted_power_slope(span, exponent)
}

// b^p - a^p = a^p * expm1(p * ln(b / a)), where a and b have the same sign.
fn one_sided_power_slope(span: Span, exponent: F64) -> Slope {
  log_slope = ln_slope(span).times(Slope.of(exponent))
  growth = log_slope.apply(span.length())
  if growth.abs() > 1.0 { return subtracted_power_slope(span, exponent) }
  Slope.of(span.start.pow(exponent)).times(expm1_slope(growth)).times(log_slope)
}

// This is for ends whose powers are too far apart to cancel.
fn subtracted_power_slope(span: Span, exponent: F64) -> Slope {
  Slope.of(power_at(span.end, exponent) - span.start.pow(exponent), span.length())
}

// Whether the residue has a large effect on the power, as it does in (1 + 1e-20)^1e21.
fn is_steep(x: Point, exponent: F64) -> Bool { (exponent * x.relative_residue()).abs() > 0.5 }

fn power_at(x: Point, exponent: F64) -> F64 {
  growth = exponent * x.relative_residue().log1p()
  if not is_steep(x, exponent) { return x.value.pow(exponent) * growth.exp() }
  x.value.sign().pow(exponent) * (exponent * x.value.abs().ln() + growth).exp()
}

// e^high - e^low = e^high * -expm1(low - high). Starting from the high end can't overflow, and
// doesn't mind if the low end underflows.
fn exp_slope(span: Span) -> Slope {
  length = span.length()
  high = if length > 0.0 { span.end } else { Point { value: span.start } }
  Slope.of(high.value.exp() * (1.0 + high.residue)).times(expm1_slope(-length.abs()))
}

// Returns expm1(x) / x, which tends to 1 at zero.
fn expm1_slope(x: F64) -> Slope {
  if x == 0.0 { Slope.of(1.0) } else { Slope.of(x.expm1(), x) }
}

// ln(b) - ln(a) = log1p((b - a) / a), or ln(b / a) where they're far apart. Both ends may be
// negative, which gives the slope of ln(-x).
fn ln_slope(span: Span) -> Slope {
  length = span.length()
  growth = length / span.start
  if growth == 0.0 { return Slope.of(1.0, span.start) }
  if growth.abs() <= 0.5 { return Slope.of(growth.log1p() / growth, span.start) }
  ratio = span.end.value / span.start
  is_in_range = ratio.is_finite() and ratio >= F64.smallest_normal()
  rise = if is_in_range { ratio.ln() } else { span.end.value.abs().ln() - span.start.abs().ln() }
  Slope.of(rise, length)
}

// sin(m + h) - sin(m - h) = 2 * cos(m) * sin(h), and likewise for the cosine. This returns the
// factor sin(h) / h, which tends to 1 at zero.
fn sinc(h: Point) -> Slope {
  if h.value == 0.0 { Slope.of(1.0) } else { Slope.of(sin_at(h), h.value) }
}

// A large angle's residue can be many turns, so it's added by the full formula.
fn sin_at(angle: Point) -> F64 {
  angle.value.sin_full_range() * angle.residue.cos_full_range()
    + angle.value.cos_full_range() * angle.residue.sin_full_range()
}

fn cos_at(angle: Point) -> F64 {
  angle.value.cos_full_range() * angle.residue.cos_full_range()
    - angle.value.sin_full_range() * angle.residue.sin_full_range()
}
