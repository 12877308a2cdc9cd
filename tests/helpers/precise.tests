// Numbers with 640 bits after the point. With that many, plain subtraction of an old value from a
// new one is accurate, so they say what the package's answers should be.
import big { Integer }

const places = 640

pub data Precise { units: Integer }

pub fn Precise.new(x: F64) -> Precise {
  (fraction, exponent) = x.frexp()
  digits = Integer.from_int(fraction.ldexp(53).to_int() else panic("it's finite"))
  Precise { units: digits.shl(places + exponent - 53) }
}

// The last few places hold this arithmetic's own rounding, so a number that's no larger is zero.
pub fn Precise.float(self) -> F64 {
  if @units.magnitude.bit_length() <= 40 { return 0.0 }
  @units.divide_to_float(Precise(1.0).units) else panic("it fits in a float")
}

pub fn Precise.sign(self) -> Int { @units.sign() }

pub fn Precise.plus(self, other: Precise) -> Precise { Precise { units: @units.add(other.units) } }

pub fn Precise.minus(self, other: Precise) -> Precise { Precise { units: @units.sub(other.units) } }

pub fn Precise.times(self, other: Precise) -> Precise {
  Precise { units: @units.mul(other.units).shr(places) }
}

pub fn Precise.over(self, other: Precise) -> Precise {
  division = @units.shl(places).div_rem_truncated(other.units) else panic("it isn't zero")
  Precise { units: division.quotient }
}

pub fn Precise.sqrt(self) -> Precise {
  Precise { units: @units.shl(places).magnitude.sqrt().to_integer() }
}

// Returns how often x has to be halved to be well under 1, so that a series converges quickly.
fn halvings(x: Precise) -> Size { max(x.units.magnitude.bit_length() - places + 16, 0) }

// Returns the terms x^n / n! of the exponential series, until they vanish.
fn series(x: Precise) -> List<Precise> {
  var terms: List<Precise> = [], term = Precise(1.0)
  while term.sign() != 0 {
    terms.push(term)
    next = term.times(x).units.div_rem_truncated(Integer.from_int(terms.size))
    term = Precise { units: next?.quotient else panic("there's a term") }
  }

  terms
}

pub fn Precise.exp(self) -> Precise {
  steps = halvings(self)
  var total = Precise(0.0)
  for term in series(Precise { units: @units.shr(steps) }) { total = total.plus(term) }
  for _ in 0..steps { total = total.times(total) }

  total
}

// Halley's method triples the correct digits at each step.
pub fn Precise.ln(self) -> Precise {
  var guess = Precise(@float().ln())
  for _ in 0..3 {
    power = guess.exp()
    guess = guess.plus(Precise(2.0).times(@minus(power)).over(@plus(power)))
  }

  guess
}

pub fn Precise.sin_and_cos(self) -> (Precise, Precise) {
  steps = halvings(self)
  var sin = Precise(0.0), cos = Precise(0.0)
  for n, term in series(Precise { units: @units.shr(steps) }) {
    match n % 4 {
      0 => cos = cos.plus(term)
      1 => sin = sin.plus(term)
      2 => cos = cos.minus(term)
      else => sin = sin.minus(term)
    }
  }

  for _ in 0..steps {
    product = sin.times(cos)
    cos = cos.times(cos).minus(sin.times(sin))
    sin = product.plus(product)
  }

  (sin, cos)
}

// Returns true if `actual` is within a few roundings of the true answer.
pub fn is_accurate(actual: F64, truth: Precise, roundings: F64 = 8.0) -> Bool {
  expected = truth.float()
  actual.is_near(expected, roundings * F64.epsilon() / 2.0 * expected.abs())
}

// The second number in each pair is what the nearest float leaves out, according to mpmath.
test "the functions are right well beyond a float's digits" {
  two = Precise(2.0)
  (sin, cos) = Precise(1e20).sin_and_cos()
  expect digits(two.sqrt()) == (1.4142135623730951, -9.667293313452913e-17)
  expect digits(Precise(-20.5).exp()) == (1.2501528663867426e-09, 6.448235878237776e-26)
  expect digits(two.ln()) == (0.6931471805599453, 2.3190468138462996e-17)
  expect digits(sin) == (-0.6452512852657808, -5.0185382399526676e-17)
  expect digits(cos) == (0.7639704044417283, 4.349442753957891e-17)
  expect two.ln().exp().minus(two).float() == 0.0
}

fn digits(x: Precise) -> (F64, F64) { (x.float(), x.minus(Precise(x.float())).float()) }
