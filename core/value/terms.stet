// A change as a sum of terms, and how much of it may be only rounding. Amounts that keep their
// total on paper seldom quite do as floats. Both splits use this to tell that from a real change.
import ./floats { rounding_unit, scaled }
import ./slope { Slope }

// The sum of the terms, the sum of their sizes, and how far the first may be from the sum on paper.
pub data Terms { net: F64 = 0.0, gross: F64 = 0.0, blur: F64 = 0.0 }

// A float that ends in this many zero bits, as 1,000 and 0.25 do, is taken to be just what was
// meant. Only one in 65,536 of those that were rounded ends that way.
const round_bits = 16

// Returns how far a number that a caller gave may be from the one on paper.
pub fn blur_of_number(number: F64) -> F64 {
  if number.bits() & ((1 << round_bits) - 1) == 0 { 0.0 } else { rounding_unit * number.abs() }
}

// A term is a change times a slope. This allows for rounding both of them, and the few operations
// that the slope is made by.
pub const roundings_in_a_term = 8.0

pub fn blur_of_term(term: F64) -> F64 { roundings_in_a_term * rounding_unit * term.abs() }

// Returns a blur as a fraction of its value's size. A slope that's made from that value is off by
// about the same fraction.
pub fn relative_blur(blur: F64, size: F64) -> F64 {
  if size == 0.0 { 0.0 } else { blur / size }
}

// Returns one term, which had this much blur before it was rounded itself.
pub fn Terms.of(term: F64, blur: F64) -> Terms {
  Terms { net: term, gross: term.abs(), blur: blur + blur_of_term(term) }
}

// A change that's the difference of the two values has their blur in it. That's doubled, since
// either may have been rounded more than once, as a start plus a change is.
pub fn Terms.of_input(before: F64, after: F64, change: F64) -> Terms {
  is_difference = change != 0.0 and change == after - before
  blur = if is_difference { 2.0 * (blur_of_number(before) + blur_of_number(after)) } else { 0.0 }
  Terms.of(change, blur)
}

// Terms only offset each other if they're this many times what's left of them. A change of one last
// digit is within its own blur too, but nothing offsets it.
const least_offsetting = 64.0

// Returns the most that may be left of terms which offset each other.
pub fn Terms.slack(self) -> F64 { min(@blur, @gross / least_offsetting) }

pub fn Terms.is_offset(self) -> Bool { @net.abs() <= @slack() }

// These two follow a whole change, from the old value to the new one.

pub fn Terms.plus(self, other: Terms) -> Terms {
  net = @net + other.net
  blur = @blur + other.blur + rounding_unit * net.abs()
  Terms { net, gross: @gross + other.gross, blur }
}

// `slope_blur` is the slope's relative blur.
pub fn Terms.times(self, slope: Slope, slope_blur: F64) -> Terms {
  if @gross == 0.0 { return self }
  net = slope.apply(@net)
  blur = slope.apply(@blur).abs() + slope_blur * net.abs()
  Terms { ..Terms.of(net, blur), gross: slope.apply(@gross).abs() }
}

// These two follow a step's shift in the steady split, whose sum is already known.

pub fn Terms.scaled(self, slope: F64) -> Terms {
  Terms {
    net: scaled(@net, slope),
    gross: scaled(@gross, slope.abs()),
    blur: scaled(@blur, slope.abs()),
  }
}

// The operands' terms have been scaled by slopes that have this relative blur.
pub fn Terms.of_shift(shift: F64, first: Terms, second: Terms, slope_blur: F64) -> Terms {
  gross = first.gross + second.gross
  blur = first.blur + second.blur + slope_blur * gross + blur_of_term(gross)
  Terms { net: shift, gross, blur }
}
