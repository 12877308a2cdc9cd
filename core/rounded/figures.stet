// Figures in a fixed number of decimals, counted in whole units of the last one.

pub type Decimals = Int where 0 <= it <= 6

// A figure has up to 15 digits, which is as many as a float is sure to give back.
pub const most_units = 999_999_999_999_999

pub type Units = Int where -most_units <= it <= most_units

// Why a report has no rounded one.
pub type RoundingProblem = decimals_out_of_range(Int) | too_many_digits | does_not_add_up

RoundingProblem is Shown {
  fn text(self) -> Text {
    match self {
      :decimals_out_of_range(decimals) => "a report can have 0 to 6 decimals, and not {decimals}"
      :too_many_digits => "in that many decimals, a figure would need more than 15 digits"
      :does_not_add_up => "in that many decimals, the contributions can't add up to the change"
    }
  }
}

// Only a positive amount is shown as positive, and only a negative one as negative.
pub spec fn keeps_sign(amount: F64, units: Int) -> Bool {
  (units <= 0 or amount > 0.0) and (units >= 0 or amount < 0.0)
}

// A half goes away from zero. That's judged by the digits that the figure prints as, so 2.675 is a
// half, though its float is a little less.
pub fn nearest(figure: F64, decimals: Decimals) -> Units fails RoundingProblem {
  claim if succeeds { keeps_sign(figure, result) }

  (digits, exponent) = figure.decimal_digits() else fail :too_many_digits
  Units.of(shifted(digits, exponent + decimals) else fail :too_many_digits)
    else fail :too_many_digits
}

// Returns the whole number that's nearest to digits × 10^places, if it fits in an Int.
fn shifted(digits: Int, places: Int) -> Int? {
  if places >= 0 { return digits.checked_mul(try 10.checked_pow(places)) }

  // A float has at most 17 digits, so a divisor that's too large for an Int leaves nothing.
  divisor = 10.checked_pow(-places) else return 0
  digits.mul_div(1, divisor, :half_up)
}

// A zero has no sign.
pub fn figure_of(units: Units, decimals: Decimals) -> F64 {
  claim (result > 0.0) == (units > 0) and (result < 0.0) == (units < 0)
  claim units != 0 or identical(result, 0.0)

  F64.from_decimal(units, -decimals)
}
