// How much a result changes for each unit that an operand changes.

// Stands for `rise / run * 2^exponent`. A slope can be outside a float's range when the changes
// that it relates are not, and dividing last keeps round numbers round.
pub type Slope { rise: F64, run: F64, exponent: Int }

pub fn Slope.of(rise: F64, run: F64 = 1.0) -> Slope {
  (rise_fraction, rise_exponent) = rise.frexp()
  (run_fraction, run_exponent) = run.frexp()
  Slope { rise: rise_fraction, run: run_fraction, exponent: rise_exponent - run_exponent }
}

pub fn Slope.times(self, other: Slope) -> Slope {
  Slope { rise: @rise * other.rise, run: @run * other.run, exponent: @exponent + other.exponent }
}

// Returns the same slope, in a form that can't underflow however long a chain of `times` gets.
pub fn Slope.normalized(self) -> Slope {
  fraction = Slope.of(@rise, @run)
  Slope { ..fraction, exponent: fraction.exponent + @exponent }
}

// Returns the change in the result when the operand changes by `amount`.
pub fn Slope.apply(self, amount: F64) -> F64 {
  if amount == 0.0 { return 0.0 }
  (fraction, exponent) = amount.frexp()
  (fraction / @run * @rise).ldexp(exponent + @exponent)
}
