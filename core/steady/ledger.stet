// What each cause has been credited with so far, and how far that can be trusted.
import math
import ../value/floats { largest_size }

// The lists have an item for each of a tape's causes.
pub data Ledger {
  parts: List<F64>,
  // What each part would be if none of its credits offset another.
  gross: List<F64>,
  // What couldn't be accounted for, however closely it was looked at.
  doubt: F64 = 0.0,
  // What rounding may have done to the parts.
  noise: F64 = 0.0,
  // What rounding costs the formula however it's split, which isn't held against the parts.
  formula_error: F64 = 0.0,
}

pub fn Ledger.new(causes: Size) -> Ledger {
  Ledger { parts: List.filled(causes, 0.0), gross: List.filled(causes, 0.0) }
}

pub fn Ledger.credit(edit self, amounts: [F64], weight: F64) {
  for cause, amount in amounts { @credit_one(cause, weight * amount) }
}

pub fn Ledger.credit_one(edit self, cause: Size, amount: F64) {
  @parts[cause] += amount
  @gross[cause] += amount.abs()
}

pub fn Ledger.add(edit self, other: Ledger) {
  for cause, part in other.parts {
    @parts[cause] += part
    @gross[cause] += other.gross[cause]
  }

  @doubt += other.doubt
  @noise += other.noise
  @formula_error += other.formula_error
}

pub fn Ledger.total(self) -> F64 { math.exact_sum(@parts) }

// Each contribution has to be good to this fraction of the largest.
const accuracy = 1e-9

// The change that the parts are held to has the formula's error at both ends, and that's only
// rough.
const total_margin = 16.0

// The noise may cost three more digits than the formula loses by itself.
const noise_margin = 1000.0

// Whether the parts are good enough to report for this change. Their noise can dwarf the formula's
// own error where the way comes close to dividing zero by zero.
pub fn Ledger.is_accurate(self, change: F64) -> Bool {
  allowed = accuracy * largest_size(@parts) + @noise
  @doubt <= allowed
    and (change - @total()).abs() <= allowed + total_margin * @formula_error
    and @noise <= accuracy * largest_size(@gross) + noise_margin * @formula_error
}
