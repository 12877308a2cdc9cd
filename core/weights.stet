// The slopes of the operations that have two operands.
import ./slope { Slope }
import ./span { Span }

// The slopes are suspect if they magnify the damage that rounding has done to an operand's sides.
pub data Weights { first: Slope, second: Slope, are_suspect: Bool }

pub fn Weights.of_sum(sign: F64) -> Weights {
  Weights { first: Slope.of(1.0), second: Slope.of(sign), are_suspect: false }
}

// These return none if an operand's span isn't known.
pub fn Weights.of_product(first: Span?, second: Span?) -> Weights? {
  (a, b) = (try first, try second)
  Weights {
    first: b.mean(),
    second: a.mean(),
    are_suspect: a.is_magnified_by(b) or b.is_magnified_by(a),
  }
}

pub fn Weights.of_quotient(first: Span?, second: Span?) -> Weights? {
  (a, b) = (try first, try second)
  Weights {
    first: b.mean_reciprocal(),
    second: a.mean().times(b.reciprocal_slope()),
    are_suspect: a.is_magnified_by(b) or b.is_magnified_by(a) or b.is_magnified_by(b),
  }
}
