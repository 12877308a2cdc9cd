// The operations that have two operands, and their slopes.
import ./side { Side }
import ./slope { Slope }
import ./span { Span }
import ./split { Degree }

pub type Operator = plus | minus | times | over

// Returns the operation's result on one side.
pub fn Operator.on(self, first: Side, second: Side) -> Side {
  match self {
    :plus => first.plus(second)
    :minus => first.plus(second.negated())
    :times => first.times(second)
    :over => first.over(second)
  }
}

pub fn Operator.degree(self, first: Degree, second: Degree) -> Degree {
  match self {
    :plus | :minus => max(first, second)
    :times => min(first + second, 3)
    :over => if second == 0 { first } else { 3 }
  }
}

// Returns none if the slopes depend on a span that isn't known.
pub fn Operator.weights(self, first: Span?, second: Span?) -> Weights? {
  match self {
    :plus => Weights.of_sum(1.0)
    :minus => Weights.of_sum(-1.0)
    :times => Weights.of_product(try first, try second)
    :over => Weights.of_quotient(try first, try second)
  }
}

// The slopes are suspect if they magnify the damage that rounding has done to an operand's sides.
pub data Weights { first: Slope, second: Slope, are_suspect: Bool }

fn Weights.of_sum(sign: F64) -> Weights {
  Weights { first: Slope.of(1.0), second: Slope.of(sign), are_suspect: false }
}

fn Weights.of_product(a: Span, b: Span) -> Weights {
  Weights {
    first: b.mean(),
    second: a.mean(),
    are_suspect: a.is_magnified_by(b) or b.is_magnified_by(a),
  }
}

fn Weights.of_quotient(a: Span, b: Span) -> Weights {
  Weights {
    first: b.mean_reciprocal(),
    second: a.mean().times(b.reciprocal_slope()),
    are_suspect: a.is_magnified_by(b) or b.is_magnified_by(a) or b.is_magnified_by(b),
  }
}
