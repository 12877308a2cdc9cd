// The operations that have two operands, and their slopes.
import ./side { Point, Side }
import ./slope { Slope }
import ./span { Span }
import ./split { Degree }

pub type Operator = plus | minus | times | over

// Returns the operation's result on one side.
pub fn Operator.on(self, first: Side, second: Side) -> Side {
  match self {
    :plus => first.plus(second)
    :minus => first.plus(second.negated())
    :times => first.times(second)
    :over => first.over(second)
  }
}

pub fn Operator.at(self, first: F64, second: F64) -> F64 {
  match self {
    :plus => first + second
    :minus => first - second
    :times => first * second
    :over => first / second
  }
}

// Returns the operation's result on the new side, given each operand's old and new sides.
pub fn Operator.on_new(self, a_old: Side, a: Side, b_old: Side, b: Side) -> Side {
  if self is :plus | :minus { @on(addend(a_old, a, b), addend(b_old, b, a)) } else { @on(a, b) }
}

// Returns the new side to add to `other`. A value that started at zero is all change, so if the sum
// would swallow it, it goes in as a residue.
fn addend(before: Side, after: Side, other: Side) -> Side {
  small = after.value() else return after
  large = other.value() else return after
  if before.value() != 0.0 or small == 0.0 or large + small != large { return after }
  :known(Point { value: 0.0, residue: small, is_exact: false })
}

pub fn Operator.degree(self, first: Degree, second: Degree) -> Degree {
  match self {
    :plus | :minus => max(first, second)
    :times => min(first + second, 3)
    :over => if second == 0 { first } else { 3 }
  }
}

// Returns none if the slopes depend on a span that isn't known.
pub fn Operator.weights(self, first: Span?, second: Span?) -> Weights? {
  match self {
    :plus => Weights.of_sum(1.0)
    :minus => Weights.of_sum(-1.0)
    :times => Weights.of_product(try first, try second)
    :over => Weights.of_quotient(try first, try second)
  }
}

// The slopes are suspect if they magnify the damage that rounding has done to an operand's sides.
pub data Weights { first: Slope, second: Slope, are_suspect: Bool }

// Returns the change in the result when the operands change by these amounts.
pub fn Weights.apply(self, first: F64, second: F64) -> F64 {
  @first.apply(first) + @second.apply(second)
}

fn Weights.of_sum(sign: F64) -> Weights {
  Weights { first: Slope.of(1.0), second: Slope.of(sign), are_suspect: false }
}

fn Weights.of_product(a: Span, b: Span) -> Weights {
  Weights {
    first: b.mean(),
    second: a.mean(),
    are_suspect: a.is_magnified_by(b) or b.is_magnified_by(a),
  }
}

fn Weights.of_quotient(a: Span, b: Span) -> Weights {
  Weights {
    first: b.mean_reciprocal(),
    second: a.mean().times(b.reciprocal_slope()),
    are_suspect: a.is_magnified_by(b) or b.is_magnified_by(a) or b.is_magnified_by(b),
  }
}
