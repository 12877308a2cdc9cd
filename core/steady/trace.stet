// The whole formula behind a value, which the steady split works out again all along the way.
import sha256
import ../value/curve { Curve }
import ../value/operator { Operator }

// One step of a formula, and what the default report has for it. A number that's missing is NaN.
pub type Trace {
  // Equal steps have the same digest, so that one which is used many times is worked out once.
  pub readonly digest: Digest,
  pub readonly ends: Ends,
  pub readonly origin: Origin,
}

pub type Digest = [u8; 32]

// The blur is how far rounding may have taken the two values from the numbers on paper.
pub data Ends { before: F64, after: F64, change: F64, blur: F64 = 0.0 }

pub type Origin =
  | constant
  // An input that changed, and its cause.
  | input(Text)
  // A value whose steps weren't kept, and one of its causes.
  | untraced(Text)
  | operation(Operator, Frozen<Trace>, Frozen<Trace>)
  | function(Curve, Frozen<Trace>)
  // The gap between the compared values, and the branches for a negative, zero and positive gap.
  | choice(Frozen<Trace>, Frozen<Trace>, Frozen<Trace>, Frozen<Trace>)

// No input for the cause changed, anywhere in the formula.
pub spec fn Trace.spares(self, cause: Text) -> Bool { @origin.spares(cause) }

pub spec fn Origin.spares(self, cause: Text) -> Bool {
  match self {
    :constant | :untraced(_) => true
    :input(name) => name != cause
    :operation(_, first, second) => first.origin.spares(cause) and second.origin.spares(cause)
    :function(_, operand) => operand.origin.spares(cause)
    :choice(gap, negative, zero, positive) => {
      gap.origin.spares(cause)
        and negative.origin.spares(cause)
        and zero.origin.spares(cause)
        and positive.origin.spares(cause)
    }
  }
}

pub fn Trace.of(ends: Ends, take origin: Origin) -> Frozen<Trace> {
  Frozen.of(Trace { digest: digest_of(ends, origin), ends, origin })
}

fn digest_of(ends: Ends, origin: Origin) -> Digest {
  var hash = sha256.Sha256.new()
  for number in [ends.before, ends.after, ends.change] { hash.add(number.bits().le_bytes()) }
  hash.add(match origin {
    :constant => "constant"
    :input(cause) => "input {cause}"
    :untraced(cause) => "untraced {cause}"
    :operation(operator, _, _) => "{operator}"
    :function(curve, _) => "{curve}"
    :choice(_, _, _, _) => "choice"
  })

  for operand in origin.operands() { hash.add(operand.digest) }

  hash.digest()
}

pub fn Origin.operands(self) -> List<Frozen<Trace>> {
  claim every cause: Text {
    if @spares(cause) {
      every operand in result { operand.spares(cause) }
    }
  }

  match self {
    :constant | :input(_) | :untraced(_) => []
    :operation(_, first, second) => [first, second]
    :function(_, operand) => [operand]
    :choice(gap, negative, zero, positive) => [gap, negative, zero, positive]
  }
}
