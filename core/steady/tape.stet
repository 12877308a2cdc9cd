// A traced formula as a list of steps. Each comes once, after its operands, and the result is last.
import ../report { Refusal }
import ../value/curve { Curve }
import ../value/operator { Operator }
import ./trace { Digest, Ends, Trace }

pub data Tape {
  steps: List<Step>,
  ends: List<Ends>,
  // The causes that changed.
  causes: List<Text>,
  watches: List<Watch>,
  // Whether each step is watched, or goes into one that is.
  is_watched: List<Bool>,
}

// An operand that can make its owner change abruptly.
pub data Watch { owner: Size, step: Size, kind: WatchKind }

// A gap and a singular operand do that at zero. An exponent does it where it has a sharp peak.
pub type WatchKind = gap | singular | exponent

// An operand is a position in the tape's steps, and a cause is one in its causes.
pub type Step =
  | constant
  // The cause, and the change.
  | input(Size, F64)
  | operation(Operator, Size, Size)
  | function(Curve, Size)
  // The gap between the compared values, and the branches for a negative, zero and positive gap.
  | choice(Size, [Size; 3])

// It keeps a stack of its own, since a formula may be any number of steps deep.
pub fn Tape.of(result_trace: Frozen<Trace>) -> Tape fails Refusal {
  claim if succeeds {
    every cause: Text {
      if result_trace.spares(cause) { not result.causes.has(cause) }
    }
  }

  var steps = List<Step>(), ends = List<Ends>()
  var places = Map<Digest, Size>(), causes = Map<Text, Size>()
  var waiting: List<Frozen<Trace>> = [result_trace]
  while waiting.pop() is some(trace) {
    invariant every cause: Text {
      if result_trace.spares(cause) {
        not causes.has(cause) and every item in waiting { item.spares(cause) }
      }
    }

    if places.has(trace.digest) { continue }
    if trace.origin.operands().first_where(it => not places.has(it.digest)) is some(operand) {
      waiting.push(trace)
      waiting.push(operand)
      continue
    }

    step: Step = match trace.origin {
      :constant => :constant
      :input(cause) => :input(causes.get_or_insert(cause, causes.size), trace.ends.change)
      :untraced(cause) => fail Refusal.not_traced(cause)
      :operation(operator, a, b) => :operation(operator, places[a.digest], places[b.digest])
      :function(curve, operand) => :function(curve, places[operand.digest])
      :choice(gap, negative, zero, positive) => {
        branches = [places[negative.digest], places[zero.digest], places[positive.digest]]
        :choice(places[gap.digest], branches)
      }
    }

    places[trace.digest] = steps.size
    steps.push(step)
    ends.push(trace.ends)
  }

  watches = watches_of(steps)
  Tape { is_watched: watched(steps, watches), watches, steps, ends, causes: causes.keys() }
}

fn watches_of(steps: [Step]) -> List<Watch> {
  var watches = List<Watch>()
  for owner, step in steps {
    watch = match step {
      :choice(gap, _) => Watch { owner, step: gap, kind: :gap }
      :operation(:over, _, divisor) => Watch { owner, step: divisor, kind: :singular }
      :function(curve, x) if curve.is_singular_at_zero() => Watch {
        owner,
        step: x,
        kind: :singular,
      }
      :function(:exp, x) => Watch { owner, step: x, kind: :exponent }
      else => continue
    }

    if steps[watch.step] is not :constant { watches.push(watch) }
  }

  watches
}

fn watched(steps: [Step], watches: [Watch]) -> List<Bool> {
  var is_watched = List.filled(steps.size, false)
  for watch in watches { is_watched[watch.step] = true }

  for i, step in reverse steps {
    if not is_watched[i] { continue }
    operands: List<Size> = match step {
      :constant | :input(_, _) => []
      :operation(_, a, b) => [a, b]
      :function(_, operand) => [operand]
      :choice(_, branches) => copy branches[..]
    }

    for operand in operands { is_watched[operand] = true }
  }

  is_watched
}
