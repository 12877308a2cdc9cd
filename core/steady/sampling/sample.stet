// A whole formula at one instant of the way.
import ../../value/side { Fault }
import ../tape { Tape, Watch }
import ./spot { Spot, branch_for }

pub data Sample {
  // How far it is from its frame's instant, as a part of the way.
  distance: F64,
  spots: List<Spot>,
  // Whether the result needs each step here.
  is_followed: List<Bool>,
  // The steps that its frame holds at rest, in order.
  resting: List<Size>,
}

pub fn Sample.of(
  tape: Tape,
  distance: F64,
  take spots: List<Spot>,
  take resting: List<Size>,
) -> Sample {
  Sample { distance, is_followed: followed(tape, spots), spots, resting }
}

fn followed(tape: Tape, spots: [Spot]) -> List<Bool> {
  var is_followed = List.filled(spots.size, false)
  is_followed[spots.size - 1] = true
  for i, step in reverse tape.steps {
    if not is_followed[i] { continue }
    match step {
      :constant | :input(_, _) => {}
      :operation(_, a, b) => {
        is_followed[a] = true
        is_followed[b] = true
      }
      :function(_, operand) => is_followed[operand] = true
      :choice(gap, branches) => {
        is_followed[gap] = true
        if branch_for(spots[gap], branches) is some(branch) { is_followed[branch] = true }
      }
    }
  }

  is_followed
}

// Returns the formula's last step.
pub fn Sample.answer(self) -> Spot { @spots[@spots.size - 1] }

// Returns why the formula has no value here, or none if it has one.
pub fn Sample.fault(self, tape: Tape) -> Fault? {
  for i, spot in @spots {
    if spot.has_value() or not @is_followed[i] { continue }
    return match tape.steps[i] {
      :operation(:over, _, divisor) if @spots[divisor].value == 0.0 => :division_by_zero
      :function(curve, operand) => curve.domain_fault(@spots[operand].value) else :overflow
      :constant => :constant_not_finite
      else => :overflow
    }
  }

  none
}

// Returns the watched steps that are zero here, but not in the other sample.
pub fn Sample.zeros_not_in(self, tape: Tape, other: Sample) -> List<Watch> {
  tape.watches.filter(watch => {
    watch.kind != :exponent
      and @is_followed[watch.owner]
      and @spots[watch.step].value == 0.0
      and other.spots[watch.step].value != 0.0
  })
}
