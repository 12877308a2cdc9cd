// A whole formula at one instant of the way, and how fast each cause is moving it there.
import ./side { Point, rounding_unit }
import ./spot { Spot, no_value, scaled }
import ./tape { Tape }
import ./trace { Ends }

// An anchor for each step, all at one instant, and the side of that instant that they serve. Others
// are measured from it, so those that are very near to it can still be told apart.
pub data Frame {
  anchors: List<Spot>,
  // This is 1 for the way ahead of it, and -1 for the way behind.
  direction: F64,
}

// The two ends take their anchors from the default report, and so settle each tie as it does.
pub fn Frame.at_start(tape: Tape) -> Frame {
  Frame { anchors: tape.ends.map(ends => Spot { value: ends.before }), direction: 1.0 }
}

pub fn Frame.at_end(tape: Tape) -> Frame {
  var anchors = List<Spot>()
  for i, step in tape.steps {
    anchors.push(
      if step is :choice(gap, branches) {
        if branch_for(anchors[gap], branches) is some(branch) {
          anchors[branch]
        } else {
          no_value()
        }
      } else {
        new_anchor(tape.ends[i])
      }
    )
  }

  Frame { anchors, direction: -1.0 }
}

// A small change has digits that the new value lacks.
fn new_anchor(ends: Ends) -> Spot {
  if not (ends.change.abs() < ends.before.abs() / 1024.0) { return Spot { value: ends.after } }
  point = Point.of_sum(ends.before, ends.change)
  Spot { value: point.value, residue: point.residue }
}

pub fn branch_for(gap: Spot, branches: [Size; 3]) -> Size? {
  if not gap.has_value() { return none }
  branches[if gap.value < 0.0 { 0 } else if gap.value == 0.0 { 1 } else { 2 }]
}

// The distance is from its frame's instant, as a part of the way.
pub data Sample { distance: F64, spots: List<Spot> }

// How many times its estimate a rounding error may be.
pub const noise_margin = 4.0

pub fn Frame.sample(self, tape: Tape, distance: F64) -> Sample {
  var spots = List<Spot>()
  spots.reserve(tape.steps.size)
  for i, step in tape.steps {
    anchor = @anchors[i]
    spot = match step {
      :constant => Spot { value: anchor.value }
      :input(_, change) => anchor.as_input(change, @direction * distance)
      :operation(operator, a, b) => {
        anchor.as_operation(operator, @anchors[a].value, spots[a], spots[b])
      }
      :function(curve, operand) => anchor.as_function(curve, @anchors[operand], spots[operand])
      :choice(gap, branches) => match branch_for(spots[gap], branches) {
        some(branch) => anchor.as_choice(@anchors[branch], spots[branch])
        none => no_value()
      }
    }

    spots.push(spot.zeroed_within(noise_margin * spot.error, anchor))
  }

  Sample { distance, spots }
}

pub fn Sample.outcome(self) -> Spot { @spots[@spots.size - 1] }

// How much each cause would move a step over the whole way, at the speed that it has at an instant.
pub data Paces {
  by_cause: List<F64>,
  // Roughly how far off those may be, and how far off the step's movement since its anchor may be.
  noise: F64,
  blur: F64,
  // What plain floats may lose of the step's value.
  rounding: F64,
}

pub fn Sample.paces(self, tape: Tape) -> Paces { @paces_of(tape, @spots.size - 1) }

// Works back from the step, so that all of the causes take one pass.
pub fn Sample.paces_of(self, tape: Tape, target: Size) -> Paces {
  var by_cause = List.filled(tape.causes.size, 0.0), weights = List.filled(target + 1, 0.0)
  var terms = 0.0, values = 0.0, blur = 0.0
  weights[target] = 1.0
  for i in reverse 0..=target {
    weight = weights[i]
    if weight == 0.0 { continue }
    spot = @spots[i]
    terms += scaled(spot.pace, weight).abs()
    values += scaled(spot.value, weight).abs()
    blur = max(blur, scaled(spot.error, weight).abs())
    match tape.steps[i] {
      :constant => {}
      :input(cause, change) => by_cause[cause] += weight * change
      :operation(_, a, b) => {
        (first, second) = (scaled(spot.slopes.0, weight), scaled(spot.slopes.1, weight))
        weights[a] += first
        weights[b] += second
        terms += scaled(@spots[a].pace, first).abs() + scaled(@spots[b].pace, second).abs()
      }
      :function(_, operand) => weights[operand] += scaled(spot.slopes.0, weight)
      :choice(gap, branches) => {
        if branch_for(@spots[gap], branches) is some(branch) { weights[branch] += weight }
      }
    }
  }

  Paces {
    by_cause,
    noise: noise_margin * rounding_unit * terms,
    blur: noise_margin * (blur + rounding_unit * @spots[target].residue.abs()),
    rounding: noise_margin * rounding_unit * values,
  }
}

pub fn Paces.is_finite(self) -> Bool { @noise.is_finite() and @by_cause.all(it => it.is_finite()) }

pub fn largest_size(amounts: [F64]) -> F64 {
  var largest = 0.0
  for amount in amounts { largest = max(largest, amount.abs()) }

  largest
}
