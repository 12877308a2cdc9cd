// How fast each cause is moving a step at one instant.
import ../../value/floats { rounding_unit, scaled }
import ../tape { Tape }
import ./sample { Sample }
import ./spot { branch_for, spot_margin }

// How much each cause would move a step over the whole way, at the speed that it has at an instant.
pub data Paces {
  by_cause: List<F64>,
  // Roughly how far off those may be.
  noise: F64,
  // How far off the step's movement since its anchor may be.
  shift_error: F64,
  // What plain floats may lose of the step's value, however it's split.
  formula_error: F64,
}

// Works back from the step, so that all of the causes take one pass.
pub fn Paces.of(tape: Tape, sample: Sample, target: Size) -> Paces {
  spots = sample.spots
  var by_cause = List.filled(tape.causes.size, 0.0), weights = List.filled(target + 1, 0.0)
  var terms = 0.0, values = 0.0, error = 0.0
  weights[target] = 1.0
  for i in reverse 0..=target {
    weight = weights[i]
    if weight == 0.0 { continue }
    spot = spots[i]
    terms += scaled(spot.pace, weight).abs()
    values += scaled(spot.value, weight).abs()
    error = max(error, scaled(spot.error, weight).abs())
    match tape.steps[i] {
      :constant => {}
      :input(cause, change) => by_cause[cause] += weight * change
      :operation(_, a, b) => {
        (first, second) = (scaled(spot.slopes.0, weight), scaled(spot.slopes.1, weight))
        weights[a] += first
        weights[b] += second
        terms += scaled(spots[a].pace, first).abs() + scaled(spots[b].pace, second).abs()
        values += scaled(spots[a].value, first).abs() + scaled(spots[b].value, second).abs()
      }
      :function(_, operand) => weights[operand] += scaled(spot.slopes.0, weight)
      :choice(gap, branches) => {
        if branch_for(spots[gap], branches) is some(branch) { weights[branch] += weight }
      }
    }
  }

  Paces {
    by_cause,
    noise: spot_margin * rounding_unit * terms + dropped_pace(tape, sample, weights),
    shift_error: spot_margin * (error + rounding_unit * spots[target].residue.abs()),
    formula_error: spot_margin * rounding_unit * values,
  }
}

// A step at rest leaves out some of its operands' paces, which their causes are still credited
// with. Returns how much that comes to, given the weight of each step.
fn dropped_pace(tape: Tape, sample: Sample, weights: [F64]) -> F64 {
  var total = 0.0
  for step in reverse sample.resting {
    if step >= weights.size or weights[step] == 0.0 { continue }
    :operation(_, a, b) = tape.steps[step] else panic("only an operation rests")
    spot = sample.spots[step]
    given =
      scaled(sample.spots[a].pace, spot.slopes.0) + scaled(sample.spots[b].pace, spot.slopes.1)
    total += scaled(given - spot.pace, weights[step]).abs()
  }

  total
}
