// Goes through a formula at one instant, to find the rounding that a spot's own error leaves out.
// It's done once for a stretch, so that samples don't pay for it.
import ./sample { Frame, branch_heading }
import ./slip { slip_of_choice, slip_through }
import ./spot { Spot }
import ./tape { Tape }

// The lists have an item for each step so far.
pub type Survey { frame: read Frame, distance: F64, lean: F64, pub readonly slips: List<F64> = [] }

pub fn Survey.new(frame: Frame, distance: F64, lean: F64) -> Survey {
  Survey { frame, distance, lean }
}

// These estimates grow without bound beside a pole, and in a long recurrence. So a step is trusted
// to this fraction of its size.
const most_damage = 1e-9

// Returns the step that comes after `spots`.
pub fn Survey.next_spot(edit self, tape: Tape, spots: [Spot]) -> Spot {
  i = spots.size
  anchor = @frame.anchors[i]
  spot = @frame.next_spot(tape, spots, @distance, @lean)
  var slip = @slip_of(tape, spots, spot)
  if tape.steps[i] is :operation(_, _, _) | :function(_, _) {
    size = max(spot.value.abs(), spot.bulk)
    slip = min(slip, most_damage * size.max_ignoring_nan(anchor.value.abs()))
  }

  @slips.push(slip)
  spot
}

fn Survey.slip_of(self, tape: Tape, spots: [Spot], spot: Spot) -> F64 {
  anchor = @frame.anchors[spots.size]
  match tape.steps[spots.size] {
    :constant | :input(_, _) => 0.0
    :operation(_, a, b) => slip_through(anchor, spot, @slips[a], @slips[b])
    :function(_, x) => slip_through(anchor, spot, @slips[x], 0.0)
    :choice(gap, branches) => {
      branch = branch_heading(spots[gap], @lean, branches) else return 0.0
      @slips[branch] + slip_of_choice(anchor, @frame.anchors[branch], spot)
    }
  }
}
