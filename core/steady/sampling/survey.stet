// Goes through a formula at one instant, to find the rounding that a spot's own error leaves out.
// It's done once for a stretch, so that samples don't pay for it.
import ../../value/plain { Plain, blur_of_term, slack_of }
import ../tape { Tape }
import ../trace { Ends }
import ./rest { Rest }
import ./sample { Frame, branch_for, branch_heading }
import ./slip { slip_of_choice, slip_through }
import ./spot { Spot, scaled }

// The lists have an item for each step. Only the steps that are watched can break a tie, so the
// others are passed over.
pub type Survey {
  frame: read Frame,
  distance: F64,
  lean: F64,
  terms: List<Terms>,
  pub readonly rests: List<Rest?>,
  pub readonly slips: List<F64>,
}

pub fn Survey.new(frame: Frame, distance: F64, lean: F64) -> Survey {
  size = frame.anchors.size
  (terms, slips) = (List.filled(size, Terms {}), List.filled(size, 0.0))
  Survey { frame, distance, lean, terms, rests: List<Rest?>.filled(size, none), slips }
}

// What has gone into a step's shift.
data Terms {
  // Their size, and what the rounding of the inputs themselves may do to their sum.
  gross: F64 = 0.0,
  blur: F64 = 0.0,
  // Whether a choice in them follows another branch at an end of the way.
  is_partway: Bool = false,
}

fn Terms.times(self, slope: F64) -> Terms {
  Terms { ..self, gross: scaled(@gross, slope.abs()), blur: scaled(@blur, slope.abs()) }
}

// `damage` is how far off the slopes may be, as a fraction of them.
fn Terms.through(spot: Spot, a: Terms, b: Terms, damage: F64) -> Terms {
  (first, second) = (a.times(spot.slopes.0), b.times(spot.slopes.1))
  gross = first.gross + second.gross
  blur = first.blur + second.blur + damage * gross + blur_of_term(gross)
  Terms { gross, blur, is_partway: a.is_partway or b.is_partway }
}

// These estimates grow without bound beside a pole, and in a long recurrence. So a step is trusted
// to this fraction of its size.
const most_damage = 1e-9

fn damage(ends: Ends, spot: Spot) -> F64 {
  size = max(max(ends.before.abs(), ends.after.abs()), spot.value.abs())
  if ends.blur < most_damage * size { ends.blur / size } else { 0.0 }
}

// Returns the step that comes after `spots`, held still if it's at rest.
pub fn Survey.next_spot(edit self, tape: Tape, spots: [Spot]) -> Spot {
  i = spots.size
  spot = @frame.next_spot(tape, spots, @distance, @lean)
  if not tape.is_watched[i] { return spot }
  (anchor, ends) = (@frame.anchors[i], tape.ends[i])
  var terms = @terms_of(tape, spots, spot), slip = @slip_of(tape, spots, spot)
  if tape.steps[i] is :operation(_, _, _) | :function(_, _) {
    size = max(spot.value.abs(), spot.bulk)
    terms.blur = min(terms.blur, most_damage * size)
    slip = min(slip, most_damage * size.max_ignoring_nan(anchor.value.abs()))
  }

  // The ends of a step that's on other branches there say nothing of its pace here.
  slack = slack_of(terms.blur, terms.gross)
  found = Rest.of(spot, @distance, slack, if terms.is_partway { none } else { ends })

  // Only an operation has terms that offset each other. Any other step just passes them on.
  rest = if tape.steps[i] is :operation(_, _, _) { found } else { none }
  if found is none {
    terms.gross = spot.shift.abs()
  } else if rest?.pace == 0.0 and ends.before == ends.after {
    // It's held just where both of its ends have it, so no rounding is left in it.
    terms = Terms { is_partway: terms.is_partway }
  }

  (@terms[i], @rests[i], @slips[i]) = (terms, rest, slip)
  rest?.holding(spot, anchor, @frame.direction * @distance) else spot
}

fn Survey.terms_of(self, tape: Tape, spots: [Spot], spot: Spot) -> Terms {
  match tape.steps[spots.size] {
    :constant => Terms {}
    :input(_, change) => {
      ends = tape.ends[spots.size]
      blur = Plain.of_input(ends.before, ends.after, change).change.blur
      Terms { gross: change.abs(), blur }.times(@distance)
    }
    :operation(:plus | :minus, a, b) => Terms.through(spot, @terms[a], @terms[b], 0.0)
    :operation(_, a, b) => {
      both = damage(tape.ends[a], spots[a]) + damage(tape.ends[b], spots[b])
      Terms.through(spot, @terms[a], @terms[b], both)
    }
    :function(_, x) => Terms.through(spot, @terms[x], Terms {}, damage(tape.ends[x], spots[x]))
    :choice(gap, branches) => {
      branch = branch_heading(spots[gap], @lean, branches) else return Terms {}
      is_at_ends = [tape.ends[gap].before, tape.ends[gap].after].all(value => {
        branch_for(Spot { value }, branches) == branch
      })

      Terms { ..@terms[branch], is_partway: @terms[branch].is_partway or not is_at_ends }
    }
  }
}

fn Survey.slip_of(self, tape: Tape, spots: [Spot], spot: Spot) -> F64 {
  anchor = @frame.anchors[spots.size]
  match tape.steps[spots.size] {
    :constant | :input(_, _) => 0.0
    :operation(_, a, b) => slip_through(anchor, spot, @slips[a], @slips[b])
    :function(_, x) => slip_through(anchor, spot, @slips[x], 0.0)
    :choice(gap, branches) => {
      branch = branch_heading(spots[gap], @lean, branches) else return 0.0
      @slips[branch] + slip_of_choice(anchor, @frame.anchors[branch], spot)
    }
  }
}
