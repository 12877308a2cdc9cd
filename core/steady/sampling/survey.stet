// Goes through a formula at one instant, to find the rounding that a spot's own error leaves out.
// It's done once for a stretch, so that samples don't pay for it.
import ../../value/terms { Terms, relative_blur }
import ../tape { Tape }
import ../trace { Ends }
import ./hold { Hold }
import ./rest { Rest }
import ./slip { slip_of_choice, slip_through }
import ./spot { Spot, branch_for, branch_heading }

// The lists have an item for each step. Only the steps that are watched can break a tie, so the
// others are passed over.
pub type Survey {
  anchors: [Spot],
  distance: F64,
  lean: F64,
  // What has gone into each step's shift.
  terms: List<Terms>,
  // Whether a choice in that follows another branch at an end of the way.
  is_partway: List<Bool>,
  slips: List<F64>,
}

pub fn Survey.new(anchors: [Spot], distance: F64, lean: F64) -> Survey {
  size = anchors.size
  Survey {
    anchors,
    distance,
    lean,
    terms: List.filled(size, Terms {}),
    is_partway: List.filled(size, false),
    slips: List.filled(size, 0.0),
  }
}

// Blurs and slips grow without bound beside a pole, and in a long recurrence. So a step is trusted
// to this fraction of its size, which is the steady split's own accuracy.
const most_relative_blur = 1e-9

// Returns the relative blur that an operand gives to a slope, or zero if that's past believing.
fn slope_blur(ends: Ends, spot: Spot) -> F64 {
  size = max(max(ends.before.abs(), ends.after.abs()), spot.value.abs())
  if ends.blur < most_relative_blur * size { relative_blur(ends.blur, size) } else { 0.0 }
}

// `spot` is the step that comes after `spots`. Returns how it has to be held.
pub fn Survey.visit(edit self, tape: Tape, spots: [Spot], spot: Spot) -> Hold {
  i = spots.size
  if not tape.is_watched[i] { return Hold { step: i } }
  (anchor, ends) = (@anchors[i], tape.ends[i])
  var terms = @terms_of(tape, spots, spot), slip = @slip_of(tape, spots, spot)
  if tape.steps[i] is :operation(_, _, _) | :function(_, _) {
    size = max(spot.value.abs(), spot.bulk)
    terms.blur = min(terms.blur, most_relative_blur * size)
    slip = min(slip, most_relative_blur * size.max_ignoring_nan(anchor.value.abs()))
  }

  // The ends of a step that's on other branches there say nothing of its pace here.
  @is_partway[i] = @has_partway_choice(tape, spots)
  found = Rest.of(spot, @distance, terms, if @is_partway[i] { none } else { ends })

  // Only an operation has terms that offset each other. Any other step just passes them on.
  rest = if tape.steps[i] is :operation(_, _, _) { found } else { none }
  if found is none {
    terms.gross = spot.shift.abs()
  } else if rest?.pace == 0.0 and ends.before == ends.after {
    // It's held just where both of its ends have it, so no rounding is left in it.
    terms = Terms {}
  }

  (@terms[i], @slips[i]) = (terms, slip)
  Hold { step: i, rest, slip }
}

fn Survey.terms_of(self, tape: Tape, spots: [Spot], spot: Spot) -> Terms {
  match tape.steps[spots.size] {
    :constant => Terms {}
    :input(_, change) => {
      ends = tape.ends[spots.size]
      Terms { ..Terms.of_input(ends.before, ends.after, change).scaled(@distance), net: spot.shift }
    }
    :operation(operator, a, b) => {
      (first, second) = (@terms[a].scaled(spot.slopes.0), @terms[b].scaled(spot.slopes.1))
      if operator is :plus | :minus { return Terms.of_shift(spot.shift, first, second, 0.0) }
      both = slope_blur(tape.ends[a], spots[a]) + slope_blur(tape.ends[b], spots[b])
      Terms.of_shift(spot.shift, first, second, both)
    }
    :function(_, x) => {
      operand = @terms[x].scaled(spot.slopes.0)
      Terms.of_shift(spot.shift, operand, Terms {}, slope_blur(tape.ends[x], spots[x]))
    }
    :choice(gap, branches) => {
      branch = branch_heading(spots[gap], @lean, branches) else return Terms {}
      Terms { ..@terms[branch], net: spot.shift }
    }
  }
}

fn Survey.has_partway_choice(self, tape: Tape, spots: [Spot]) -> Bool {
  match tape.steps[spots.size] {
    :constant | :input(_, _) => false
    :operation(_, a, b) => @is_partway[a] or @is_partway[b]
    :function(_, x) => @is_partway[x]
    :choice(gap, branches) => {
      branch = branch_heading(spots[gap], @lean, branches) else return false
      @is_partway[branch] or [tape.ends[gap].before, tape.ends[gap].after].any(value => {
        branch_for(Spot { value }, branches) != branch
      })
    }
  }
}

fn Survey.slip_of(self, tape: Tape, spots: [Spot], spot: Spot) -> F64 {
  anchor = @anchors[spots.size]
  match tape.steps[spots.size] {
    :constant | :input(_, _) => 0.0
    :operation(_, a, b) => slip_through(anchor, spot, @slips[a], @slips[b])
    :function(_, x) => slip_through(anchor, spot, @slips[x], 0.0)
    :choice(gap, branches) => {
      branch = branch_heading(spots[gap], @lean, branches) else return 0.0
      @slips[branch] + slip_of_choice(anchor, @anchors[branch], spot)
    }
  }
}
