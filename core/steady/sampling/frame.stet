// Works out a formula at any instant of the way, from anchors at one nearby.
import ../../value/floats { scaled }
import ../tape { Tape, Watch }
import ./paces { Paces }
import ./reading { Reading }
import ./rest { Rest }
import ./sample { Sample }
import ./spot { Spot, anchor_error, branch_for, branch_heading, no_value, spot_margin }
import ./survey { Survey }

// An anchor for each step, all at one instant, and the side of that instant that they serve. Others
// are measured from it, so those that are very near to it can still be told apart.
pub data Frame {
  anchors: List<Spot>,
  // This is 1 for the way ahead of it, and -1 for the way behind.
  direction: F64,
  // The sign to give each of these gaps where rounding can't tell it from zero.
  leanings: Map<Size, F64> = Map(),
  // These have an item for each step, if fitting the frame to its stretch found any.
  rests: List<Rest?> = [],
  slips: List<F64> = [],
}

// Returns this frame for a stretch that ends at `reach`. A step that only rounding has moved there,
// or has parted from zero, is kept so all along it.
pub fn Frame.fitted(self, tape: Tape, reach: F64) -> Frame {
  if tape.watches.is_empty() { return self }
  var survey = Survey(@anchors, reach, @direction, 0.0), spots = List<Spot>(), slips = List<F64>()
  for i, anchor in @anchors {
    spot = survey.visit(tape, spots, @next_spot(tape, spots, reach, 0.0))
    slips.push(if spot.value.abs() <= survey.slips[i] { 16.0 * survey.slips[i] } else { 0.0 })
    spots.push(spot.zeroed_within(spot_margin * spot.error + slips[i], anchor))
  }

  if survey.rests.all(rest => rest is none) and slips.all(slip => slip == 0.0) { return self }
  Frame { ..self, rests: survey.rests, slips }
}

// Returns this frame with those gaps leaning the way that they're seen to go in `clear`.
pub fn Frame.leaning(self, watches: [Watch], clear: Sample) -> Frame {
  gaps = watches.filter(watch => watch.kind == :gap and clear.spots[watch.step].has_value())
  Frame { ..self, leanings: Map.of(gaps, gap => (gap.step, clear.spots[gap.step].value.sign())) }
}

// The two ends take their anchors from the default report, and so settle each tie as it does.
pub fn Frame.at_start(tape: Tape) -> Frame {
  Frame { anchors: tape.ends.map(ends => Spot { value: ends.before }), direction: 1.0 }
}

pub fn Frame.at_end(tape: Tape) -> Frame {
  var anchors = List<Spot>()
  for i, step in tape.steps {
    anchors.push(
      if step is :choice(gap, branches) {
        if branch_for(anchors[gap], branches) is some(branch) {
          anchors[branch]
        } else {
          no_value()
        }
      } else {
        Spot.at_end(tape.ends[i])
      }
    )
  }

  Frame { anchors, direction: -1.0 }
}

pub fn Frame.sample(self, tape: Tape, distance: F64) -> Sample {
  spots = @spots(tape, distance, tape.steps.size)
  Sample.of(tape, distance, spots, not @rests.is_empty())
}

pub fn Frame.spot(self, tape: Tape, distance: F64, step: Size) -> Spot {
  @spots(tape, distance, step + 1)[step]
}

// Works out the first `count` steps.
fn Frame.spots(self, tape: Tape, distance: F64, count: Size) -> List<Spot> {
  var spots = List<Spot>()
  spots.reserve(count)
  for i in 0..count {
    spot = @next_spot(tape, spots, distance, 0.0)
    var settled = if @rests.is_empty() {
      spot.zeroed_within(spot_margin * spot.error, @anchors[i])
    } else {
      held = @rests[i]?.holding(spot, @anchors[i], @direction * distance) else spot
      held.zeroed_within(spot_margin * held.error + @slips[i], @anchors[i])
    }

    if settled.value == 0.0 and @leanings.get(i) is some(sign) { settled.value = sign * 5e-324 }
    spots.push(settled)
  }

  spots
}

// Returns the frame for one side of the instant at this distance. Whatever reaches zero there is
// made exactly zero, so steps that get there together agree on it, however they round.
pub fn Frame.moved(self, tape: Tape, distance: F64, direction: F64) -> Frame {
  var survey = Survey(@anchors, distance, @direction, direction), spots = List<Spot>()
  spots.reserve(tape.steps.size)
  for i, anchor in @anchors {
    spot = survey.visit(tape, spots, @next_spot(tape, spots, distance, direction))
    movement = max(scaled(distance, spot.pace).abs(), spot.shift.abs().max_ignoring_nan(0.0))
    from_anchors = anchor_error(spot.bulk, movement) + survey.slips[i]

    // One that creeps through zero is left for a search from here, which can place it more finely.
    own = min(4.0 * spot_margin * spot.error, max(1e-14 * spot.bulk, 1e-9 * spot.pace.abs()))
    settled = spot.zeroed_within(max(own, from_anchors), anchor)
    has_arrived = settled.value == 0.0 and anchor.value != 0.0
    spots.push(if has_arrived { Spot { ..settled, error: 0.0 } } else { settled })
  }

  Frame { anchors: spots, direction }
}

// Works out the step that comes after `spots`.
fn Frame.next_spot(self, tape: Tape, spots: [Spot], distance: F64, lean: F64) -> Spot {
  anchor = @anchors[spots.size]
  match tape.steps[spots.size] {
    :constant => Spot { value: anchor.value }
    :input(_, change) => anchor.as_input(change, @direction * distance)
    :operation(operator, a, b) =>
      anchor.as_operation(operator, @anchors[a].value, spots[a], spots[b])
    :function(curve, operand) => anchor.as_function(curve, @anchors[operand], spots[operand])
    :choice(step, branches) => {
      branch = branch_heading(spots[step], lean, branches) else return no_value()
      anchor.as_choice(@anchors[branch], spots[branch])
    }
  }
}

pub fn Frame.reading(self, tape: Tape, distance: F64) -> Reading {
  sample = @sample(tape, distance)
  paces = Paces.of(tape, sample, sample.spots.size - 1)
  Reading { sample, paces }
}
