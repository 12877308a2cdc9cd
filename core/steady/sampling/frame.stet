// Works out a formula at any instant of the way, from anchors at one nearby.
import ../tape { Tape, Watch }
import ./hold { Hold }
import ./paces { Paces }
import ./reading { Reading }
import ./sample { Sample }
import ./spot { Spot, branch_for, branch_heading, no_value }
import ./survey { Survey }

// An anchor for each step, all at one instant, and the side of that instant that they serve. Others
// are measured from it, so those that are very near to it can still be told apart.
pub data Frame {
  anchors: List<Spot>,
  // This is 1 for the way ahead of it, and -1 for the way behind.
  direction: F64,
  // The sign to give each of these gaps where rounding can't tell it from zero.
  leanings: Map<Size, F64> = Map(),
  // The steps that are held all along the stretch that it's fitted to, in order.
  holds: List<Hold> = [],
}

// The two ends take their anchors from the default report, and so settle each tie as it does.
pub fn Frame.at_start(tape: Tape) -> Frame {
  Frame { anchors: tape.ends.map(ends => Spot { value: ends.before }), direction: 1.0 }
}

pub fn Frame.at_end(tape: Tape) -> Frame {
  var anchors = List<Spot>()
  for i, step in tape.steps {
    anchors.push(
      if step is :choice(gap, branches) {
        if branch_for(anchors[gap], branches) is some(branch) {
          anchors[branch]
        } else {
          no_value()
        }
      } else {
        Spot.at_end(tape.ends[i])
      }
    )
  }

  Frame { anchors, direction: -1.0 }
}

// Returns the frame for one side of the instant at this distance.
pub fn Frame.moved(self, tape: Tape, distance: F64, direction: F64) -> Frame {
  var survey = Survey(@anchors, distance, direction)
  anchors = @walk(tape, distance, direction, tape.steps.size, (spots, spot, anchor) => {
    survey.visit(tape, spots, spot).anchored(spot, anchor, @direction * distance)
  })

  Frame { anchors, direction }
}

// Returns this frame for a stretch that ends at `reach`. A step that only rounding has moved there,
// or has parted from zero, is kept so all along it.
pub fn Frame.fitted(self, tape: Tape, reach: F64) -> Frame {
  if tape.watches.is_empty() { return self }
  var survey = Survey(@anchors, reach, 0.0), holds = List<Hold>()
  _ = @walk(tape, reach, 0.0, tape.steps.size, (spots, spot, anchor) => {
    offset = @direction * reach
    hold = survey.visit(tape, spots, spot).lasting(spot, anchor, offset)
    if not hold.is_idle() { holds.push(hold) }
    hold.sampled(spot, anchor, offset)
  })

  Frame { ..self, holds }
}

// Returns this frame with those gaps leaning the way that they're seen to go in `clear`.
pub fn Frame.leaning(self, watches: [Watch], clear: Sample) -> Frame {
  gaps = watches.filter(watch => watch.kind == :gap and clear.spots[watch.step].has_value())
  Frame { ..self, leanings: Map.of(gaps, gap => (gap.step, clear.spots[gap.step].value.sign())) }
}

pub fn Frame.reading(self, tape: Tape, distance: F64) -> Reading {
  sample = @sample(tape, distance)
  paces = Paces.of(tape, sample, sample.spots.size - 1)
  Reading { sample, paces }
}

pub fn Frame.sample(self, tape: Tape, distance: F64) -> Sample {
  resting = @holds.filter_map(hold => hold.rest.map(_ => hold.step))
  Sample.of(tape, distance, @spots(tape, distance, tape.steps.size), resting)
}

pub fn Frame.spot(self, tape: Tape, distance: F64, step: Size) -> Spot {
  @spots(tape, distance, step + 1)[step]
}

// A gap that leans is given this size, which has a sign and no other effect.
const smallest_float = 5e-324

// Returns the first `count` steps of a sample.
fn Frame.spots(self, tape: Tape, distance: F64, count: Size) -> List<Spot> {
  var holds = @holds[..]
  offset = @direction * distance
  @walk(tape, distance, 0.0, count, (spots, spot, anchor) => {
    step = spots.size
    var sampled = if holds is [hold, ..] and hold.step == step {
      holds = holds[1..]
      hold.sampled(spot, anchor, offset)
    } else {
      Hold { step }.sampled(spot, anchor, offset)
    }

    if sampled.value == 0.0 and @leanings.get(step) is some(sign) {
      sampled.value = sign * smallest_float
    }

    sampled
  })
}

// Works out the first `count` steps, with ties leaning as `branch_heading` says. `settle` is given
// the steps so far, the next one and its anchor, and returns what later steps are to see of it.
fn Frame.walk(
  self,
  tape: Tape,
  distance: F64,
  lean: F64,
  count: Size,
  settle: fn([Spot], Spot, Spot) -> Spot,
) -> List<Spot> {
  var spots = List<Spot>()
  spots.reserve(count)
  for anchor in @anchors[..count] {
    spots.push(settle(spots, @next_spot(tape, spots, anchor, distance, lean), anchor))
  }

  spots
}

// Works out the step that comes after `spots`. Most of the steady split's time is spent here.
inline fn Frame.next_spot(
  self,
  tape: Tape,
  spots: [Spot],
  anchor: Spot,
  distance: F64,
  lean: F64,
) -> Spot {
  match tape.steps[spots.size] {
    :constant => Spot { value: anchor.value }
    :input(_, change) => anchor.as_input(change, @direction * distance)
    :operation(operator, a, b) =>
      anchor.as_operation(operator, @anchors[a].value, spots[a], spots[b])
    :function(curve, operand) => anchor.as_function(curve, @anchors[operand], spots[operand])
    :choice(step, branches) => {
      branch = branch_heading(spots[step], lean, branches) else return no_value()
      anchor.as_choice(@anchors[branch], spots[branch])
    }
  }
}
