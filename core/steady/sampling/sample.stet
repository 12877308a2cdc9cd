// A whole formula at one instant of the way, and how fast each cause is moving it there.
import ../../value/floats { largest_size, rounding_unit, scaled }
import ../../value/side { Fault, Point }
import ../tape { Tape, Watch }
import ../trace { Ends }
import ./rest { Rest }
import ./spot { Spot, anchor_error, no_value }
import ./survey { Survey }

// An anchor for each step, all at one instant, and the side of that instant that they serve. Others
// are measured from it, so those that are very near to it can still be told apart.
pub data Frame {
  anchors: List<Spot>,
  // This is 1 for the way ahead of it, and -1 for the way behind.
  direction: F64,
  // The sign to give each of these gaps where rounding can't tell it from zero.
  leanings: Map<Size, F64> = Map(),
  // These have an item for each step, if fitting the frame to its stretch found any.
  rests: List<Rest?> = [],
  slips: List<F64> = [],
}

// Returns this frame for a stretch that ends at `reach`. A step that only rounding has moved there,
// or has parted from zero, is kept so all along it.
pub fn Frame.fitted(self, tape: Tape, reach: F64) -> Frame {
  if tape.watches.is_empty() { return self }
  var survey = Survey(self, reach, 0.0), spots = List<Spot>(), slips = List<F64>()
  for i, anchor in @anchors {
    spot = survey.next_spot(tape, spots)
    slips.push(if spot.value.abs() <= survey.slips[i] { 16.0 * survey.slips[i] } else { 0.0 })
    spots.push(spot.zeroed_within(spot_margin * spot.error + slips[i], anchor))
  }

  if survey.rests.all(rest => rest is none) and slips.all(slip => slip == 0.0) { return self }
  Frame { ..self, rests: survey.rests, slips }
}

// Returns this frame with those gaps leaning the way that they're seen to go in `clear`.
pub fn Frame.leaning(self, watches: [Watch], clear: Sample) -> Frame {
  gaps = watches.filter(watch => watch.kind == :gap and clear.spots[watch.step].has_value())
  Frame { ..self, leanings: Map.of(gaps, gap => (gap.step, clear.spots[gap.step].value.sign())) }
}

// The two ends take their anchors from the default report, and so settle each tie as it does.
pub fn Frame.at_start(tape: Tape) -> Frame {
  Frame { anchors: tape.ends.map(ends => Spot { value: ends.before }), direction: 1.0 }
}

pub fn Frame.at_end(tape: Tape) -> Frame {
  var anchors = List<Spot>()
  for i, step in tape.steps {
    anchors.push(
      if step is :choice(gap, branches) {
        if branch_for(anchors[gap], branches) is some(branch) {
          anchors[branch]
        } else {
          no_value()
        }
      } else {
        new_anchor(tape.ends[i])
      }
    )
  }

  Frame { anchors, direction: -1.0 }
}

// A small change has digits that the new value lacks.
pub fn new_anchor(ends: Ends) -> Spot {
  if not (ends.change.abs() < ends.before.abs() / 1024.0) { return Spot { value: ends.after } }
  point = Point.of_sum(ends.before, ends.change)
  Spot { value: point.value, residue: point.residue }
}

pub fn branch_for(gap: Spot, branches: [Size; 3]) -> Size? {
  if not gap.has_value() { return none }
  branches[if gap.value < 0.0 { 0 } else if gap.value == 0.0 { 1 } else { 2 }]
}

// If `lean` isn't zero, a comparison that's at a tie goes the way that it's heading in that
// direction.
pub fn branch_heading(gap: Spot, lean: F64, branches: [Size; 3]) -> Size? {
  branch_for(if gap.value == 0.0 { Spot { value: scaled(lean, gap.pace) } } else { gap }, branches)
}

pub data Sample {
  // How far it is from its frame's instant, as a part of the way.
  distance: F64,
  spots: List<Spot>,
  // Whether the result needs each step here.
  is_followed: List<Bool>,
  may_rest: Bool,
}

// How many times its error a spot may be off by.
pub const spot_margin = 4.0

pub fn Frame.sample(self, tape: Tape, distance: F64) -> Sample {
  spots = @spots(tape, distance, tape.steps.size)
  Sample { distance, is_followed: followed(tape, spots), spots, may_rest: not @rests.is_empty() }
}

pub fn Frame.spot(self, tape: Tape, distance: F64, step: Size) -> Spot {
  @spots(tape, distance, step + 1)[step]
}

// Works out the first `count` steps.
fn Frame.spots(self, tape: Tape, distance: F64, count: Size) -> List<Spot> {
  var spots = List<Spot>()
  spots.reserve(count)
  for i in 0..count {
    spot = @next_spot(tape, spots, distance, 0.0)
    var settled = if @rests.is_empty() {
      spot.zeroed_within(spot_margin * spot.error, @anchors[i])
    } else {
      held = @rests[i]?.holding(spot, @anchors[i], @direction * distance) else spot
      held.zeroed_within(spot_margin * held.error + @slips[i], @anchors[i])
    }

    if settled.value == 0.0 and @leanings.get(i) is some(sign) { settled.value = sign * 5e-324 }
    spots.push(settled)
  }

  spots
}

// Returns the frame for one side of the instant at this distance. Whatever reaches zero there is
// made exactly zero, so steps that get there together agree on it, however they round.
pub fn Frame.moved(self, tape: Tape, distance: F64, direction: F64) -> Frame {
  var survey = Survey(self, distance, direction), spots = List<Spot>()
  spots.reserve(tape.steps.size)
  for i, anchor in @anchors {
    spot = survey.next_spot(tape, spots)
    movement = max(scaled(distance, spot.pace).abs(), spot.shift.abs().max_ignoring_nan(0.0))
    from_anchors = anchor_error(spot.bulk, movement) + survey.slips[i]

    // One that creeps through zero is left for a search from here, which can place it more finely.
    own = min(4.0 * spot_margin * spot.error, max(1e-14 * spot.bulk, 1e-9 * spot.pace.abs()))
    settled = spot.zeroed_within(max(own, from_anchors), anchor)
    has_arrived = settled.value == 0.0 and anchor.value != 0.0
    spots.push(if has_arrived { Spot { ..settled, error: 0.0 } } else { settled })
  }

  Frame { anchors: spots, direction }
}

// Works out the step that comes after `spots`.
pub fn Frame.next_spot(self, tape: Tape, spots: [Spot], distance: F64, lean: F64) -> Spot {
  anchor = @anchors[spots.size]
  match tape.steps[spots.size] {
    :constant => Spot { value: anchor.value }
    :input(_, change) => anchor.as_input(change, @direction * distance)
    :operation(operator, a, b) =>
      anchor.as_operation(operator, @anchors[a].value, spots[a], spots[b])
    :function(curve, operand) => anchor.as_function(curve, @anchors[operand], spots[operand])
    :choice(step, branches) => {
      branch = branch_heading(spots[step], lean, branches) else return no_value()
      anchor.as_choice(@anchors[branch], spots[branch])
    }
  }
}

fn followed(tape: Tape, spots: [Spot]) -> List<Bool> {
  var is_followed = List.filled(spots.size, false)
  is_followed[spots.size - 1] = true
  for i, step in reverse tape.steps {
    if not is_followed[i] { continue }
    match step {
      :constant | :input(_, _) => {}
      :operation(_, a, b) => {
        is_followed[a] = true
        is_followed[b] = true
      }
      :function(_, operand) => is_followed[operand] = true
      :choice(gap, branches) => {
        is_followed[gap] = true
        if branch_for(spots[gap], branches) is some(branch) { is_followed[branch] = true }
      }
    }
  }

  is_followed
}

// Returns the formula's last step.
pub fn Sample.answer(self) -> Spot { @spots[@spots.size - 1] }

// Returns why the formula has no value here, or none if it has one.
pub fn Sample.fault(self, tape: Tape) -> Fault? {
  for i, spot in @spots {
    if spot.has_value() or not @is_followed[i] { continue }
    return match tape.steps[i] {
      :operation(:over, _, divisor) if @spots[divisor].value == 0.0 => :division_by_zero
      :function(curve, operand) => curve.domain_fault(@spots[operand].value) else :overflow
      :constant => :constant_not_finite
      else => :overflow
    }
  }

  none
}

// Returns the watched steps that are zero here, but not in the other sample.
pub fn Sample.zeros_not_in(self, tape: Tape, other: Sample) -> List<Watch> {
  tape.watches.filter(watch => {
    watch.kind != :exponent
      and @is_followed[watch.owner]
      and @spots[watch.step].value == 0.0
      and other.spots[watch.step].value != 0.0
  })
}

// How much each cause would move a step over the whole way, at the speed that it has at an instant.
pub data Paces {
  by_cause: List<F64>,
  // Roughly how far off those may be.
  noise: F64,
  // How far off the step's movement since its anchor may be.
  shift_error: F64,
  // What plain floats may lose of the step's value, however it's split.
  formula_error: F64,
}

// Works back from the step, so that all of the causes take one pass.
pub fn Sample.paces_of(self, tape: Tape, target: Size) -> Paces {
  var by_cause = List.filled(tape.causes.size, 0.0), weights = List.filled(target + 1, 0.0)
  var terms = 0.0, values = 0.0, error = 0.0, dropped = 0.0
  weights[target] = 1.0
  for i in reverse 0..=target {
    weight = weights[i]
    if weight == 0.0 { continue }
    spot = @spots[i]
    terms += scaled(spot.pace, weight).abs()
    values += scaled(spot.value, weight).abs()
    error = max(error, scaled(spot.error, weight).abs())
    match tape.steps[i] {
      :constant => {}
      :input(cause, change) => by_cause[cause] += weight * change
      :operation(_, a, b) => {
        (first, second) = (scaled(spot.slopes.0, weight), scaled(spot.slopes.1, weight))
        weights[a] += first
        weights[b] += second
        terms += scaled(@spots[a].pace, first).abs() + scaled(@spots[b].pace, second).abs()
        values += scaled(@spots[a].value, first).abs() + scaled(@spots[b].value, second).abs()
        if @may_rest {
          dropped += scaled(spot.dropped_pace(@spots[a], @spots[b]), weight).abs()
        }
      }
      :function(_, operand) => weights[operand] += scaled(spot.slopes.0, weight)
      :choice(gap, branches) => {
        if branch_for(@spots[gap], branches) is some(branch) { weights[branch] += weight }
      }
    }
  }

  Paces {
    by_cause,
    noise: spot_margin * rounding_unit * terms + dropped,
    shift_error: spot_margin * (error + rounding_unit * @spots[target].residue.abs()),
    formula_error: spot_margin * rounding_unit * values,
  }
}

pub data Reading { sample: Sample, paces: Paces }

pub fn Frame.reading(self, tape: Tape, distance: F64) -> Reading {
  sample = @sample(tape, distance)
  paces = sample.paces_of(tape, sample.spots.size - 1)
  Reading { sample, paces }
}

pub fn Reading.is_usable(self) -> Bool {
  @sample.answer().has_value()
    and @paces.noise.is_finite()
    and @paces.by_cause.all(pace => pace.is_finite())
}

// Returns the most that a cause would do between the frame's instant and here, at its present pace.
pub fn Reading.size(self) -> F64 { largest_size(@paces.by_cause) * @sample.distance }

pub fn Reading.noise(self) -> F64 { @paces.noise * @sample.distance }

pub fn Reading.is_clear(self) -> Bool { @size() > 1000.0 * @noise() }
