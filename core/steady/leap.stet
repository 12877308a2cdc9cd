// Shares out what a formula jumps by at one instant.
import ../value/floats { scaled }
import ../value/side { Point }
import ../value/span { Span }
import ./ledger { Ledger }
import ./sampling/paces { Paces }
import ./sampling/sample { Sample }
import ./sampling/spot { Spot, branch_for, spot_margin }
import ./tape { Tape }

// One side of the instant. A result that's nearly 0 / 0 has few digits beside the instant, so its
// value there is told from one further off, and the credits in between.
pub data Shore {
  near: Sample,
  // The nearest sample that shows who is pushing each comparison.
  clear: Sample,
  far: Spot,
  credited: F64 = 0.0,
  // How much of a jump may be left unexplained, since those two may be that far off.
  slack: F64 = 0.0,
}

pub fn Shore.at(take sample: Sample) -> Shore {
  Shore { far: sample.answer(), clear: sample, near: sample }
}

pub type Place = start | on_the_way | end

// Credits each cause with its part of the jump from one shore to the other.
pub fn leap(tape: Tape, before: Shore, after: Shore, place: Place, edit ledger: Ledger) {
  found = Leap.of(tape, before, after, place)
  var rest = after.far.above(before.far) - before.credited - after.credited
  for cause, share in found.shares(tape, tape.steps.size - 1) {
    ledger.credit_one(cause, share)
    rest -= share
  }

  if rest.abs() <= before.slack + after.slack { return }
  if found.main_trigger(tape) is some(trigger) {
    for cause, fraction in trigger { ledger.credit_one(cause, rest * fraction) }
  } else {
    ledger.doubt += rest.abs()
  }
}

// The fraction of a jump that each cause gets.
type Trigger = Map<Size, F64>

// A step that makes a jump of its own, and doesn't just pass on those of its operands.
data Source { size: F64, trigger: Trigger }

type Leap {
  before: read Sample,
  after: read Sample,
  arriving: read Sample,
  leaving: read Sample,
  sources: Map<Size, Source>,
  // The branch, for each choice that passes on a branch's jumps.
  carriers: Map<Size, Size>,
  // Whether each step has a source in it.
  has_jump: List<Bool>,
}

fn Leap.of(tape: Tape, before: Shore, after: Shore, place: Place) -> Leap {
  has_jump = List.filled(tape.steps.size, false)
  var found = Leap {
    before: before.near,
    after: after.near,
    arriving: before.clear,
    leaving: after.clear,
    sources: Map(),
    carriers: Map(),
    has_jump,
  }

  for i, step in tape.steps {
    if not (before.near.is_followed[i] or after.near.is_followed[i]) or found.rise(i).is_nan() {
      continue
    }

    match step {
      :constant | :input(_, _) => {}
      :operation(_, a, b) if found.has_jump[a] or found.has_jump[b] => found.has_jump[i] = true
      :operation(:plus | :minus, _, _) => {}
      // A quotient such as |x| / x jumps by itself, as its operands pass through zero.
      :operation(_, a, b) => if [b, a].first_where(it => found.is_vanishing(it)) is some(operand) {
        found.add_source(tape, i, found.rise(i), operand)
      }
      :function(_, operand) => found.has_jump[i] = found.has_jump[operand]
      :choice(gap, branches) => found.add_choice(tape, i, gap, branches, place)
    }
  }

  found
}

// Of two choices that switch together, the outer one has the whole jump. But at an end of the way,
// the branch that's followed beside that end keeps its own. That's as in the default split.
fn Leap.add_choice(
  edit self,
  tape: Tape,
  step: Size,
  gap: Size,
  branches: [Size; 3],
  place: Place,
) {
  left = branch_for(@before.spots[gap], branches) else panic("the choice has a value")
  entered = branch_for(@after.spots[gap], branches) else panic("the choice has a value")
  inner = if place == :start { entered } else { left }
  var size = @rise(step)
  if @has_jump[inner] and (left == entered or (place != :on_the_way and not @leaps(gap))) {
    @carriers[step] = inner
    @has_jump[step] = true
    size -= @rise(inner)
  }

  if left != entered { @add_source(tape, step, size, gap) }
}

// `switching` is the step that sets it off.
fn Leap.add_source(edit self, tape: Tape, step: Size, size: F64, switching: Size) {
  if @is_level(step, size) { return }
  trigger = @trigger(tape, switching) else return
  @sources[step] = Source { size, trigger }
  @has_jump[step] = true
}

fn Leap.rise(self, step: Size) -> F64 { @after.spots[step].above(@before.spots[step]) }

fn Leap.leaps(self, step: Size) -> Bool { @has_jump[step] and not @is_level(step, @rise(step)) }

// A step that goes as a power of the distance has moved by its pace times the distance, divided by
// that power. So this allows for roots as steep as a 1,024th.
const steepest_root = 1024.0

fn Leap.is_vanishing(self, step: Size) -> Bool {
  spot = @before.spots[step]
  spot.value.abs() < steepest_root * scaled(@before.distance, -spot.pace * spot.value.sign())
}

// A gap was made zero at the instant if it was within `anchor_error`, so branches that meet may be
// that far apart. These are its two fractions, with ten times the room.
const meeting_size = 1e-11
const meeting_movement = 1e-7

// Whether a rise is only the step's movement between the samples, or the rounding of branches that
// meet. A step that has no bound at the instant moves against its rise.
fn Leap.is_level(self, step: Size, rise: F64) -> Bool {
  (a, b) = (@before.spots[step], @after.spots[step])
  movement = max(scaled(@before.distance, a.pace * rise.sign()), 0.0)
    + max(scaled(@after.distance, b.pace * rise.sign()), 0.0)
  from_anchors =
    min(meeting_size * a.value.abs(), meeting_movement * max(a.pace.abs(), b.pace.abs()))
  rise.abs() <= steepest_root * movement + from_anchors + spot_margin * (a.error + b.error)
}

// Returns who takes a step to zero, or across it, or away from it.
fn Leap.trigger(self, tape: Tape, step: Size) -> Trigger? {
  if @leaps(step) and toward(@shares(tape, step), @rise(step).sign()) is some(pushes) {
    return pushes
  }

  // One that was resting at zero is pushed by whatever moves it off.
  is_arriving = @arriving.spots[step].value != 0.0 and @arriving.spots[step].pace != 0.0
  sample = if is_arriving { @arriving } else { @leaving }
  var paces = Map<Size, F64>()
  for cause, pace in Paces.of(tape, sample, step).by_cause {
    if pace != 0.0 { paces[cause] = pace }
  }

  // Rounding can switch a comparison that nobody pushed, and then the fastest cause gets it all.
  toward(paces, sample.spots[step].pace.sign())
    else Map.of_pairs([(try paces.keys().max_by(cause => paces[cause].abs()), 1.0)])
}

// Returns the proportions of the amounts that have this sign, or none if there aren't any.
fn toward(amounts: Map<Size, F64>, sign: F64) -> Trigger? {
  var pushes = copy amounts
  pushes.retain((_, amount) => amount * sign > 0.0)
  if pushes.is_empty() { return none }
  total = pushes.values().sum()
  for _, edit push in pushes { push /= total }

  pushes
}

// Returns who gets what the sources leave unexplained: the largest of them, or else a comparison
// whose branches seemed to meet.
fn Leap.main_trigger(self, tape: Tape) -> Trigger? {
  if @sources.values().max_by(source => source.size.abs()) is some(main) { return main.trigger }
  for i, step in tape.steps {
    if step is :choice(gap, branches)
        and @before.is_followed[i]
        and @after.is_followed[i]
        and branch_for(@before.spots[gap], branches) != branch_for(@after.spots[gap], branches) {
      return @trigger(tape, gap)
    }
  }

  none
}

// Returns each cause's part of a step's jump. Jumps that meet in a product or a function are
// weighted as the default split weights changes.
fn Leap.shares(self, tape: Tape, target: Size) -> Map<Size, F64> {
  var shares = Map<Size, F64>(), weights = List.filled(target + 1, 0.0)
  weights[target] = 1.0
  for i in reverse 0..=target {
    weight = weights[i]
    if weight == 0.0 or not @has_jump[i] { continue }
    if @sources.get(i) is some(source) {
      for cause, fraction in source.trigger {
        shares.get_or_insert(cause, 0.0) += weight * source.size * fraction
      }
    }

    match tape.steps[i] {
      :constant | :input(_, _) => {}
      :operation(operator, a, b) => {
        slopes = operator.weights(@span(a), @span(b)) else panic("both spans are known")
        weights[a] += slopes.first.apply(weight)
        weights[b] += slopes.second.apply(weight)
      }
      :function(curve, operand) => weights[operand] += curve.slope(@span(operand)).apply(weight)
      :choice(_, _) => if @carriers.get(i) is some(branch) { weights[branch] += weight }
    }
  }

  shares
}

fn Leap.span(self, step: Size) -> Span {
  Span(@before.spots[step].value, Point { value: @after.spots[step].value }, @rise(step))
}
