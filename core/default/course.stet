// How a value gets from its old side to its new one. A switch needs that, since a branch is only
// credited for a stretch of the way, and its two ends don't say what happened there.
import ../value/curve { Curve }
import ../value/operator { Operator }
import ../value/side { Point, Side, point_margin }
import ../value/slope { Slope }
import ../value/span { Span }
import ../value/split { Degree, Split, Tally }
import ./way { Instant, Stretch, cuts_around, first_moment, last_moment, whole_way }

// The operations that made a value, back to operands that move steadily. An end is none if the
// value is undefined there, and the rest of the way can still be followed.
pub type Course {
  start: F64?,
  end: F64?,
  pub readonly degree: Degree,
  steps: Int,
  may_jump: Bool,
  shape: Shape,
}

pub type Shape =
  // A value that moves steadily, and its whole change.
  | linear(Frozen<Split>)
  // A long sum of products, as its paces at the start and at the end. A pace is the split that the
  // whole way would have at that speed, and here it changes steadily.
  | bent(Frozen<Split>, Frozen<Split>)
  | operation(Operator, Frozen<Course>, Frozen<Course>)
  | function(Curve, Frozen<Course>)
  // The branch that's left, where it's left, any jump there, and the branch that's entered.
  | switch(Frozen<Course>, Stretch, Frozen<Jump>?, Frozen<Course>)
  // A value that's followed stretch by stretch, and the instants between those, in order.
  | cut(Frozen<Course>, List<Instant>)

// The distance between two branches, which is shared in the proportions of its turn's trigger. It's
// level if they happen to meet. It doubles back if its comparison is known to switch elsewhere too.
pub data Jump { turn: Turn, slope: Slope, is_level: Bool, doubles_back: Bool }

fn Jump.credit(self) -> Credit { :split(@turn.trigger, @slope) }

// Where a switch comes, and who brings it about.
pub data Turn {
  crossing: Stretch,
  // This is 1 if the gap between the compared values rises through zero there, and -1 if it falls.
  direction: F64,
  // The proportions in which causes share a jump there.
  trigger: Frozen<Split>,
  // These also have the causes that pulled the other way, which help to decide where it comes.
  movers: Frozen<Split>,
}

// The cause contributes exactly zero on every stretch.
pub spec fn Course.spares(self, cause: Text) -> Bool { @shape.spares(cause) }

pub spec fn Shape.spares(self, cause: Text) -> Bool {
  match self {
    :linear(split) => split.spares(cause)
    :bent(first, last) => first.spares(cause) and last.spares(cause)
    :operation(_, first, second) => first.shape.spares(cause) and second.shape.spares(cause)
    :function(_, operand) | :cut(operand, _) => operand.shape.spares(cause)
    :switch(left, _, jump, entered) => {
      left.shape.spares(cause)
        and entered.shape.spares(cause)
        and if jump is some(known) { known.turn.trigger.spares(cause) }
    }
  }
}

pub fn Course.new(start: F64?, end: F64?, take shape: Shape) -> Course {
  (degree, steps) = match shape {
    :linear(split) => (split.degree(), 0)
    :bent(_, _) => (2, 0)
    :operation(operator, first, second) => {
      (operator.degree(first.degree, second.degree), first.steps + second.steps + 1)
    }
    :function(_, operand) => (3, operand.steps + 1)
    :switch(left, _, _, entered) => (3, left.steps + entered.steps + 1)
    :cut(product, cuts) => (3, product.steps + cuts.size + 1)
  }

  Course { start, end, degree, steps, may_jump: shape.may_jump(), shape }
}

fn Shape.may_jump(self) -> Bool {
  match self {
    :linear(_) | :bent(_, _) => false
    :operation(_, first, second) => first.may_jump or second.may_jump
    :function(_, operand) | :cut(operand, _) => operand.may_jump
    :switch(left, _, jump, entered) => left.may_jump or jump is not none or entered.may_jump
  }
}

// Returns how many steps a value with this many causes may keep. They bound the time and the stack
// that following it takes. Each may hold a copy of every cause, so there are fewer where that would
// take much memory.
fn most_steps(causes: Size) -> Int { (4_000_000 / (causes + 1)).clamp(64, 1000) }

// A sum of products loses nothing by being folded up, so that's done early.
const most_unfolded_steps = 16

// Returns the course to keep for a value that has this many causes, or none if it's so long that
// the value has to be taken to move steadily.
pub fn Course.kept(take self, causes: Size) -> Frozen<Course>? {
  if @degree == 2 and @steps > most_unfolded_steps {
    (first, last) = (Frozen.of(@pace(first_moment)), Frozen.of(@pace(last_moment)))
    return Frozen.of(Course(@start, @end, :bent(first, last)))
  }

  if @steps > most_steps(causes) { none } else { Frozen.of(self) }
}

// Returns what a choice keeps of a branch that it follows on this stretch. A long one is replaced
// by a linear one that does the same there, so that any number of tiers can be nested, one by one.
pub fn kept_branch(take branch: Frozen<Course>, stretch: Stretch, causes: Size) -> Frozen<Course> {
  if branch.steps <= most_steps(causes) / 2 or stretch.length() == 0.0 { return branch }
  pace = branch.pace(stretch)
  change = pace.change else return branch
  start = branch.at(stretch.from).map(value => value - stretch.from.early * change)
  end = branch.at(stretch.to).map(value => value + stretch.to.late * change)
  Frozen.of(Course(start, end, :linear(Frozen.of(pace))))
}

pub fn Course.pace(self, stretch: Stretch) -> Split {
  @follow(stretch).credit.added_to(Tally.new(), Slope.of(1.0, stretch.length())).into_own_split()
}

// Returns the value at an instant, or none if it's undefined there.
// allow(deep-input): `kept` limits the steps
pub fn Course.at(self, at: Instant) -> F64? {
  match @shape {
    :linear(_) => @if_linear(at)
    :bent(first, last) => {
      is_early = at.early <= at.late
      stretch = if is_early {
        Stretch { ..whole_way, to: at }
      } else {
        Stretch { ..whole_way, from: at }
      }

      change = stretch.length() * stretch.middle().between(try first.change, try last.change)
      (end, step) = if is_early { (@start, change) } else { (@end, -change) }
      @settled(at, inexact(end).plus(inexact(step)))
    }
    :operation(operator, first, second) => {
      @settled(at, operator.on(inexact(first.at(at)), inexact(second.at(at))))
    }
    :function(curve, operand) => @settled(at, curve.on(inexact(operand.at(at))))
    :switch(left, crossing, _, entered) => {
      if Stretch.at(at).starts_before(crossing) { left.at(at) } else { entered.at(at) }
    }
    :cut(product, _) => product.at(at)
  }
}

// What a value does on a stretch of the way.
pub data Leg { start: F64?, end: F64?, credit: Credit }

// Splits, each with a weight. They're left nested until they're tallied, so that a cause is visited
// once and not at every step.
pub type Credit =
  | split(Frozen<Split>, Slope)
  | mix(List<Credit>, Slope)
  // This is only worked out if no larger term takes its place, so a chain is followed in one pass.
  | pace(PacedTerm)

pub spec fn Credit.spares(self, cause: Text) -> Bool {
  match self {
    :split(split, _) => split.spares(cause)
    :mix(parts, _) => every part in parts { part.spares(cause) }
    :pace(pace) => pace.term.spares(cause)
  }
}

pub fn Credit.of(take parts: List<Credit>) -> Credit { :mix(parts, Slope.of(1.0)) }

fn Credit.times(take self, slope: Slope) -> Credit {
  match take self {
    :split(split, weight) => :split(split, weight.times(slope))
    :mix(parts, weight) => :mix(parts, weight.times(slope))
    :pace(pace) => :pace(pace.times(slope))
  }
}

pub fn Credit.added_to(self, take tally: Tally, slope: Slope = Slope.of(1.0)) -> Tally {
  claim every cause: Text {
    if @spares(cause) and (old tally).spares(cause) { result.spares(cause) }
  }

  var paces = List<PacedTerm>()
  tally = @gather(tally, slope, edit paces)
  for pace in paces { tally = pace.added_to(tally) }

  tally
}

// Adds the splits to the tally, and sets the paces aside.
// allow(deep-input): it's no deeper than a course that's kept
fn Credit.gather(self, take tally: Tally, slope: Slope, edit paces: List<PacedTerm>) -> Tally {
  claim every cause: Text {
    if @spares(cause) and (old tally).spares(cause) { result.spares(cause) }
  }

  claim every cause: Text {
    if @spares(cause) and (every pace in old paces { pace.term.spares(cause) }) {
      every pace in paces { pace.term.spares(cause) }
    }
  }

  match self {
    :split(split, weight) => tally.adding(split.value, weight.times(slope))
    :mix(parts, weight) => {
      for part in parts {
        tally = part.gather(tally, weight.times(slope).normalized(), edit paces)
      }

      tally
    }
    :pace(pace) => {
      paces.push(pace.times(slope))
      tally
    }
  }
}

// A term that's credited at the pace that it has halfway along a stretch, times a weight.
pub data PacedTerm { term: Frozen<Course>, stretch: Stretch, weight: Slope }

fn PacedTerm.times(self, slope: Slope) -> PacedTerm {
  PacedTerm { ..self, weight: @weight.times(slope).normalized() }
}

// Whatever has no value halfway either credits nobody.
fn PacedTerm.added_to(self, take tally: Tally) -> Tally {
  claim every cause: Text {
    if @term.spares(cause) and (old tally).spares(cause) { result.spares(cause) }
  }

  var undefined = List<PacedTerm>()
  @term.follow(Stretch.at(@stretch.middle()), is_pace: true).credit
    .gather(tally, @weight, edit undefined)
}

// Follows a branch on a stretch that starts or ends at its turn. Returns the course to keep too.
//
// A rate may be charged in one term that has no value at the turn, and taken off in another whose
// stretch is shorter. Those only cancel if they're paced at the same instant, so the branch is then
// cut where the shortest one ends.
pub fn follow_branch(
  take branch: Frozen<Course>,
  stretch: Stretch,
  turn: Turn,
) -> (Frozen<Course>, Leg) {
  claim every cause: Text {
    if (old branch).spares(cause) { result.0.spares(cause) and result.1.credit.spares(cause) }
  }

  leg = branch.follow(stretch)
  if leg.start is not none and leg.end is not none { return (branch, leg) }
  var paces = List<PacedTerm>()
  _ = leg.credit.gather(Tally.new(), Slope.of(1.0), edit paces)
  paces.retain(pace => pace.stretch.touches(turn.crossing))
  shortest = paces.min_by(pace => pace.stretch.length())?.stretch else return (branch, leg)
  if paces.all(pace => pace.stretch == shortest) { return (branch, leg) }
  net = leg.credit.added_to(Tally.new()).into_own_split()
  splits = paces.map(pace => pace.added_to(Tally.new()).into_own_split())
  if not splits.any(split => split.opposes(net, except: turn.movers)) { return (branch, leg) }

  end = if shortest.from == stretch.from { shortest.to } else { shortest.from }
  cut = Course(branch.start, branch.end, :cut(branch, cuts_around([Stretch.at(end)], 2)))
  (Frozen.of(cut), cut.follow(stretch))
}

// Divides the change across a stretch by the same weights as a whole change is divided by. With
// `is_pace`, the stretch is one instant, and the credit is the whole way's at the speed there.
// allow(deep-input): `kept` limits the steps
pub fn Course.follow(self, stretch: Stretch, is_pace: Bool = false) -> Leg {
  claim every cause: Text {
    if @spares(cause) { result.credit.spares(cause) }
  }

  (from, to) = (stretch.from, stretch.to)
  length = if is_pace { 1.0 } else { stretch.length() }
  match @shape {
    :linear(split) => Leg {
      start: @if_linear(from),
      end: @if_linear(to),
      credit: :split(split, Slope.of(length)),
    }
    :bent(first, last) => {
      middle = stretch.middle()
      paces: List<Credit> = [
        :split(first, Slope.of(middle.late)),
        :split(last, Slope.of(middle.early)),
      ]
      Leg { start: @at(from), end: @at(to), credit: :mix(paces, Slope.of(length)) }
    }
    :operation(operator, first, second) => {
      slack = if operator == :over { second.slack() } else { 0.0 }
      a = first.follow(stretch, is_pace)
      b = second.follow(stretch, is_pace).zeroed_within(slack)
      start = @settled(from, operator.on(inexact(a.start), inexact(b.start)))
      end = @settled(to, operator.on(inexact(a.end), inexact(b.end)))

      // A sum needs no spans, so each of its terms is credited by itself.
      is_defined = start is not none and end is not none
      weights = operator.weights(if is_defined { a.span() } else { none }, b.span())
      known = weights else return Leg { start, end, credit: @estimate(stretch) }
      Leg {
        start,
        end,
        credit: Credit.of([a.credit.times(known.first), b.credit.times(known.second)]),
      }
    }
    :function(curve, operand) => {
      slack = if curve.is_singular_at_zero() { operand.slack() } else { 0.0 }
      leg = operand.follow(stretch, is_pace).zeroed_within(slack)
      start = @settled(from, curve.on(inexact(leg.start)))
      end = @settled(to, curve.on(inexact(leg.end)))
      span = if start is not none and end is not none { leg.span() } else { none }
      known = span else return Leg { start, end, credit: @estimate(stretch) }
      Leg { start, end, credit: leg.credit.times(curve.slope(known).normalized()) }
    }
    :switch(left, crossing, jump, entered) => {
      if not stretch.starts_before(crossing) { return entered.follow(stretch, is_pace) }
      if is_pace or not stretch.ends_after(crossing) { return left.follow(stretch, is_pace) }
      a = left.follow(Stretch { from, to: crossing.from })
      b = entered.follow(Stretch { from: crossing.to, to })
      leap = jump?.credit() else Credit.of([])
      Leg { start: a.start, end: b.end, credit: Credit.of([a.credit, leap, b.credit]) }
    }
    :cut(product, cuts) => {
      stops: List<Instant> = [from] + cuts.filter(cut => stretch.surrounds(cut)) + [to]
      var start: F64? = none, end: F64? = none, credits = List<Credit>()
      for i in 1..stops.size {
        leg = product.follow(Stretch { from: stops[i - 1], to: stops[i] }, is_pace)
        if i == 1 { start = leg.start }
        end = leg.end
        credits.push(leg.credit)
      }

      Leg { start, end, credit: Credit.of(credits) }
    }
  }
}

// Credits a term that has no value at an end of the stretch.
fn Course.estimate(self, stretch: Stretch) -> Credit {
  length = stretch.length()
  if length == 0.0 { return Credit.of([]) }
  :pace(PacedTerm { term: Frozen.of(self), stretch, weight: Slope.of(length) })
}

// Returns the jumps that following this stretch would meet.
// allow(deep-input): `kept` limits the steps
pub fn Course.jumps(self, stretch: Stretch) -> List<Frozen<Jump>> {
  claim every cause: Text {
    if @spares(cause) {
      every found in result { found.turn.trigger.spares(cause) }
    }
  }

  if not @may_jump { return [] }
  match @shape {
    :linear(_) | :bent(_, _) => []
    :operation(_, first, second) => first.jumps(stretch) + second.jumps(stretch)
    :function(_, operand) | :cut(operand, _) => operand.jumps(stretch)
    :switch(left, crossing, jump, entered) => {
      if not stretch.starts_before(crossing) { return entered.jumps(stretch) }
      if not stretch.ends_after(crossing) { return left.jumps(stretch) }
      var jumps = left.jumps(Stretch { ..stretch, to: crossing.from })
      if jump is some(known) { jumps.push(known) }
      jumps + entered.jumps(Stretch { ..stretch, from: crossing.to })
    }
  }
}

// Whether a cause that contributes to `other` moves this value anywhere on the way, even if that
// cancels in the end.
// allow(deep-input): `kept` limits the steps
pub fn Course.shares_a_cause_with(self, other: Split) -> Bool {
  match @shape {
    :linear(split) => split.shares_a_cause_with(other)
    :bent(first, last) => first.shares_a_cause_with(other) or last.shares_a_cause_with(other)
    :operation(_, a, b) => a.shares_a_cause_with(other) or b.shares_a_cause_with(other)
    :function(_, operand) | :cut(operand, _) => operand.shares_a_cause_with(other)
    :switch(left, _, jump, entered) => {
      (jump is some(known) and known.turn.movers.shares_a_cause_with(other))
        or left.shares_a_cause_with(other)
        or entered.shares_a_cause_with(other)
    }
  }
}

// This is about half of a float's digits. It leaves room for the rounding in a switch's place, and
// is still under what a guard such as x > 1e-6 lets through on purpose.
const vanishing_part = 1e-7

// Returns how near to zero this value has to be at a switch to count as reaching it. Unless it's
// the very value that's compared, rounding leaves it a little to either side, which would make a
// quotient huge and a root undefined.
fn Course.slack(self) -> F64 {
  vanishing_part * min((@start else @end else 0.0).abs(), (@end else @start else 0.0).abs())
}

fn Leg.zeroed_within(take self, slack: F64) -> Leg {
  if @start is some(value) and value.abs() < slack { @start = 0.0 }
  if @end is some(value) and value.abs() < slack { @end = 0.0 }
  self
}

fn Leg.span(self) -> Span? { Span { start: try @start, end: Point { value: try @end } } }

// Only whether a side has a value matters here, so any fault will do.
fn inexact(value: F64?) -> Side {
  :known(Point { value: value else return :undefined(:overflow), is_exact: false })
}

fn Course.if_linear(self, at: Instant) -> F64? { at.between(try @start, try @end) }

// Returns the value at an instant, given what its operands' values there come to. Where rounding
// can't tell that from steady movement, the ends decide, since they show a tiny change.
fn Course.settled(self, at: Instant, computed: Side) -> F64? {
  if at == whole_way.from { return @start }
  if at == whole_way.to { return @end }
  :known(point) = computed else return none
  slack = point_margin * point.error
  if @if_linear(at) is some(linear) and linear.is_near(point.value, slack) { return linear }
  if point.value.abs() <= slack { 0.0 } else { point.value }
}
