// How arithmetic and functions make a value. Each drafts its result from its operands, the draft is
// settled, and the step is then recorded for whichever split will have to follow it along the way.
part of changing

// Scales every contribution by the same slope, so that the causes keep their proportions.
fn Value.through(self, curve: Curve) -> Value {
  claim every switch: Switch { result.lists(switch) == @lists(switch) }
  claim every cause: Text {
    if @owes_nothing_to(cause) { result.owes_nothing_to(cause) }
  }

  var value = Draft.of_function(curve, self).settled(@switches)
  if @trace is some(operand) { value = value.traced_as(:function(curve, operand)) }
  if @degree() == 0 { value } else { value.made_by(:function(curve, @course())) }
}

fn Value.combine(self, operator: Operator, other: Value) -> Value {
  claim every switch: Switch {
    result.lists(switch) == (@lists(switch) or other.lists(switch))
  }

  claim every cause: Text {
    if @owes_nothing_to(cause) and other.owes_nothing_to(cause) { result.owes_nothing_to(cause) }
  }

  var value = Draft.of_operation(operator, self, other).settled(@switches.union(other.switches))
  if @trace is not none or other.trace is not none {
    value = value.traced_as(:operation(operator, @as_trace(), other.as_trace()))
  }

  if operator.degree(@degree(), other.degree()) <= 1 { return value }
  value.made_by(:operation(operator, @course(), other.course()))
}

// What an operation makes of its operands, before its change has been decided.
type Draft {
  sides: Sides,
  tally: Tally,
  // Whether the slopes that went into the tally may magnify an operand's rounding.
  is_slope_suspect: Bool,
  // Whether the operation may magnify the rounding of a landing.
  is_curved: Bool,
}
  claim @sides.before.is_finite() and @sides.after.is_finite()

fn Draft.of_function(curve: Curve, x: Value) -> Draft {
  claim every cause: Text {
    if x.owes_nothing_to(cause) { result.tally.spares(cause) }
  }

  span = x.span()
  slope = span.map(known => curve.slope(known))
  tally = Tally.new().adding(x.split, slope)
  unrounded: Unrounded? = if x.unrounded is none {
    none
  } else {
    landed = x.landed_span().map(known => curve.slope(known).apply(x.landed_change()))
    Unrounded.of(curve.on(x.end()), (landed else tally.total) - tally.total)
  }

  Draft {
    sides: Sides {
      before: curve.on(x.before),
      after: curve.on(x.after),
      unrounded,
      plain: x.plain.through(curve, span, slope),
    },
    tally,
    is_slope_suspect: span is some(known) and curve.magnifies(known),
    is_curved: true,
  }
}

// A draft is large, and without `inline` arithmetic would pay for copying it.
inline fn Draft.of_operation(operator: Operator, a: Value, b: Value) -> Draft {
  claim every cause: Text {
    if a.owes_nothing_to(cause) and b.owes_nothing_to(cause) { result.tally.spares(cause) }
  }

  spans = (a.span(), b.span())
  weights = operator.weights(spans.0, spans.1)
  tally = Tally.new().adding(a.split, weights?.first).adding(b.split, weights?.second)
  unrounded: Unrounded? = if a.unrounded is none and b.unrounded is none {
    none
  } else {
    end = operator.on_new(a.before, a.end(), b.before, b.end())
    Unrounded.of(end, a.overshoot_with(operator, b, tally.total))
  }

  Draft {
    sides: Sides {
      before: operator.on(a.before, b.before),
      after: operator.on_new(a.before, a.after, b.before, b.after),
      unrounded,
      plain: a.plain.combined(operator, b.plain, spans, weights),
    },
    tally,
    is_slope_suspect: weights?.are_suspect else false,
    is_curved: operator == :over and b.degree() > 0,
  }
}

// Decides the change, divides it, and makes the new side agree with it.
fn Draft.settled(take self, take switches: Set<Switch>) -> Value {
  claim identical(result.switches, old switches)
  claim every cause: Text {
    if (old self).tally.spares(cause) { result.owes_nothing_to(cause) }
  }

  // The slopes were worked out for the unrounded side, so they're suspect without it.
  if @is_curved and @sides.drop_far_unrounded() { @is_slope_suspect = true }
  found = @sides.best_change(@tally, @is_slope_suspect)

  // A value that's back where it started has only the change that isn't rounding.
  @sides.sharpen()
  level = @sides.find_level(found)
  split = (take @tally).into_split(level?.change.net else found)
  if level is some(plain) { @sides.make_level(plain) } else { @sides.refine(split) }

  Sides { before, after, unrounded, plain } = take @sides
  Value { before, after, unrounded, plain, split: Frozen.of(split), switches }
}

// Returns the overshoot of an operation whose operands' changes come to `total`.
fn Value.overshoot_with(self, operator: Operator, other: Value, total: F64) -> F64 {
  weights = operator.weights(@landed_span(), other.landed_span()) else return 0.0
  if operator is :plus | :minus { return weights.apply(@overshoot(), other.overshoot()) }

  // This rounds as it would for inputs that were given both their values, so ties come out alike.
  weights.apply(@landed_change(), other.landed_change()) - total
}

// Records the step that made a value which doesn't move steadily.
fn Value.made_by(take self, take shape: Shape) -> Value {
  @nonlinear = Course(@before.value(), @end().value(), shape).kept(@split.contributions.size)
  self
}

fn Value.course(self) -> Frozen<Course> {
  @nonlinear else Frozen.of(Course(@before.value(), @end().value(), :linear(@split)))
}

fn Value.degree(self) -> Degree {
  if @nonlinear is some(known) { known.degree } else { @split.degree() }
}

// Returns the new side that changes are measured to.
fn Value.end(self) -> Side { @unrounded?.beside(@after) else @after }

fn Value.overshoot(self) -> F64 { @unrounded?.overshoot else 0.0 }

// Returns the change as far as the landing.
fn Value.landed_change(self) -> F64 { @split.change_plus(@overshoot()) }

fn Value.span(self) -> Span? { Span.between(@before, @end(), try @split.change) }

fn Value.landed_span(self) -> Span? {
  Span.between(@before, @after, (try @split.change) + @overshoot())
}
