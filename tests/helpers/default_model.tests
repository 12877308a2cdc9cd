// A plain version of DETAILS.md's rules for dividing a change. It keeps the whole formula, and
// subtracts precise old values from precise new ones. The way runs from 0 to 1.
import changing { input, sum }
import ./precise { Precise }

pub type Cause = a | b | c | still
pub type Function = reciprocal | sqrt | cbrt | cube | exp | ln | log10 | sin | cos

pub type Formula =
  | constant(F64)
  | input(Cause, F64, F64)
  | sum(Frozen<Formula>, Frozen<Formula>)
  | product(Frozen<Formula>, Frozen<Formula>)
  | function(Function, Frozen<Formula>)
  | switch(Frozen<Formula>, Turn, Frozen<Formula>)
  // A product, and the instants at which it's cut, in order.
  | cut(Frozen<Formula>, List<F64>)
  // What a choice follows, and all the causes that it names.
  | choice(Frozen<Formula>, List<Cause>)

// A switch's instant, the value whose change of sign brought it about, and what that value did over
// the whole way.
pub data Turn { at: F64, source: Frozen<Formula>, gap: Leg }

// What a formula does on a stretch. The gross says, for each cause, how large the terms were that
// its part came from. That's what its rounding is measured against.
pub data Leg { before: Precise, after: Precise, parts: List<Precise>, gross: List<F64> }

pub fn Leg.change(self) -> Precise { @after.minus(@before) }

fn Leg.mean(self) -> Precise { @before.plus(@after).times(Precise(0.5)) }

fn Leg.is_moved_by(self, cause: Cause) -> Bool { @parts[Int(cause)].float() != 0.0 }

// Returns just the parts that went the way of the whole change, as a leg that starts at zero.
fn Leg.pushes(self) -> Leg {
  var total = Precise(0.0)
  parts = @parts.map(part => if part.sign() == @change().sign() { part } else { Precise(0.0) })
  for part in parts { total = total.plus(part) }

  Leg { before: Precise(0.0), after: total, parts, gross: @gross }
}

// Whether the cause's terms cancel, so that rounding decides if it contributes anything.
fn Leg.is_in_doubt(self, cause: Cause) -> Bool {
  @parts[Int(cause)].float().abs() < 1e-6 * @gross[Int(cause)]
}

// Whether it's far enough from zero and small enough that no step amplifies rounding much.
pub fn Leg.is_tame(self) -> Bool { [@before, @after].all(x => 0.25 <= x.float().abs() <= 4.0) }

fn weighted(before: Precise, after: Precise, terms: [(Leg, Precise)]) -> Leg {
  var parts = Cause.all.map(_ => Precise(0.0)), gross = Cause.all.map(_ => 0.0)
  for (operand, weight) in terms {
    for i in 0..parts.size {
      parts[i] = parts[i].plus(operand.parts[i].times(weight))
      gross[i] += operand.gross[i] * max(weight.float().abs(), 1.0)
    }
  }

  Leg { before, after, parts, gross }
}

// Returns none if a function is undefined or very steep at an end of the stretch, or if its operand
// didn't change though its causes did, since there's then nothing to divide by.
pub fn Formula.on(self, from: F64, to: F64) -> Leg? {
  one = Precise(1.0)
  match self {
    :choice(followed, _) => followed.on(from, to)
    :constant(value) => weighted(Precise(value), Precise(value), [])
    :input(cause, start, change) => {
      [before, after] = [from, to].map(
        at => Precise(start).plus(Precise(change).times(Precise(at)))
      ) else panic("there are two")
      Leg {
        before,
        after,
        parts: Cause.all.map(other => if other == cause {
          after.minus(before)
        } else {
          Precise(0.0)
        }),
        gross: Cause.all.map(other => if other == cause { change.abs() } else { 0.0 }),
      }
    }
    :sum(first, second) => {
      (x, y) = (try first.on(from, to), try second.on(from, to))
      weighted(x.before.plus(y.before), x.after.plus(y.after), [(x, one), (y, one)])
    }
    :product(first, second) => {
      (x, y) = (try first.on(from, to), try second.on(from, to))
      weighted(x.before.times(y.before), x.after.times(y.after), [(x, y.mean()), (y, x.mean())])
    }
    :function(function, operand) => {
      x = try operand.on(from, to)
      (before, after) = (try function.precisely(x.before), try function.precisely(x.after))
      if x.change().float() != 0.0 {
        return weighted(before, after, [(x, after.minus(before).over(x.change()))])
      }

      if x.parts.any(part => part.float() != 0.0) { return none }
      weighted(before, after, [(x, one)])
    }
    :switch(left, turn, entered) => {
      if turn.at <= from { return entered.on(from, to) }
      if turn.at >= to { return left.on(from, to) }
      (x, y) = (try left.on(from, turn.at), try entered.on(turn.at, to))
      pushes = turn.gap.pushes()
      jump = y.before.minus(x.after).over(pushes.change())
      weighted(x.before, y.after, [(x, one), (pushes, jump), (y, one)])
    }
    :cut(product, cuts) => {
      sides = cuts.flat_map(at => [at - hair, at + hair])
      stops: List<F64> = [from] + sides.filter(at => from < at < to) + [to]
      var legs = List<(Leg, Precise)>()
      for i in 1..stops.size { legs.push((try product.on(stops[i - 1], stops[i]), one)) }

      weighted(legs[0].0.before, legs[legs.size - 1].0.after, legs)
    }
  }
}

// A jump is on a stretch of its own, which reaches this far to either side.
const hair = 2e-16

fn Function.precisely(self, x: Precise) -> Precise? {
  is_near_zero = x.float().abs() < 0.1
  match self {
    :reciprocal | :cbrt if is_near_zero => none
    :sqrt | :ln | :log10 if is_near_zero or x.sign() < 0 => none
    _ if x.float().abs() > 8.0 => none
    :reciprocal => Precise(1.0).over(x)
    :sqrt => x.sqrt()
    :cbrt => {
      sign = Precise(F64(x.sign()))
      x.times(sign).ln().over(Precise(3.0)).exp().times(sign)
    }
    :cube => x.times(x).times(x)
    :exp => x.exp()
    :ln => x.ln()
    :log10 => x.ln().over(Precise(10.0).ln())
    :sin => x.sin_and_cos().0
    :cos => x.sin_and_cos().1
  }
}

// Plain floats are fine enough to find a switch, and far quicker.
fn Formula.at(self, at: F64) -> F64 {
  match self {
    :choice(followed, _) | :cut(followed, _) => followed.at(at)
    :constant(value) => value
    :input(_, start, change) => start + at * change
    :sum(first, second) => first.at(at) + second.at(at)
    :product(first, second) => first.at(at) * second.at(at)
    :function(function, operand) => function.roughly(operand.at(at))
    :switch(left, turn, entered) => if at < turn.at { left.at(at) } else { entered.at(at) }
  }
}

fn Function.roughly(self, x: F64) -> F64 {
  match self {
    :reciprocal => 1.0 / x
    :sqrt => x.sqrt()
    :cbrt => x.cbrt()
    :cube => x * x * x
    :exp => x.exp()
    :ln => x.ln()
    :log10 => x.log10()
    :sin => x.sin_full_range()
    :cos => x.cos_full_range()
  }
}

// Returns the causes in order of their first appearance.
pub fn Formula.causes(self) -> List<Cause> {
  match self {
    :choice(_, causes) => causes
    :constant(_) => []
    :input(cause, _, _) => [cause]
    :sum(first, second) | :product(first, second) | :switch(first, _, second) => {
      Set.of(first.causes() + second.causes()).keys()
    }
    :function(_, operand) | :cut(operand, _) => operand.causes()
  }
}

// Whether the last step was a choice that switched, or a product that was cut.
pub fn Formula.is_switch(self) -> Bool {
  if self is :choice(followed, _) { followed.value is :switch(_, _, _) } else { self is :cut(_, _) }
}

pub fn Formula.plus(self, other: Formula) -> Formula { :sum(Frozen.of(self), Frozen.of(other)) }

pub fn Formula.times(self, other: Formula) -> Formula {
  :product(Frozen.of(self), Frozen.of(other))
}

pub fn Formula.negated(self) -> Formula { @times(:constant(-1.0)) }

pub fn Formula.through(self, function: Function) -> Formula { :function(function, Frozen.of(self)) }

// Returns the choice of one formula where this one is above zero, and of the other where it's
// below.
pub fn Formula.choose(self, if_above: Formula, if_below: Formula) -> Formula? {
  gap = try @on(0.0, 1.0)
  if not gap.is_tame() { return none }
  (left, entered) = if gap.before.sign() > 0 { (if_above, if_below) } else { (if_below, if_above) }
  is_kept = gap.before.sign() == gap.after.sign()
  followed = if is_kept { left } else { try switched(left, try @turn(), entered) }
  :choice(Frozen.of(followed), @plus(if_above).plus(if_below).causes())
}

// Returns none where rounding would decide whether the switch only bends, or whether it comes
// before a jump that a branch has at the same instant for another reason.
fn switched(left: Formula, turn: Turn, entered: Formula) -> Formula? {
  (x, y) = (try left.on(0.0, turn.at), try entered.on(turn.at, 1.0))
  for cause in Cause.all {
    if (x.is_in_doubt(cause) or y.is_in_doubt(cause)) and not turn.source.causes().has(cause) {
      return none
    }
  }

  if left.has_another_jump_at(turn) or entered.has_another_jump_at(turn) { return none }
  :switch(Frozen.of(left), turn, Frozen.of(entered))
}

fn Formula.has_another_jump_at(self, turn: Turn) -> Bool {
  @jumps(0.0, 1.0).any(inner => inner.at.is_near(turn.at, 1e-9) and inner.source != turn.source)
}

// Returns where this formula changes its sign. That's none unless it does so just once, by a jump
// or at a slope that leaves no doubt about the instant.
fn Formula.turn(self) -> Turn? {
  sign = @at(0.0).sign()
  var from = 0.0, to = 1.0
  for _ in 0..60 {
    middle = (from + to) / 2.0
    if @at(middle) * sign > 0.0 { from = middle } else { to = middle }
  }

  jumps = @jumps(0.0, 1.0)
  steps = List.filled_by(200, i => F64(i) / 200.0)
  samples = steps + jumps.flat_map(jump => [jump.at - 1e-7, jump.at + 1e-7])
  if not samples.all(at => 0.2 <= @at(at) * sign / (to - at) and @at(at).abs() < 20.0) {
    return none
  }

  (early, late) = (@at(to - 1e-7).abs(), @at(to + 1e-7).abs())
  if jumps.first_where(jump => jump.at.is_near(to, 1e-9)) is some(jump) {
    // A cube root passes through zero so steeply that it looks like a jump, until it's seen closer.
    is_leap = min(@at(to - 1e-12).abs(), @at(to + 1e-12).abs()) > max(0.9 * min(early, late), 1e-3)
    return if is_leap { jump } else { none }
  }

  if max(early, late) > 2e-5 { return none }
  Turn { at: to, source: Frozen.of(self), gap: try @on(0.0, 1.0) }
}

// Returns the switches inside a stretch, in order within each term, but for those that only bend.
fn Formula.jumps(self, from: F64, to: F64) -> List<Turn> {
  match self {
    :choice(followed, _) | :cut(followed, _) => followed.jumps(from, to)
    :constant(_) | :input(_, _, _) => []
    :sum(first, second) | :product(first, second) => first.jumps(from, to) + second.jumps(from, to)
    :function(_, operand) => operand.jumps(from, to)
    :switch(left, turn, entered) => {
      if turn.at <= from { return entered.jumps(from, to) }
      if turn.at >= to { return left.jumps(from, to) }
      own: List<Turn> = if is_bend(left, turn, entered) { [] } else { [turn] }
      left.jumps(from, turn.at) + own + entered.jumps(turn.at, to)
    }
  }
}

// Whether the branches meet, and hold no cause that isn't compared.
fn is_bend(left: Formula, turn: Turn, entered: Formula) -> Bool {
  x = left.on(0.0, turn.at) else return false
  y = entered.on(turn.at, 1.0) else return false
  x.after.float().is_near(y.before.float(), 1e-12)
    and Cause.all.all(
      cause => turn.source.causes().has(cause) or not (x.is_moved_by(cause) or y.is_moved_by(cause))
    )
}

// Whether the cause moves anything in the branches that are followed, or a comparison that makes
// them jump. It needn't have a part in the change.
fn Formula.is_moved_by(self, cause: Cause) -> Bool {
  match self {
    :choice(inner, _) | :cut(inner, _) | :function(_, inner) => inner.is_moved_by(cause)
    :constant(_) => false
    :input(own, _, change) => own == cause and change != 0.0
    :sum(first, second) | :product(first, second) => {
      first.is_moved_by(cause) or second.is_moved_by(cause)
    }
    :switch(left, turn, entered) => {
      left.is_moved_by(cause)
        or entered.is_moved_by(cause)
        or (turn.gap.is_moved_by(cause) and not is_bend(left, turn, entered))
    }
  }
}

// Returns a product or a quotient of these operands, cut wherever DETAILS.md says that it is.
pub fn Formula.cut_at_jumps(self, first: Formula, second: Formula) -> Formula? {
  var cuts = List<Turn>()
  for (factor, other) in [(first, second), (second, first)] {
    for jump in factor.jumps(0.0, 1.0) {
      whole = try other.on(0.0, 1.0)
      if Cause.all.any(cause => jump.gap.is_in_doubt(cause) or whole.is_in_doubt(cause)) {
        return none
      }

      if Cause.all.any(cause => jump.gap.is_moved_by(cause) and other.is_moved_by(cause)) {
        cuts.push(jump)
      }
    }
  }

  if cuts.is_empty() { return self }
  if cuts.any(turn => @has_another_jump_at(turn)) { return none }
  var instants = cuts.map(turn => turn.at).sorted()
  instants.dedup()
  :cut(Frozen.of(self), instants)
}
