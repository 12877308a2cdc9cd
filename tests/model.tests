// A plain version of README.md's rules for dividing a change. It keeps the whole formula, and
// subtracts precise old values from precise new ones. The way runs from 0 to 1.
import ./precise { Precise }

pub type Cause = a | b | c | still
pub type Function = reciprocal | sqrt | cbrt | cube | exp | ln | log10 | sin | cos

pub type Formula =
  | constant(F64)
  | input(Cause, F64, F64)
  | sum(Frozen<Formula>, Frozen<Formula>)
  | product(Frozen<Formula>, Frozen<Formula>)
  | function(Function, Frozen<Formula>)
  | switch(Frozen<Formula>, Turn, Frozen<Formula>)

// A switch's instant, and what the compared value did over the whole way.
pub data Turn { at: F64, gap: Leg }

// What a formula does on a stretch. The gross says, for each cause, how large the terms were that
// its part came from. That's what its rounding is measured against.
pub data Leg { before: Precise, after: Precise, parts: List<Precise>, gross: List<F64> }

pub fn Leg.change(self) -> Precise { @after.minus(@before) }

fn Leg.mean(self) -> Precise { @before.plus(@after).times(Precise(0.5)) }

// Whether it's far enough from zero and small enough that no step amplifies rounding much.
pub fn Leg.is_tame(self) -> Bool { [@before, @after].all(x => 0.25 <= x.float().abs() <= 4.0) }

fn weighted(before: Precise, after: Precise, terms: [(Leg, Precise)]) -> Leg {
  var parts = Cause.all.map(_ => Precise(0.0)), gross = Cause.all.map(_ => 0.0)
  for (operand, weight) in terms {
    for i in 0..parts.size {
      parts[i] = parts[i].plus(operand.parts[i].times(weight))
      gross[i] += operand.gross[i] * max(weight.float().abs(), 1.0)
    }
  }

  Leg { before, after, parts, gross }
}

// Returns none if a function is undefined or very steep at an end of the stretch, or if its operand
// didn't change though its causes did, since there's then nothing to divide by.
pub fn Formula.on(self, from: F64, to: F64) -> Leg? {
  one = Precise(1.0)
  match self {
    :constant(value) => weighted(Precise(value), Precise(value), [])
    :input(cause, start, change) => {
      [before, after] = [from, to].map(
        at => Precise(start).plus(Precise(change).times(Precise(at)))
      ) else panic("there are two")
      Leg {
        before,
        after,
        parts: Cause.all.map(other => if other == cause {
          after.minus(before)
        } else {
          Precise(0.0)
        }),
        gross: Cause.all.map(other => if other == cause { change.abs() } else { 0.0 }),
      }
    }
    :sum(first, second) => {
      (x, y) = (try first.on(from, to), try second.on(from, to))
      weighted(x.before.plus(y.before), x.after.plus(y.after), [(x, one), (y, one)])
    }
    :product(first, second) => {
      (x, y) = (try first.on(from, to), try second.on(from, to))
      weighted(x.before.times(y.before), x.after.times(y.after), [(x, y.mean()), (y, x.mean())])
    }
    :function(function, operand) => {
      x = try operand.on(from, to)
      (before, after) = (try function.precisely(x.before), try function.precisely(x.after))
      if x.change().float() != 0.0 {
        return weighted(before, after, [(x, after.minus(before).over(x.change()))])
      }

      if x.parts.any(part => part.float() != 0.0) { return none }
      weighted(before, after, [(x, one)])
    }
    :switch(left, turn, entered) => {
      if turn.at <= from { return entered.on(from, to) }
      if turn.at >= to { return left.on(from, to) }
      (x, y) = (try left.on(from, turn.at), try entered.on(turn.at, to))
      jump = y.before.minus(x.after).over(turn.gap.change())
      weighted(x.before, y.after, [(x, one), (turn.gap, jump), (y, one)])
    }
  }
}

fn Function.precisely(self, x: Precise) -> Precise? {
  is_near_zero = x.float().abs() < 0.1
  match self {
    :reciprocal | :cbrt if is_near_zero => none
    :sqrt | :ln | :log10 if is_near_zero or x.sign() < 0 => none
    _ if x.float().abs() > 8.0 => none
    :reciprocal => Precise(1.0).over(x)
    :sqrt => x.sqrt()
    :cbrt => {
      sign = Precise(F64(x.sign()))
      x.times(sign).ln().over(Precise(3.0)).exp().times(sign)
    }
    :cube => x.times(x).times(x)
    :exp => x.exp()
    :ln => x.ln()
    :log10 => x.ln().over(Precise(10.0).ln())
    :sin => x.sin_and_cos().0
    :cos => x.sin_and_cos().1
  }
}

// Plain floats are fine enough to find a switch, and far quicker.
fn Formula.at(self, at: F64) -> F64 {
  match self {
    :constant(value) => value
    :input(_, start, change) => start + at * change
    :sum(first, second) => first.at(at) + second.at(at)
    :product(first, second) => first.at(at) * second.at(at)
    :function(function, operand) => function.roughly(operand.at(at))
    :switch(left, turn, entered) => if at < turn.at { left.at(at) } else { entered.at(at) }
  }
}

fn Function.roughly(self, x: F64) -> F64 {
  match self {
    :reciprocal => 1.0 / x
    :sqrt => x.sqrt()
    :cbrt => x.cbrt()
    :cube => x * x * x
    :exp => x.exp()
    :ln => x.ln()
    :log10 => x.log10()
    :sin => x.sin_full_range()
    :cos => x.cos_full_range()
  }
}

pub fn Formula.plus(self, other: Formula) -> Formula { :sum(Frozen.of(self), Frozen.of(other)) }

pub fn Formula.times(self, other: Formula) -> Formula {
  :product(Frozen.of(self), Frozen.of(other))
}

pub fn Formula.negated(self) -> Formula { @times(:constant(-1.0)) }

pub fn Formula.through(self, function: Function) -> Formula { :function(function, Frozen.of(self)) }

// Returns the choice of one formula where this one is above zero, and of the other where it's
// below.
pub fn Formula.choose(self, if_above: Formula, if_below: Formula) -> Formula? {
  gap = try @on(0.0, 1.0)
  if not gap.is_tame() { return none }
  (left, entered) = if gap.before.sign() > 0 { (if_above, if_below) } else { (if_below, if_above) }
  if gap.before.sign() == gap.after.sign() { return left }
  :switch(Frozen.of(left), try @turn(), Frozen.of(entered))
}

// Returns where this formula changes its sign. That's none unless it does so just once, and at a
// slope that leaves no doubt about the instant.
fn Formula.turn(self) -> Turn? {
  sign = @at(0.0).sign()
  var from = 0.0, to = 1.0
  for _ in 0..60 {
    middle = (from + to) / 2.0
    if @at(middle) * sign > 0.0 { from = middle } else { to = middle }
  }

  is_single = List
    .filled_by(200, i => F64(i) / 200.0)
    .all(at => { 0.2 <= @at(at) * sign / (to - at) <= 200.0 })

  if is_single { Turn { at: to, gap: try @on(0.0, 1.0) } } else { none }
}
