// Comparisons, and choices that may go one way before the change and the other way after it.
part of changing

// A comparison of two values, before and after the change. Its name is how a report refers to it if
// it switches.
pub type Condition { name: Text, before: Outcome, after: Outcome, gap: Value }

pub spec fn Condition.owes_nothing_to(self, cause: Text) -> Bool { @gap.owes_nothing_to(cause) }

type Outcome = holds(Bool) | undefined(Fault)
type Relation = below | at_most | equal | at_least | above

pub fn Value.is_below(self, other: Value, name: Str) -> Condition { @compare(:below, other, name) }

pub fn Value.is_at_most(self, other: Value, name: Str) -> Condition {
  @compare(:at_most, other, name)
}

pub fn Value.is_equal_to(self, other: Value, name: Str) -> Condition {
  @compare(:equal, other, name)
}

pub fn Value.is_at_least(self, other: Value, name: Str) -> Condition {
  @compare(:at_least, other, name)
}

pub fn Value.is_above(self, other: Value, name: Str) -> Condition { @compare(:above, other, name) }

fn Value.compare(self, relation: Relation, other: Value, name: Str) -> Condition {
  claim every switch: Switch {
    result.gap.lists(switch) == (@lists(switch) or other.lists(switch))
  }

  gap = @minus(other)
  before = relation.outcome(@before, other.before, gap.before)
  after = relation.outcome(@after, other.after, gap.after)
  Condition { name, before, after, gap }
}

// The gap decides, since it shows a change that's too small to show in a or b. If it overflowed,
// they're far enough apart to compare.
fn Relation.outcome(self, a: Side, b: Side, gap: Side) -> Outcome {
  match (a, b) {
    (:undefined(fault), _) | (_, :undefined(fault)) => :undefined(fault)
    (:known(x), :known(y)) => :holds(@holds_for(gap.value() else (x.value - y.value)))
  }
}

fn Relation.holds_for(self, gap: F64) -> Bool {
  match self {
    :below => gap < 0.0
    :at_most => gap <= 0.0
    :equal => gap == 0.0
    :at_least => gap >= 0.0
    :above => gap > 0.0
  }
}

// Returns a value whose old side comes from the branch that held before, and whose new side comes
// from the one that holds after. A branch may be undefined on a side where it isn't followed.
pub fn Condition.choose(self, if_true: Value, if_false: Value) -> Value {
  // Each side is just that of the branch which held there, whatever is wrong with the other.
  claim if @before is :holds(held) {
    identical(result.before, if held { if_true.before } else { if_false.before })
  }

  claim if @after is :holds(held) {
    identical(result.after, if held { if_true.after } else { if_false.after })
  }

  claim if @before is :holds(before) and @after is :holds(after) {
    every switch: Switch {
      result.lists(switch)
        == ((before != after and switch == Switch { name: @name, before, after })
          or @gap.lists(switch)
          or ((before or after) and if_true.lists(switch))
          or (not (before and after) and if_false.lists(switch)))
    }
  }

  claim every cause: Text {
    if @owes_nothing_to(cause)
        and if_true.owes_nothing_to(cause)
        and if_false.owes_nothing_to(cause) {
      result.owes_nothing_to(cause)
    }
  }

  var split = Split.unknown(), switches = copy @gap.switches
  if @follows(true) { switches.add_all(if_true.switches) }
  if @follows(false) { switches.add_all(if_false.switches) }
  if @before is :holds(before) and @after is :holds(after) {
    split = match (before, after) {
      (true, true) => if_true.split
      (false, false) => if_false.split
      (true, false) => split_across(@gap, if_true, if_false) else Split.unknown()
      (false, true) => split_across(@gap, if_false, if_true) else Split.unknown()
    }

    if before != after { switches.add(Switch { name: @name, before, after }) }
  }

  Value {
    before: @before.pick(if_true.before, if_false.before),
    after: @after.pick(if_true.after, if_false.after),
    split: split.listing(if_false.split).listing(if_true.split).listing(@gap.split),
    switches,
  }
}

// Returns the smaller value. The comparison that's named holds when `cap` is strictly smaller.
pub fn Value.min(self, cap: Value, name: Str = "min") -> Value {
  @is_above(cap, name).choose(cap, self)
}

// Returns the larger value. The comparison that's named holds when `floor` is strictly larger.
pub fn Value.max(self, floor: Value, name: Str = "max") -> Value {
  @is_below(floor, name).choose(floor, self)
}

// The comparison that's named holds when this value is negative.
pub fn Value.abs(self, name: Str = "abs") -> Value {
  @is_below(fixed(0.0), name).choose(@negated(), self)
}

fn Condition.follows(self, branch: Bool) -> Bool {
  @before == :holds(branch) or @after == :holds(branch)
}

fn Outcome.pick(self, if_true: Side, if_false: Side) -> Side {
  match self {
    :holds(true) => if_true
    :holds(false) => if_false
    :undefined(fault) => :undefined(fault)
  }
}

// Divides the change from one branch's old value to another's new value.
//
// Each branch is credited for the stretch of the way on which it's followed. What that leaves is
// the jump between them, which goes to the causes that moved the gap. A branch that has no value at
// the switch counts as part of the jump, and so do both if their credits overflow.
fn split_across(gap: Value, left: Value, entered: Value) -> Split? {
  claim if result is some(split) { split.is_finite() }
  claim every cause: Text {
    if gap.owes_nothing_to(cause)
        and left.owes_nothing_to(cause)
        and entered.owes_nothing_to(cause) {
      if result is some(split) { split.spares(cause) }
    }
  }

  at = whole_way.divided((try gap.before.value()).abs(), (try gap.after.value()).abs())
  (start, end) = (try left.before.value(), try entered.after.value())
  total = try entered.minus(fixed(start)).after.value()
  trigger = try trigger_of(gap.split)
  run = try trigger.change

  var tally = Tally.new()
  if left.course().follow(Stretch { ..whole_way, to: at }) is some(leg) {
    tally = leg.credit.added_to(tally)
  }

  if entered.course().follow(Stretch { ..whole_way, from: at }) is some(leg) {
    tally = leg.credit.added_to(tally)
  }

  jump = tally.shortfall(total, start.abs() + end.abs())
  split = tally.adding(trigger, Slope.of(jump, run)).into_split(total)
  if split.change is not none { return split }
  Tally.new().adding(trigger, Slope.of(total, run)).into_split(total)
}

// Returns the proportions in which causes share a jump. Rounding can switch a comparison whose gap
// shows no change, and then the cause that brought the rounding gets it all.
fn trigger_of(gap: Split) -> Split? {
  if gap.change == 0.0 { Split.of_input(try gap.largest, 1.0) } else { gap }
}
