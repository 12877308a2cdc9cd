// Comparisons, and choices that may go one way before the change and the other way after it.
part of changing

// A comparison of two values, before and after the change. Its name is how a report refers to it if
// it switches.
pub type Condition { name: Text, relation: Relation, before: Outcome, after: Outcome, gap: Value }

pub spec fn Condition.owes_nothing_to(self, cause: Text) -> Bool { @gap.owes_nothing_to(cause) }

type Outcome = holds(Bool) | undefined(Fault)
type Relation = below | at_most | equal | at_least | above

pub fn Value.is_below(self, other: Value, name: Str) -> Condition { @compare(:below, other, name) }

pub fn Value.is_at_most(self, other: Value, name: Str) -> Condition {
  @compare(:at_most, other, name)
}

pub fn Value.is_equal_to(self, other: Value, name: Str) -> Condition {
  @compare(:equal, other, name)
}

pub fn Value.is_at_least(self, other: Value, name: Str) -> Condition {
  @compare(:at_least, other, name)
}

pub fn Value.is_above(self, other: Value, name: Str) -> Condition { @compare(:above, other, name) }

fn Value.compare(self, relation: Relation, other: Value, name: Str) -> Condition {
  claim every switch: Switch {
    result.gap.lists(switch) == (@lists(switch) or other.lists(switch))
  }

  gap = @minus(other)
  before = relation.outcome(@before, other.before, gap.before)
  after = relation.outcome(@after, other.after, gap.after)
  Condition { name, relation, before, after, gap }
}

// The gap decides, since it shows a change that's too small to show in a or b. If it overflowed,
// they're far enough apart to compare.
fn Relation.outcome(self, a: Side, b: Side, gap: Side) -> Outcome {
  match (a, b) {
    (:undefined(fault), _) | (_, :undefined(fault)) => :undefined(fault)
    (:known(x), :known(y)) => :holds(@holds_for(gap.value() else (x.value - y.value)))
  }
}

fn Relation.holds_for(self, gap: F64) -> Bool {
  match self {
    :below => gap < 0.0
    :at_most => gap <= 0.0
    :equal => gap == 0.0
    :at_least => gap >= 0.0
    :above => gap > 0.0
  }
}

// Returns a value whose old side comes from the branch that held before, and whose new side comes
// from the one that holds after. A branch may be undefined on a side where it isn't followed.
pub fn Condition.choose(self, if_true: Value, if_false: Value) -> Value {
  // Each side is just that of the branch which held there, whatever is wrong with the other.
  claim if @before is :holds(held) {
    identical(result.before, if held { if_true.before } else { if_false.before })
  }

  claim if @after is :holds(held) {
    identical(result.after, if held { if_true.after } else { if_false.after })
  }

  claim if @before is :holds(before) and @after is :holds(after) {
    every switch: Switch {
      result.lists(switch)
        == ((before != after and switch == Switch { name: @name, before, after })
          or @gap.lists(switch)
          or ((before or after) and if_true.lists(switch))
          or (not (before and after) and if_false.lists(switch)))
    }
  }

  claim every cause: Text {
    if @owes_nothing_to(cause)
        and if_true.owes_nothing_to(cause)
        and if_false.owes_nothing_to(cause) {
      result.owes_nothing_to(cause)
    }
  }

  var whole: Passage? = none, switches = copy @gap.switches
  if @follows(true) { switches.add_all(if_true.switches) }
  if @follows(false) { switches.add_all(if_false.switches) }
  if @before is :holds(before) and @after is :holds(after) {
    whole = match (before, after) {
      (true, true) => Passage.of_branch(if_true)
      (false, false) => Passage.of_branch(if_false)
      (true, false) => Passage.of_switch(@gap, if_true, if_false)
      (false, true) => Passage.of_switch(@gap, if_false, if_true)
    }

    if before != after { switches.add(Switch { name: @name, before, after }) }
  }

  passage = whole else Passage {
    split: Split.unknown(),
    unrounded: if @after == :holds(true) { if_true.unrounded } else { if_false.unrounded },
    nonlinear: @partial_course(if_true, if_false),
  }

  value = Value {
    before: @before.pick(if_true.before, if_false.before),
    after: @after.pick(if_true.after, if_false.after),
    unrounded: passage.unrounded,
    plain: @plain(if_true, if_false),
    split: Frozen.of(
      passage.split.listing(if_false.split).listing(if_true.split).listing(@gap.split)
    ),
    switches,
    nonlinear: passage.nonlinear,
  }

  if @gap.trace is none and if_true.trace is none and if_false.trace is none { return value }
  value.traced_as(@origin(if_true, if_false))
}

// Returns the smaller value. The comparison that's named holds when `cap` is strictly smaller.
pub fn Value.min(self, cap: Value, name: Str = "min") -> Value {
  @is_above(cap, name).choose(cap, self)
}

// Returns the larger value. The comparison that's named holds when `floor` is strictly larger.
pub fn Value.max(self, floor: Value, name: Str = "max") -> Value {
  @is_below(floor, name).choose(floor, self)
}

// The comparison that's named holds when this value is negative.
pub fn Value.abs(self, name: Str = "abs") -> Value {
  @is_below(fixed(0.0), name).choose(@negated(), self)
}

fn Condition.plain(self, if_true: Value, if_false: Value) -> Plain {
  (held, holds) = (@before == :holds(true), @after == :holds(true))
  left = if held { if_true } else { if_false }
  if held == holds { return left.plain }
  entered = if holds { if_true } else { if_false }
  left.plain.switched_to(entered.plain, has_change: entered.split.change is not none)
}

fn Condition.follows(self, branch: Bool) -> Bool {
  @before == :holds(branch) or @after == :holds(branch)
}

// Returns the course of a choice that has no value at an end. It has no change to divide, but a
// guard around it may still follow the rest of the way.
fn Condition.partial_course(self, if_true: Value, if_false: Value) -> Frozen<Course>? {
  claim every cause: Text {
    if @owes_nothing_to(cause)
        and if_true.owes_nothing_to(cause)
        and if_false.owes_nothing_to(cause) {
      if result is some(known) { known.spares(cause) }
    }
  }

  gap = @gap.course()
  reach = try find_reach(gap, found => @relation.holds_for(found))
  held = @relation.holds_for(try gap.at(reach.from))
  left = if held { if_true } else { if_false }
  if held == @relation.holds_for(try gap.at(reach.to)) {
    // Even a linear branch needs a course here, since the choice lacks the end to tell it by.
    return Course(none, none, :cut(left.course(), [])).kept(left.split.contributions.size)
  }

  entered = if held { if_false } else { if_true }
  (try Passage.across(@gap, try @gap.turn(reach), left, entered, none)).nonlinear
}

fn Outcome.pick(self, if_true: Side, if_false: Side) -> Side {
  match self {
    :holds(true) => if_true
    :holds(false) => if_false
    :undefined(fault) => :undefined(fault)
  }
}

// How a choice gets from its old value to its new one. The fields are as in a Value.
data Passage { split: Split, unrounded: Unrounded? = none, nonlinear: Frozen<Course>? = none }

spec fn Passage.spares(self, cause: Text) -> Bool {
  @split.spares(cause) and if @nonlinear is some(known) { known.spares(cause) }
}

fn Passage.of_branch(branch: Value) -> Passage {
  Passage { split: branch.split, unrounded: branch.unrounded, nonlinear: branch.nonlinear }
}

fn Passage.of_switch(gap: Value, left: Value, entered: Value) -> Passage? {
  rise = entered.minus(fixed(try left.before.value()))
  (total, landed) = (try rise.end().value(), try rise.after.value())
  Passage {
    ..try Passage.across(gap, try gap.turn(whole_way), left, entered, total),
    unrounded: entered.unrounded.map(it => Unrounded { ..it, overshoot: landed - total }),
  }
}

// Curved branches only meet to within their operands' rounding, which can be many times their own.
// So they're taken to meet if the jump between them is under this fraction of the choice's change.
const level_part = 1e-9

// Divides `total`, which is the change from one branch's old value to another's new value. It's
// none if either is missing, and then there's only a course to keep.
//
// Each branch is credited for the stretch of the way on which it's followed. What that leaves is
// the jump between them, which goes to the turn's trigger.
fn Passage.across(gap: Value, turn: Turn, left: Value, entered: Value, total: F64?) -> Passage? {
  claim if result is some(passage) { passage.split.is_finite() and passage.split.adds_up() }
  claim every cause: Text {
    if turn.trigger.spares(cause)
        and left.owes_nothing_to(cause)
        and entered.owes_nothing_to(cause) {
      if result is some(passage) { passage.spares(cause) }
    }
  }

  (crossing, trigger) = (turn.crossing, turn.trigger)
  (start, end) = (left.before.value(), entered.end().value())
  run = try trigger.change

  early = Stretch { ..whole_way, to: crossing.from }
  late = Stretch { ..whole_way, from: crossing.to }
  (first, a) = follow_branch(left.course(), early, turn)
  (second, b) = follow_branch(entered.course(), late, turn)
  tally = Credit.of([a.credit, b.credit]).added_to(Tally.new())
  distance = if a.end is some(from) and b.start is some(to) { to - from } else { 0.0 }
  change = total else (tally.total + distance)
  size = tally.shortfall(change, (start else 0.0).abs() + (end else 0.0).abs())

  // Branches that meet, and hold only what's compared, bend a value as `max` does. Any others have
  // a jump, even if it's level.
  is_level = size.abs() <= level_part * change.abs()
  is_bend = is_level and tally.is_listed_in(turn.movers)
  split = tally.adding(trigger, Slope.of(size, run)).into_split(total)

  // If the branches' credits overflow, it's all a jump.
  if split.change is none and total is not none {
    return Passage { split: Tally.new().adding(trigger, Slope.of(change, run)).into_split(total) }
  }

  jump: Frozen<Jump>? = if is_bend {
    none
  } else {
    slope = Slope.of(size, run)
    Frozen.of(Jump { turn, slope, is_level, doubles_back: doubles_back(gap.course(), turn) })
  }

  causes = split.contributions.size
  shape = Shape.switch(
    kept_branch(first, early, causes),
    crossing,
    jump,
    kept_branch(second, late, causes),
  )
  Passage { split, nonlinear: Course(start, end, shape).kept(causes) }
}

// Returns where this value changes its sign within `reach`, and who brings that about.
//
// If it jumps across zero, that's its own jump's place and causes. So comparisons that one jump
// switches agree on the instant, and a cause that merely drifted on the way isn't blamed.
fn Value.turn(self, reach: Stretch) -> Turn? {
  claim every cause: Text {
    if @owes_nothing_to(cause) and result is some(turn) { turn.trigger.spares(cause) }
  }

  gap = @course()
  before = try (@before.value() else gap.at(reach.from))
  after = try (@end().value() else gap.at(reach.to))
  crossing = find_crossing(gap, reach, before, after)
  direction = (after - before).sign()
  for jump in @jumps() {
    place = jump.turn.crossing.set_apart()
    if not jump.is_level and crossing.touches(place) {
      return Turn { ..jump.turn, crossing: place, direction }
    }
  }

  moved = if reach == whole_way { @split } else { Frozen.of(gap.pace(reach)) }

  // Rounding can switch a comparison that no cause pushed, and then the cause that brought the
  // rounding gets it all.
  pushes = moved.toward(direction) else Split.of_input(try moved.largest, 1.0)
  trigger = Frozen.of(pushes)
  movers = if moved.change == 0.0 { trigger } else { moved }
  Turn { crossing, direction, trigger, movers }
}

fn Value.jumps(self) -> List<Frozen<Jump>> {
  if @nonlinear is some(known) { known.jumps(whole_way) } else { [] }
}
