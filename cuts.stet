// Products whose factors jump, which the default split shares stretch by stretch.
part of changing

// Divides this product's change again, stretch by stretch, if a cause of one factor makes the other
// jump, as usage does to a rate that it chooses. The rate then counts for only a part of the way,
// on which the other factor's mean isn't that of the whole way, and may not even have its sign.
//
// Other products are left whole. A price may charge a rate in one and take it off in the next, and
// those only cancel if they're shared alike.
fn Value.cut_at_jumps(take self, first: Value, second: Value) -> Value {
  claim every switch: Switch { result.lists(switch) == (old self).lists(switch) }
  claim every cause: Text {
    if (old self).owes_nothing_to(cause)
        and first.owes_nothing_to(cause)
        and second.owes_nothing_to(cause) {
      result.owes_nothing_to(cause)
    }
  }

  product = @nonlinear else return self
  (own, others) = (first.jumps_beside(second), second.jumps_beside(first))
  jump = own.first() else others.first() else return self
  cuts = choose_cuts(product, own, others)
  cut = Course(@before.value(), @end().value(), :cut(product, cuts))
  causes = @split.contributions.size
  total = @split.change else return Value { ..self, nonlinear: cut.kept(causes) }
  tally = cut.follow(whole_way).credit.added_to(Tally.new())

  // Something is left over if a factor has no value at a cut, and that counts as part of a jump.
  size = (@before.value() else 0.0).abs() + (@after.value() else 0.0).abs()
  trigger = jump.turn.trigger
  rest = trigger.change.map(run => Slope.of(tally.shortfall(total, size), run))
  split = tally.adding(trigger, rest).into_split(total)
  if split.change is none { return self }
  Value { ..self, split: Frozen.of(split.listing(@split)), nonlinear: cut.kept(causes) }
}

// Returns the jumps that have a cause which also moves `other`.
fn Value.jumps_beside(self, other: Value) -> List<Frozen<Jump>> {
  @jumps().filter(jump => other.course().shares_a_cause_with(jump.turn.movers))
}

// Each stretch of a product visits all of its causes, so this bounds the time that it takes.
const most_cut_jumps = 64

// Returns the instants at which to cut a product, given the jumps in each of its factors.
//
// A choice that doubles back is followed even where its comparison doesn't hold, and a cut there
// can charge a rate on a negative excess. If the other cuts reverse a cause that isn't compared,
// the product is cut at just the switch, as it would be inside the choice.
fn choose_cuts(
  product: Frozen<Course>,
  first: [Frozen<Jump>],
  second: [Frozen<Jump>],
) -> List<Instant> {
  places = [first, second].flat_map(jumps => jumps.map(jump => jump.turn.crossing))
  cuts = cuts_around(places, most_cut_jumps)
  for jumps in [first, second] {
    if jumps is [only] and only.doubles_back {
      fewer = cuts_around([only.turn.crossing], most_cut_jumps)
      if split_at(product, cuts).opposes(split_at(product, fewer), except: only.turn.movers) {
        return fewer
      }
    }
  }

  cuts
}

fn split_at(product: Frozen<Course>, cuts: List<Instant>) -> Split {
  Course(none, none, :cut(product, cuts)).pace(whole_way)
}
