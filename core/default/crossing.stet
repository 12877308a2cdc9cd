// Finds where along the way a comparison switches.
import ./course { Course, Turn }
import ./way { Instant, Stretch, cuts_around, whole_way }

// A smooth gap takes about ten tries, and one that jumps across zero about sixty.
const most_tries = 200

// Returns a stretch at whose start the gap still has its old sign, and at whose end it has its new
// one. It has no length if the gap reaches zero, and next to none if the gap jumps across. `before`
// and `after` are the gap's values at the ends of `reach`.
//
// Each try is where the gap would reach zero if it moved steadily across what's left. An end
// that's kept twice running then counts for half as much (the Illinois method).
pub fn find_crossing(gap: Course, reach: Stretch, before: F64, after: F64) -> Stretch {
  if gap.degree <= 1 { return Stretch.at(reach.divided(before.abs(), after.abs())) }

  var stretch = reach, behind = before.abs(), ahead = after.abs(), was_early: Bool? = none
  for _ in 0..most_tries {
    var at = stretch.divided(behind, ahead)
    if was_early is not none and not stretch.surrounds(at) {
      at = stretch.middle()
      if not stretch.surrounds(at) { break }
    }

    // A gap can also change its sign where it has no value, as 1 / x does.
    found = gap.at(at) else return Stretch.at(at)

    // One that's zero at an end may rest there, and then the search is for where it stops resting.
    if found == 0.0 and before != 0.0 and after != 0.0 { return Stretch.at(at) }
    is_early = if before == 0.0 {
      found.sign() != after.sign()
    } else {
      found.sign() == before.sign()
    }

    scale = if was_early == is_early { 0.5 } else { 1.0 }
    if is_early {
      stretch.from = at
      behind = found.abs()
      ahead *= scale
    } else {
      stretch.to = at
      ahead = found.abs()
      behind *= scale
    }

    was_early = is_early
  }

  if behind == 0.0 { return Stretch.at(stretch.from) }
  if ahead == 0.0 { Stretch.at(stretch.to) } else { stretch }
}

// Looking at this many jumps costs about as much as finding a smooth gap's crossing.
const most_seen_jumps = 8

// Whether the gap is on the wrong side of zero beside one of its jumps, and so crosses zero in
// other places than the turn.
pub fn doubles_back(gap: Course, turn: Turn) -> Bool {
  places = gap.jumps(whole_way).map(jump => jump.turn.crossing)
  cuts_around(places.filter(place => not place.touches(turn.crossing)), most_seen_jumps).any(at => {
    past = turn.direction * (gap.at(at) else 0.0)
    if Stretch.at(at).starts_before(turn.crossing) { past > 0.0 } else { past < 0.0 }
  })
}

// Returns a stretch to stand in for the whole way, for a gap that may have no value at an end. Such
// an end is moved in, to where the gap has one.
pub fn find_reach(gap: Course, holds: pure fn(F64) -> Bool) -> Stretch? {
  known =
    try [whole_way.from, whole_way.to, whole_way.middle()].first_where(at => gap.at(at) is not none)
  Stretch {
    from: furthest_known(gap, holds, known, whole_way.from),
    to: furthest_known(gap, holds, known, whole_way.to),
  }
}

// This comes within a trillionth of the way of where a gap's values end.
const most_halvings = 40

// Goes from `start` toward `end` while the gap has a value, or until the comparison switches.
fn furthest_known(
  gap: Course,
  holds: pure fn(F64) -> Bool,
  start: Instant,
  end: Instant,
) -> Instant {
  if gap.at(end) is not none { return end }
  held = gap.at(start).map(holds)
  var known = start, unknown = end
  for _ in 0..most_halvings {
    at = Stretch { from: known, to: unknown }.middle()
    if gap.at(at) is some(found) {
      if holds(found) != held { return at }
      known = at
    } else {
      unknown = at
    }
  }

  known
}
