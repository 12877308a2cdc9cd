// The way from the old inputs to the new ones, along which they all move steadily together.

// The parts of the way that lie before and after an instant. They add up to 1, and both are kept so
// that an instant just before the end is as precise as one just after the start.
pub data Instant {
  early: F64,
  late: F64,
  // This is -1 for just before the instant, and 1 for just after it. Only a jump comes in between.
  nudge: Int = 0,
}

pub data Stretch { from: Instant, to: Instant }

pub const whole_way = Stretch {
  from: Instant { early: 0.0, late: 1.0 },
  to: Instant { early: 1.0, late: 0.0 },
}

// These are so short that nothing changes its speed within them.
pub const first_moment = Stretch { ..whole_way, to: Instant { early: 1e-300, late: 1.0 } }
pub const last_moment = Stretch { ..whole_way, from: Instant { early: 1.0, late: 1e-300 } }

// Returns where a number that moves steadily from `start` to `end` is at this instant.
pub fn Instant.between(self, start: F64, end: F64) -> F64 {
  if @early <= @late {
    stepped(start, @early * (end - start))
  } else {
    stepped(end, @late * (start - end))
  }
}

// A number that comes within rounding of zero is taken to reach it, so that a band has no width
// where it begins.
fn stepped(start: F64, change: F64) -> F64 {
  if (start + change).abs() <= 4.0 * F64.epsilon() * start.abs() { 0.0 } else { start + change }
}

pub fn Stretch.at(instant: Instant) -> Stretch { Stretch { from: instant, to: instant } }

pub fn Stretch.length(self) -> F64 { max(@to.early * @from.late - @from.early * @to.late, 0.0) }

fn Instant.is_before(self, other: Instant) -> Bool {
  (own, others) = (@early * other.late, other.early * @late)
  own < others or (own == others and @nudge < other.nudge)
}

pub fn Stretch.surrounds(self, at: Instant) -> Bool { @from.is_before(at) and at.is_before(@to) }

// A switch at the very start or end of the way is inside any stretch that reaches there. One at
// another end of a stretch is outside it, and so belongs to the switch that ends the stretch.
pub fn Stretch.starts_before(self, crossing: Stretch) -> Bool {
  @from == whole_way.from or @from.is_before(crossing.to)
}

pub fn Stretch.ends_after(self, crossing: Stretch) -> Bool {
  @to == whole_way.to or crossing.from.is_before(@to)
}

// Returns this crossing, made just long enough for the stretches on either side to leave it out.
pub fn Stretch.set_apart(self) -> Stretch {
  if @to == whole_way.from { return Stretch { ..self, to: @widened().to } }
  if @from == whole_way.to { Stretch { ..self, from: @widened().from } } else { self }
}

fn Stretch.widened(self) -> Stretch {
  Stretch { from: Instant { ..@from, nudge: -1 }, to: Instant { ..@to, nudge: 1 } }
}

// Returns the instants just before and just after each crossing, in order. Crossings that touch
// count as one. If there are over `most`, it takes the first, the last and some evenly between.
pub fn cuts_around(take crossings: List<Stretch>, most: Size) -> List<Instant> {
  require most >= 2

  crossings.sort_with((a, b) => a.from.is_before(b.from))
  var places = List<Stretch>()
  for crossing in crossings {
    place = crossing.widened()
    if edit places.last() is some(last) and last.touches(place) {
      if last.to.is_before(place.to) { last.to = place.to }
    } else {
      places.push(place)
    }
  }

  if places.size > most {
    places = List.filled_by(most, i => places[i * (places.size - 1) / (most - 1)])
  }

  places.flat_map(place => [place.from, place.to])
}

// Whether two crossings overlap, or are no further apart than a search for one may miss it by.
pub fn Stretch.touches(self, other: Stretch) -> Bool {
  not @to.is_clearly_before(other.from) and not other.to.is_clearly_before(@from)
}

fn Instant.is_clearly_before(self, other: Instant) -> Bool {
  @early * other.late * (1.0 + 1e-12) < other.early * @late
}

// Returns the instant that divides this stretch in the ratio of `first` to `second`.
pub fn Stretch.divided(self, first: F64, second: F64) -> Instant {
  (behind, ahead) = (first / (first + second), second / (first + second))
  Instant {
    early: @from.early * ahead + @to.early * behind,
    late: @from.late * ahead + @to.late * behind,
  }
}

pub fn Stretch.middle(self) -> Instant { @divided(1.0, 1.0) }
