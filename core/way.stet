// The way from the old inputs to the new ones, along which they all move steadily together.

// The parts of the way that lie before and after an instant. They add up to 1, and both are kept so
// that an instant just before the end is as precise as one just after the start.
pub data Instant { early: F64, late: F64 }

pub data Stretch { from: Instant, to: Instant }

pub const whole_way = Stretch {
  from: Instant { early: 0.0, late: 1.0 },
  to: Instant { early: 1.0, late: 0.0 },
}

// These are so short that nothing changes its speed within them.
pub const first_moment = Stretch { ..whole_way, to: Instant { early: 1e-300, late: 1.0 } }
pub const last_moment = Stretch { ..whole_way, from: Instant { early: 1.0, late: 1e-300 } }

// Returns where a number that moves steadily from `start` to `end` is at this instant.
pub fn Instant.between(self, start: F64, end: F64) -> F64 {
  if @early <= @late {
    moved(start, @early * (end - start))
  } else {
    moved(end, @late * (start - end))
  }
}

// A number that comes within rounding of zero is taken to reach it, so that a band has no width
// where it begins.
fn moved(start: F64, change: F64) -> F64 {
  if (start + change).abs() <= 4.0 * F64.epsilon() * start.abs() { 0.0 } else { start + change }
}

pub fn Stretch.at(instant: Instant) -> Stretch { Stretch { from: instant, to: instant } }

pub fn Stretch.length(self) -> F64 { max(@to.early * @from.late - @from.early * @to.late, 0.0) }

fn Instant.is_before(self, other: Instant) -> Bool {
  Stretch { from: self, to: other }.length() > 0.0
}

pub fn Stretch.surrounds(self, at: Instant) -> Bool { @from.is_before(at) and at.is_before(@to) }

// A switch at the very start or end of the way is inside any stretch that reaches there. One at
// another end of a stretch is outside it, and so belongs to the switch that ends the stretch.
pub fn Stretch.starts_before(self, crossing: Stretch) -> Bool {
  @from == whole_way.from or @from.is_before(crossing.to)
}

pub fn Stretch.ends_after(self, crossing: Stretch) -> Bool {
  @to == whole_way.to or crossing.from.is_before(@to)
}

// Returns this crossing, made just long enough for the stretches on either side to leave it out.
pub fn Stretch.set_apart(self) -> Stretch {
  if @to == whole_way.from { return first_moment }
  if @from == whole_way.to { last_moment } else { self }
}

// Whether two crossings overlap, or are no further apart than a search for one may miss it by.
pub fn Stretch.touches(self, other: Stretch) -> Bool {
  not @to.is_clearly_before(other.from) and not other.to.is_clearly_before(@from)
}

fn Instant.is_clearly_before(self, other: Instant) -> Bool {
  @early * other.late * (1.0 + 1e-12) < other.early * @late
}

// Returns the instant that divides this stretch in the ratio of `first` to `second`.
pub fn Stretch.divided(self, first: F64, second: F64) -> Instant {
  (behind, ahead) = (first / (first + second), second / (first + second))
  Instant {
    early: @from.early * ahead + @to.early * behind,
    late: @from.late * ahead + @to.late * behind,
  }
}

pub fn Stretch.middle(self) -> Instant { @divided(1.0, 1.0) }
