// Closes in on a frame's instant, where a root may be infinitely steep, or a quotient may have no
// value. This decides whether what the causes do there is bounded.
import ./ledger { Ledger }
import ./report { Refusal }
import ./sample { Frame, Reading, Sample, largest_size }
import ./tape { Tape }

// The sample that's nearest to the instant, and what the causes do between the two.
pub data Approach { near: Sample, tail: Ledger }

// Distances shrink by this much at a time, until what's left doesn't matter or floats run out.
const stride = 1e-30
const least_distance = 1e-290

// Returns the first sample beside the instant that can be trusted, on a stretch of this length.
pub fn first_look(tape: Tape, frame: Frame, reach: F64) -> Reading fails Refusal {
  var near = frame.reading(tape, max(reach * stride, least_distance))
  if near.is_usable() and not near.sample.has_a_zero(tape) { return near }

  // A step that only touches zero can't be told from it for a little while. And rounding can leave
  // a sliver between a guard and the edge of what it guards.
  clear = frame.sample(tape, reach * 1e-6)
  while near.sample.distance < clear.distance
      and (near.sample.is_blurred(tape, clear)
        or (not near.is_usable() and near.sample.distance < reach * 1e-12)) {
    near = frame.reading(tape, near.sample.distance * 64.0)
  }

  if near.sample.fault(tape) is some(fault) { fail Refusal.no_value(fault) }
  if not near.is_usable() { fail Refusal.inaccurate }
  near
}

// `far` is the reading at the other end of the stretch.
pub fn approach(tape: Tape, frame: Frame, take near: Reading, far: Reading) -> Approach
    fails Refusal {
  negligible = 1e-16 * max(far.size(), far.sample.outcome().above(near.sample.outcome()).abs())
  var tail = Ledger(tape.causes.size)
  while near.size() + near.noise() > negligible {
    if not near.is_clear() {
      if grows_into_noise(tape, frame, near, far.sample.distance) { fail Refusal.unbounded }
      tail.doubt = largest_size(far.paces.by_cause) * near.sample.distance
      break
    }

    closer = frame.reading(tape, near.sample.distance * stride)
    if closer.sample.distance < least_distance
        or not closer.is_usable()
        or closer.sample.is_blurred(tape, near.sample) {
      tail = extrapolated(tape, frame, near, negligible)
      break
    }

    near = closer
  }

  Approach { near: near.sample, tail }
}

// Takes each cause's part to go on shrinking as the same power of the distance. How much that power
// is drifting shows how far that's true.
fn extrapolated(tape: Tape, frame: Frame, near: Reading, negligible: F64) -> Ledger fails Refusal {
  distance = near.sample.distance
  second = frame.reading(tape, 4.0 * distance).paces.by_cause
  third = frame.reading(tape, 16.0 * distance).paces.by_cause
  var tail = Ledger(tape.causes.size)
  for cause, pace in near.paces.by_cause {
    amount = pace * distance
    if amount.abs() <= negligible + near.noise() { continue }
    power = 1.0 + (second[cause] / pace).log2() / 2.0
    next_power = 1.0 + (third[cause] / second[cause]).log2() / 2.0
    if power < 1e-6 { fail Refusal.unbounded }
    tail.credit_one(cause, amount / power)

    // The drift goes on for longer where the power is small.
    tail.doubt += (amount / power - amount / next_power).abs() / min(power, 1.0)
  }

  if not tail.doubt.is_finite() { fail Refusal.inaccurate }
  tail
}

// Whether the parts have stopped shrinking, just before they're lost in the noise around the
// instant.
fn grows_into_noise(tape: Tape, frame: Frame, near: Reading, reach: F64) -> Bool {
  var distance = near.sample.distance
  while distance < reach * 1e-6 {
    distance *= 64.0
    reading = frame.reading(tape, distance)
    if reading.is_clear() {
      return frame.reading(tape, 16.0 * distance).size() < 1.1 * reading.size()
    }
  }

  false
}
