// Closes in on a frame's instant, where a root may be infinitely steep, or a quotient may have no
// value. This decides whether what the causes do there is bounded.
import ../report { Refusal }
import ../value/floats { largest_size }
import ./events { Progress, find_sign_change }
import ./ledger { Ledger }
import ./sampling/frame { Frame }
import ./sampling/reading { Reading }
import ./sampling/sample { Sample }
import ./tape { Tape, Watch }

// Distances shrink by this much at a time, until what's left doesn't matter or floats run out.
const stride = 1e-30
const least_distance = 1e-290

// Distances grow by this much at a time, so a stride takes 17 tries and none overshoots by much.
const backing_off = 64.0

// Rounding can leave a sliver between a guard and the edge of what it guards. One that's under this
// part of its stretch counts as an instant.
const widest_sliver = 1e-12

// The first reading beside an instant that can be trusted, and the first sample in which each
// comparison shows which way it has gone. The frame has them all go that way from the instant on.
pub data Look { frame: Frame, near: Reading, clear: Sample }

// A step that only touches zero can't be told from it for a little while, so this moves away from
// the instant until it can. `far` is the sample at the other end of the stretch.
pub fn first_look(tape: Tape, frame: Frame, far: Sample) -> Progress<Look> fails Refusal {
  var near = frame.reading(tape, max(far.distance * stride, least_distance))
  zeros = near.sample.zeros_not_in(tape, far)
  var clear = copy near, unclear = copy zeros
  while clear.sample.distance * backing_off < far.distance {
    is_in_sliver = not clear.is_usable() and clear.sample.distance < far.distance * widest_sliver
    if unclear.is_empty() and not is_in_sliver { break }
    next = frame.reading(tape, clear.sample.distance * backing_off)
    if not is_in_sliver
        and find_sign_change(tape, frame, clear.sample, next.sample) is some(found) {
      return :event(found)
    }

    left = next.sample.zeros_not_in(tape, far)
    if is_in_sliver or (has_singular(unclear) and not has_singular(left)) { near = next }
    (clear, unclear) = (next, left)
  }

  ties = tape.watches.filter(watch => frame.anchors[watch.step].value == 0.0)
  var leaning = copy frame, leaned = copy ties, more = copy zeros
  while not more.is_empty() {
    leaned.extend(more)
    leaning = frame.leaning(leaned, clear.sample)
    near = leaning.reading(tape, near.sample.distance)

    // A choice that has changed its branch may bring another comparison to a tie.
    more = near.sample.zeros_not_in(tape, clear.sample).filter(watch => not leaned.has(watch))
  }

  if near.sample.fault(tape) is some(fault) { fail Refusal.no_value(fault) }
  if not near.is_usable() { fail Refusal.inaccurate }
  :done(Look { frame: leaning, near, clear: clear.sample })
}

fn has_singular(watches: [Watch]) -> Bool { watches.any(watch => watch.kind == :singular) }

// The sample that's nearest to the instant, and what the causes do between the two.
pub data Approach { near: Sample, tail: Ledger }

// What's under this fraction of a stretch's parts is less than their last digit.
const negligible_part = 1e-16

// `far` is the reading at the other end of the stretch.
pub fn approach(tape: Tape, frame: Frame, take near: Reading, far: Reading) -> Approach
    fails Refusal {
  negligible =
    negligible_part * max(far.size(), far.sample.answer().above(near.sample.answer()).abs())
  var tail = Ledger(tape.causes.size)
  while near.size() + near.noise() > negligible {
    if not near.is_clear() {
      if grows_into_noise(tape, frame, near, far.sample.distance) { fail Refusal.unbounded }
      tail.doubt = largest_size(far.paces.by_cause) * near.sample.distance
      break
    }

    closer = frame.reading(tape, near.sample.distance * stride)
    if closer.sample.distance < least_distance
        or not closer.is_usable()
        or not closer.sample.zeros_not_in(tape, near.sample).is_empty() {
      tail = extrapolated(tape, frame, near, negligible)
      break
    }

    near = closer
  }

  Approach { near: near.sample, tail }
}

// A power that's under this, or within a few times its own drift, can't be told from zero. A
// logarithm has a power of zero, and has no bound.
const least_power = 1e-6
const power_margin = 4.0

// Takes each cause's part to go on shrinking as the same power of the distance. How much that power
// is drifting shows how far that's true, and one that can't be told from zero doesn't shrink it.
fn extrapolated(tape: Tape, frame: Frame, near: Reading, negligible: F64) -> Ledger fails Refusal {
  distance = near.sample.distance
  second = frame.reading(tape, 4.0 * distance).paces.by_cause
  third = frame.reading(tape, 16.0 * distance).paces.by_cause
  var tail = Ledger(tape.causes.size)
  for cause, pace in near.paces.by_cause {
    amount = pace * distance
    if amount.abs() <= negligible + near.noise() { continue }
    power = 1.0 + (second[cause] / pace).log2() / 2.0
    next_power = 1.0 + (third[cause] / second[cause]).log2() / 2.0
    if power < max(least_power, power_margin * (power - next_power).abs()) {
      fail Refusal.unbounded
    }

    tail.credit_one(cause, amount / power)

    // The drift goes on for longer where the power is small.
    tail.doubt += (amount / power - amount / next_power).abs() / min(power, 1.0)
  }

  if not tail.doubt.is_finite() { fail Refusal.inaccurate }
  tail
}

// Beyond this part of the stretch, a reading no longer says what happens at the instant.
const nearby_part = 1e-6

// A part that's shrinking is at least this many times larger at 16 times the distance. That's well
// beyond what noise can do to a clear reading.
const least_shrinking = 1.1

// Whether the parts have stopped shrinking, just before they're lost in the noise around the
// instant.
fn grows_into_noise(tape: Tape, frame: Frame, near: Reading, reach: F64) -> Bool {
  var distance = near.sample.distance
  while distance < reach * nearby_part {
    distance *= backing_off
    reading = frame.reading(tape, distance)
    if reading.is_clear() {
      return frame.reading(tape, 16.0 * distance).size() < least_shrinking * reading.size()
    }
  }

  false
}
