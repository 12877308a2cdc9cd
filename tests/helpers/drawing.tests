// Draws inputs. The default split's tests leave theirs untraced, as its callers do.
import changing { Value, between, fixed, traced_between }
import random

pub type Tracing = untraced | traced

pub fn drawn(
  edit rng: random.Rng,
  cause: Str,
  low: F64,
  high: F64,
  tracing: Tracing = :untraced,
) -> Value {
  (before, after) = (low + (high - low) * rng.float(), low + (high - low) * rng.float())
  if tracing == :traced {
    traced_between(cause, before, after)
  } else {
    between(cause, before, after)
  }
}

// Returns a traced input that starts in this range, and then stays as it is or moves by up to half.
pub fn drawn_or_still(edit rng: random.Rng, cause: Str, low: F64, high: F64) -> Value {
  start = low + (high - low) * rng.float()
  traced_between(cause, start, if rng.below(4) == 0 { start } else { start * (0.5 + rng.float()) })
}

// The larger and the smaller of two inputs turn back on the way, so they may pass a floor and
// return.
pub type Usage = single | product | floored | larger | smaller

// Returns a usage of one of these kinds, from zero to `most`.
pub fn drawn_usage(
  edit rng: random.Rng,
  kinds: [Usage],
  most: F64,
  tracing: Tracing = :untraced,
) -> Value {
  match kinds[rng.below(kinds.size)] {
    :single => drawn(edit rng, "usage", 0.0, most, tracing)
    :product => {
      hours = drawn(edit rng, "hours", 0.0, most / 10.0, tracing)
      hours.times(drawn(edit rng, "staff", 1.0, 10.0, tracing))
    }
    :floored => {
      drawn(edit rng, "meter", 0.0, 1.5 * most, tracing).minus(fixed(most / 2.0)).max(fixed(0.0))
    }
    :larger => {
      day = drawn(edit rng, "day", 0.0, most, tracing)
      day.max(drawn(edit rng, "night", 0.0, most, tracing))
    }
    :smaller => {
      demand = drawn(edit rng, "demand", 0.0, most, tracing)
      demand.min(drawn(edit rng, "supply", 0.0, most, tracing))
    }
  }
}
