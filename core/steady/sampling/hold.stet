// Keeps rounding alone from breaking a tie. Every step that's worked out passes through here, where
// it may be held still, and made zero if it can't be told from zero.
import ../../value/floats { scaled }
import ./rest { Rest, leeway }
import ./spot { Spot, anchor_error, spot_margin }

// What a survey found for one step. Most steps have no rest and no slip.
pub data Hold { step: Size, rest: Rest? = none, slip: F64 = 0.0 }

pub fn Hold.is_idle(self) -> Bool { @rest is none and @slip == 0.0 }

// Each of these is given the step as it was worked out, `offset` from its anchor.

// Returns the hold to keep for a whole stretch, given the step at its far end. A slip is only kept
// if it's all that parts the step from zero there.
pub fn Hold.lasting(self, spot: Spot, anchor: Spot, offset: F64) -> Hold {
  is_tied = @rested(spot, anchor, offset).value.abs() <= @slip
  Hold { ..self, slip: if is_tied { leeway * @slip } else { 0.0 } }
}

// Returns the step for a sample.
pub fn Hold.sampled(self, spot: Spot, anchor: Spot, offset: F64) -> Spot {
  held = @rested(spot, anchor, offset)
  zeroed_within(spot_margin * held.error + @slip, held, anchor)
}

// The search for an instant ends just past where samples find a step to be zero. So the frame there
// needs more slack than they have.
const arrival_margin = 4.0 * spot_margin

// But a step that creeps through zero is left for a search from that frame, which can place it more
// finely. It creeps if it's over this fraction of what canceled in it, which is about a hundred
// roundings, and if reaching zero would take more of the way than the steady split may be off by.
const least_creeping_size = 1e-14
const least_creeping_distance = 1e-9

// Returns the step as the anchor of a new frame. Whatever reaches zero there is made exactly zero,
// so steps that get there together agree on it, however they round.
pub fn Hold.anchored(self, spot: Spot, anchor: Spot, offset: F64) -> Spot {
  held = @rested(spot, anchor, offset)
  movement = max(scaled(offset, held.pace).abs(), held.shift.abs().max_ignoring_nan(0.0))
  creep = max(least_creeping_size * held.bulk, least_creeping_distance * held.pace.abs())
  own = min(arrival_margin * held.error, creep)
  settled = zeroed_within(max(own, anchor_error(held.bulk, movement) + @slip), held, anchor)
  has_arrived = settled.value == 0.0 and anchor.value != 0.0
  if has_arrived { Spot { ..settled, error: 0.0 } } else { settled }
}

fn Hold.rested(self, spot: Spot, anchor: Spot, offset: F64) -> Spot {
  @rest?.holding(spot, anchor, offset) else spot
}

// What has canceled to within its slack is taken to be zero, so that the sign of a compared value
// doesn't flicker.
fn zeroed_within(slack: F64, spot: Spot, anchor: Spot) -> Spot {
  if spot.bulk == 0.0 or not (spot.value.abs() <= slack) { return spot }
  Spot { ..spot, value: 0.0, residue: 0.0, shift: -anchor.value - anchor.residue }
}
