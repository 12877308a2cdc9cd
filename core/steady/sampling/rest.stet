// A step rests while only rounding moves it, as a total does whose amounts offset each other. It's
// then held still, since a tie that it's in would otherwise come and go with the rounding.
import ../../value/terms { Terms }
import ../trace { Ends }
import ./spot { Spot, spot_margin }

pub data Rest {
  // This is zero unless a tiny cause moves the step too, or plain floats just miss its tie.
  pace: F64,
  // Its slack for each unit of the way.
  slack_rate: F64,
}

// A step that's found at rest, or tied, stays so until it's this many times further off. With one
// limit, a step that's just at it would go in and out from one sample to the next.
pub const leeway = 16.0

// Returns how a step rests, if the rounding of its terms accounts for all that it has done within
// `distance`. What's too small to see beside that can still be told from its ends.
pub fn Rest.of(spot: Spot, distance: F64, terms: Terms, ends: Ends?) -> Rest? {
  slack = terms.slack()
  if slack == 0.0 or not (terms.is_offset() and distance * spot.pace.abs() <= slack) { return none }
  change = ends.map(known => Spot.at_end(known).above(Spot { value: known.before })) else 0.0
  is_hidden = distance * change.abs() <= leeway * slack
  Rest { pace: if is_hidden { change } else { 0.0 }, slack_rate: slack / distance }
}

// Returns the step at rest, `offset` from its anchor, unless `spot` shows that it has really moved.
// Its slopes are kept, so the causes that offset each other in it are still credited.
pub fn Rest.holding(self, spot: Spot, anchor: Spot, offset: F64) -> Spot {
  is_held = spot.shift.abs() <= leeway * (@slack_rate * offset.abs() + spot_margin * spot.error)
  if is_held {
    Spot { ..anchor.as_input(@pace, offset), slopes: spot.slopes }
  } else {
    spot
  }
}
