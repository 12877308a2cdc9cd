// A frame's anchors agree with each other only to within their rounding. That's harmless until a
// choice leaves the branch that its anchor is on. Its distance from the new branch then holds that
// rounding, which would part it from the very branch that it's following.
import ../../value/floats { rounding_unit, scaled }
import ./spot { Spot, anchor_error }

// Returns how far that may take a choice, given its anchor, its branch's and where it is now.
pub fn slip_of_choice(anchor: Spot, branch_anchor: Spot, spot: Spot) -> F64 {
  distance = branch_anchor.above(anchor).abs()
  if not (distance > 0.0) { return 0.0 }
  movement = distance + anchor.pace.abs() + spot.pace.abs()
  error = 64.0 * rounding_unit * movement + anchor_error(4.0 * anchor.value.abs(), movement)
  (2.0 * distance).min_ignoring_nan(error)
}

// Returns how far its operands' slips may take a step. Its own anchor's rounding then shows too.
pub fn slip_through(anchor: Spot, spot: Spot, first: F64, second: F64) -> F64 {
  if first + second == 0.0 { return 0.0 }
  own = min(8.0 * rounding_unit * anchor.value.abs(), 1e-8 * spot.shift.abs())
  inherited = max(scaled(first, spot.slopes.0.abs()), scaled(second, spot.slopes.1.abs()))
  inherited + own.max_ignoring_nan(0.0)
}
