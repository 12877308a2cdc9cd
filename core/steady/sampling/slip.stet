// A frame's anchors agree with each other only to within their rounding. That's harmless until a
// choice leaves the branch that its anchor is on. Its distance from the new branch then holds that
// rounding, which would part it from the very branch that it's following.
import ../../value/floats { rounding_unit, scaled }
import ../../value/terms { roundings_in_a_term }
import ./spot { Spot, anchor_error, most_lost_movement }

// A choice's shift is the difference of sums that were each carried from another anchor. This
// allows for the rounding of several terms on each side.
const roundings_in_a_shift = 8.0 * roundings_in_a_term

// A slip only matters once the choice is compared with its branch, and both of their sizes are then
// in the gap's bulk. That's doubled again as a margin.
const bulk_of_a_tie = 4.0

// Returns how far that may take a choice, given its anchor, its branch's and where it is now.
pub fn slip_of_choice(anchor: Spot, branch_anchor: Spot, spot: Spot) -> F64 {
  distance = branch_anchor.above(anchor).abs()
  if not (distance > 0.0) { return 0.0 }
  movement = distance + anchor.pace.abs() + spot.pace.abs()
  own = roundings_in_a_shift * rounding_unit * movement
  error = own + anchor_error(bulk_of_a_tie * anchor.value.abs(), movement)

  // If the distance is no more than that, it's all slip. Doubling it covers its own rounding.
  (2.0 * distance).min_ignoring_nan(error)
}

// Returns how far its operands' slips may take a step. Its own anchor's rounding then shows too.
pub fn slip_through(anchor: Spot, spot: Spot, first: F64, second: F64) -> F64 {
  if first + second == 0.0 { return 0.0 }
  own = min(
    roundings_in_a_term * rounding_unit * anchor.value.abs(),
    most_lost_movement * spot.shift.abs(),
  )
  inherited = max(scaled(first, spot.slopes.0.abs()), scaled(second, spot.slopes.1.abs()))
  inherited + own.max_ignoring_nan(0.0)
}
