// An input lands where plain floats put it, which is a rounding away from where its change leads.
// New values follow the landing, so that they meet thresholds. Changes follow the change that was
// given, so that they keep their digits, and this is the new side that they're measured to.
import ./side { Point, Side }

// The overshoot is how much more the value's change would be if it were measured to the landing.
pub data Unrounded { point: Point, overshoot: F64 }

pub fn Unrounded.of(side: Side, overshoot: F64) -> Unrounded? {
  if side is :known(point) { Unrounded { point, overshoot } } else { none }
}

// Returns the side to measure a change to. The landing decides which side of zero that's on, since
// it has decided what switches and what has an answer.
pub fn Unrounded.beside(self, landed: Side) -> Side {
  :known(point) = landed else return landed
  :known(
    if point.value.sign() == @point.value.sign() {
      @point
    } else {
      Point { ..point, is_exact: false }
    }
  )
}

// Ordinary formulas keep the two new sides within a few roundings of each other. Once they're apart
// by a 64th of the value, a reader would see that the change isn't the new value less the old.
const far_part = 1.0 / 64.0

// Whether the rounding has grown too large for one change to fit both new sides, as it does in the
// sine of a huge angle, or for a divisor that's within a few roundings of zero.
pub fn Unrounded.is_far_from(self, before: Side, landed: Side) -> Bool {
  (some(start), some(end)) = (before.value(), landed.value()) else return false
  not @point.value.is_near(end, far_part * max(start.abs(), end.abs()))
}
