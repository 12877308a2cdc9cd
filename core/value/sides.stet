// The old and the new side of an operation's result, while its change is being decided.
import ./plain { Plain }
import ./side { Side }
import ./split { Split, Tally }
import ./unrounded { Unrounded }

// The fields are as in a Value.
pub data Sides { before: Side, after: Side, unrounded: Unrounded?, plain: Plain }

// Where one change can't fit both new sides, it's measured to the landing. Returns whether that's
// so.
pub fn Sides.drop_far_unrounded(edit self) -> Bool {
  is_far = @unrounded?.is_far_from(@before, @after) else false
  if is_far { @unrounded = none }
  is_far
}

// It's none if a side is undefined, or an operand's change wasn't known.
pub fn Sides.best_change(self, tally: Tally, is_slope_suspect: Bool) -> F64? {
  (:known(start), :known(end)) = (@before, @after) else return none
  tally.best_change(start, @unrounded?.point else end, is_slope_suspect)
}

pub fn Sides.sharpen(edit self) {
  (:known(start), :known(end)) = (@before, @after) else return
  @plain = @plain.sharpened(start, end)
}

// Returns what `Plain.leveled` does, if both sides and the change are known.
pub fn Sides.find_level(self, change: F64?) -> Plain? {
  (:known(start), :known(end)) = (@before, @after) else return none
  @plain.leveled(start, end, try change)
}

// Puts the new side level with the old one, but for the real change that `level` has.
pub fn Sides.make_level(edit self, level: Plain) {
  (:known(start), :known(end)) = (@before, @after) else return
  @after = Side.of_result(end.leveled(start, level.change.net))
  (@unrounded, @plain) = (none, level)
}

// Makes each new side the old one plus the change, where that's finer.
pub fn Sides.refine(edit self, split: Split) {
  (:known(start), :known(end), some(change)) = (@before, @after, split.change) else return

  // Few new values need refining, and only those are worth a finer sum.
  overshoot = @unrounded?.overshoot else 0.0
  var refined = end.refined(start, change + overshoot)
  if overshoot != 0.0 and refined != end {
    refined = end.refined(start, split.change_plus(overshoot))
  }

  if edit @unrounded is some(it) { it.point = it.point.refined(start, change) }
  @after = :known(refined)
}
