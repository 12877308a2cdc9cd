// Drawn formulas that are equal on paper all the way, while their causes offset each other.
import changing { fixed }
import ./helpers/drawn_ties { plain_ties }
import ./helpers/formulas { comparisons }

test "values that are equal before and after are parted by a real change, and by nothing else" (
  seed: u32,
) {
  for tiny in [0.0, 1e-20, -1e-20, -1e-200] {
    for tie in plain_ties(seed, tiny) {
      (a, b) = (tie.left.value, tie.right.value)
      at_tie = comparisons(a, b, 0.0)
      for i, (condition, holds) in comparisons(a, b, tiny) {
        report = condition.choose(fixed(1.0), fixed(0.0)).report()
        expect (report.before == 1.0) == at_tie[i].1 and (report.after == 1.0) == holds
        expect report.switches.is_empty() == (holds == at_tie[i].1)
      }
    }
  }
}

test "values that are equal before and after have nothing between them" (seed: u32) {
  for tie in plain_ties(seed) {
    (a, b) = (tie.left.value, tie.right.value)
    for gap in [a.minus(b), b.minus(a)] {
      root = gap.sqrt().report()
      expect root.after == 0.0 and root.contributions.all((_, part) => part == 0.0)
      expect fixed(1.0).over(gap).report() fails :before(:division_by_zero)
    }
  }
}
