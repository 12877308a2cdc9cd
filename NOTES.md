# Notes

## Rules that must always hold
These hold for both splits, unless they name one.

1. An input that didn't change contributes exactly zero.
2. The contributions add up to the change, within rounding. In a rounded report they add up exactly,
   and the change is exactly the new value less the old one.
3. A real change, however tiny, keeps its digits and is never lost, and a huge one doesn't spoil the
   new value. DETAILS.md gives the limits that floats put on that.
4. In the default split, the two sides of a product get equal parts of their joint effect, on each
   stretch of the way.
5. A branch counts only where it's followed. The old value follows the branch that held before, the
   new value the one that holds after, and the steady split credits a branch only while it holds.
   What goes wrong in a branch that isn't followed does no harm.
6. A comparison that comes out differently before and after is reported, and no other is. So a value
   that meets its threshold on both sides is never reported as having crossed it. DETAILS.md gives
   the limits that floats put on that.
7. A report never holds NaN or an infinity. A formula with no answer says why.
8. In a tiered price or tax whose tiers meet, a rate that rose is never shown as lowering the total,
   nor one that fell as raising it. DETAILS.md gives the three cases where the default split
   needn't meet that. The steady split has no exception.
9. Adding a constant to both branches of a choice doesn't change who is credited.
10. No cause's share of a jump is larger than the jump, or has the opposite sign.
11. Two ways of writing one formula get the same steady split, as when choices are nested in one and
    a chosen value is compared with one of its own branches in the other. DETAILS.md gives the
    accuracy of that and its limits, such as unrelated switches at the same instant, and compared
    values that stay equal. Where it can't reach that accuracy it's refused, and never estimated.
12. Both reports have the same old value, new value, change, switches and order of causes. What has
    no default report has the same problem in the steady one.
13. A rounded contribution is within one in the last decimal of its unrounded amount, but for noise.
    A zero stays zero, and none changes its sign. Where that and rule 2 can't both be met, the
    report is refused. The figures that a program reads are the ones that are printed.
14. A tie, or a near one, costs about as much time as any other comparison.

## Other rules of both splits
- A report lists every cause in the formula, in order of first appearance. One that's only in a
  branch that was never followed contributes zero.
- A change is measured to where its inputs landed if their rounding decides a value's sign, as at a
  tie, or if it alters a function or a quotient by over a 64th, as in the sine of a huge angle.
- Causes offset each other if what's left of them is within a few roundings of the numbers that went
  in, and is under a 64th of their size. An input's own digits count as rounded, unless it's a short
  binary number such as 1,000 or 0.25.
- Beside causes that offset each other, another one counts by itself if it's under a
  hundred-billionth of them, or is within their rounding. DETAILS.md says when it can still be lost.
- If two operands have a fault on the same side, the first is reported.
- A switch inside a branch is reported if that branch was followed on either side. Switches with the
  same name and direction are reported once.
- The comparison in `min`, `max` and `abs` holds when the cap, the floor or the negation strictly
  applies, so just reaching a cap isn't a switch.
- `pow` takes 0 to the power 0 as 1, and needs a whole exponent for a negative number.
- `sum` adds in pairs, so its rounding can differ from a left-to-right loop's.
- If a change or a contribution overflows, `report` fails, even though both values are finite.

## Other rules of the default split
- What rounding leaves over goes to the cause with the largest term in that step.
- Causes that offset each other exactly are still shown, by the function's derivative. A root that
  stays at zero has none, and credits nobody.
- A term that has no value at the switch is the whole product, quotient or function that lacks one.
  A jump inside it isn't part of its pace. A product that's cut has a pace for each such stretch.
- If a cause that isn't compared is charged in one such term and taken off in another, and their
  stretches differ, the branch is cut where the shortest ends. They're all paced on that stretch.
- Both branches count as part of the jump if their credits overflow.
- At a switch, a divisor or the operand of a root or a logarithm counts as zero if it's under a
  ten-millionth of both its old and its new size.
- How far a cause pushed a comparison is measured over the whole way. If none pushed, and rounding
  switched it, the cause with the largest term gets the jump.
- A comparison that has no outcome at an end isn't reported, but a guard around it still follows it
  where it has one. Its jump is shared by what moved it there. If it has none at either end or
  halfway, its choice counts as part of the guard's jump.
- For cutting a product, `min`, `max` and `abs` don't jump unless their operands do. Nor does a
  choice whose branches meet and hold only causes that it compares. Any other does, even by zero.
- For cutting a product, a jump's causes include those that pulled against it. A cause moves a
  factor if it moves any part of a branch that's followed, even on a stretch where that branch
  isn't.
- A product with more than 64 jumps to cut at is cut at the first, the last and 62 evenly between.
- A product is only cut at a switch alone if that's its factor's one jump to cut at. To see whether
  the comparison passes its threshold more than once, up to 8 of the compared value's jumps are
  tried.
- Any comparison that would switch three times is taken to switch at one of them.

## Other rules of the steady split
- A value that only rounding moves on the way goes evenly from its old value to its new one. So a
  tiny cause beside others that offset each other parts a tie from the start.
- Where causes change their speed just at a switch, their pushes are taken as they arrive. If the
  compared value was resting at its threshold, they're taken as it leaves.
- If several jumps together take a compared value across, those that pushed share the new jump.
- At an end of the way, a choice inside one that switches there keeps its own jump.
- A quotient that jumps as its operands pass through zero, as |x| / x does, gives that jump to the
  causes that are pushing them through.
- An input that isn't traced is refused even in a branch that's never followed.
- An input that lacks an end, or whose change overflows, has no value anywhere on the way. Nor has a
  comparison where the distance between its sides overflows.

## Other rules of a rounded report
- Causes that are within noise of each other in how near they are to the next figure are tied. Which
  is larger goes by their rounded amounts, and their order doesn't count.
- A cause whose whole amount is only noise is moved last, since its sign may mean nothing. That's
  even after one that noise has left just short of a whole cent.
- A contribution is only too long if no figure of 15 digits is within one of it.
- A `Report` that a program built itself is refused as too long if it holds NaN or an infinity.
