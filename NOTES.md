# Notes

## Open questions about the spec
- **Who is credited when a comparison switches?** The spec doesn't say. Each branch is credited for
  the part of the way on which it's followed, and any jump between the branches goes to the causes
  that moved the comparison. So there's no extra cause called "the switch".
- **How do three factors share their joint effect?** The spec shares it evenly between the two sides
  of a product, so the split follows the brackets. `(a * b) * c` and `a * (b * c)` have the same
  change, and may divide it differently.

## Rules that must always hold
1. An input that didn't change contributes exactly zero.
2. The contributions add up to the total change, within rounding.
3. A tiny change keeps its digits, and a huge one doesn't spoil the new value.
4. The two sides of a product get equal parts of their joint effect.
5. The old value follows the branch that held before, and the new value the one that holds after.
   What goes wrong in a branch that isn't followed does no harm.
6. A comparison that comes out differently before and after is reported, and no other is.
7. A report never holds NaN or an infinity. A formula with no answer says why.

## Other rules that a user would notice
- A report lists every cause in the formula, in order of first appearance. One that's only in a
  branch that was never followed contributes zero.
- What rounding leaves over goes to the cause with the largest term in that step.
- Causes that offset each other exactly are still shown, by the function's derivative. A root that
  stays at zero has none, and credits nobody.
- At a switch, a branch is credited from its whole change, including the side where it isn't
  followed. If it has no value there, it counts as part of the jump. Unless the branches meet, a
  branch's net credit is at most the sizes of the old and new values put together.
- A switch inside a branch is reported if that branch was followed on either side. Switches with the
  same name and direction are reported once.
- The comparison in `min`, `max` and `abs` holds when the cap, the floor or the negation strictly
  applies, so just reaching a cap isn't a switch.
- Only the two ends are looked at. A divisor may cross zero between them, and a comparison that
  would switch and switch back isn't reported.
- `pow` takes 0 to the power 0 as 1, and needs a whole exponent for a negative number.
- `sum` adds in pairs, so its rounding can differ from a left-to-right loop's.
- If a change or a contribution overflows, `report` fails, even though both values are finite.
