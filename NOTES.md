# Notes

## Open questions about the spec
- **Who is credited when a comparison switches?** The spec doesn't say. Each branch is credited for
  the part of the way on which it's followed, and any jump between the branches goes to the causes
  that moved the comparison. So there's no extra cause called "the switch".
- **How do three factors share their joint effect?** The spec shares it evenly between the two sides
  of a product, so the split follows the brackets. `(a * b) * c` and `a * (b * c)` have the same
  change, and may divide it differently.

## Rules that must always hold
1. An input that didn't change contributes exactly zero.
2. The contributions add up to the total change, within rounding.
3. A tiny change keeps its digits, and a huge one doesn't spoil the new value.
4. The two sides of a product get equal parts of their joint effect.
5. The old value follows the branch that held before, and the new value the one that holds after.
   What goes wrong in a branch that isn't followed does no harm.
6. A comparison that comes out differently before and after is reported, and no other is.
7. A report never holds NaN or an infinity. A formula with no answer says why.
