# The finer rules and limits

[README.md](README.md) says how to use the package. This page lists its calls, and says just how
each report is worked out and where it falls short.

## Calls

| To | Call |
|-|-|
| Make a `Value` | `input(cause, start, change)`, `between(cause, before, after)`, `fixed(constant)` |
| Make an input for the steady split | `traced_input(cause, start, change)`, `traced_between(cause, before, after)` |
| Do arithmetic | `plus`, `minus`, `times`, `over`, `negated`, and `sum(values)` for a long list |
| Apply a function | `sqrt`, `cbrt`, `pow(exponent)`, `exp`, `ln`, `log10`, `sin`, `cos` |
| Compare | `is_below`, `is_at_most`, `is_equal_to`, `is_at_least`, `is_above`, each with a name |
| Branch | `condition.choose(if_true, if_false)`, or `min`, `max` and `abs`, whose name is optional |
| Read the result | `report()`, with `before`, `after`, `change`, `contributions` and `switches` |
| Read it with the steady split | `steady_report()`, which has the same fields |
| Round either report | `report.rounded(decimals)`, which has those fields and `decimals` |

Only the two reports and `rounded` can fail. A `Problem` says what went wrong and on which side, as
in "after the change, a number is divided by zero". So a branch may have no value on a side where it
isn't followed, and `x.is_above(zero, "positive").choose(x.ln(), zero)` works even if x crosses
zero.

## The default split

- Inputs that name the same cause are reported together.
- In a product, each side gets its own effect and half of the joint one. A quotient is a product
  with the reciprocal.
- Three factors share their joint effect by the brackets. So `a.times(b).times(c)` and
  `a.times(b.times(c))` have the same change, and may divide it differently.
- A function scales all of its operand's contributions alike.
- Only the two ends decide a problem or a switch. A divisor may cross zero between them, and a
  comparison that would switch and switch back isn't reported. So a cap that applies only on the way
  is ignored.

### At a switch

All inputs are taken to move steadily together, from old to new. The branch that's left is credited
from the start to the switch, and the one that's entered from the switch to the end, each by the
rules above. The distance between the branches at the switch is a jump. It goes to the causes that
pushed the comparison toward its switch, in proportion to how far each pushed it. One that pulled
the other way gets none of the jump, but keeps what it earns in the branches. If the compared value
itself jumps across, the causes of that jump get this one too. Branches that meet have no jump, and
the switch is never a cause itself. If a choice and one inside it switch at the same instant along
the way, the outer one has the jump.

Say a bill is (usage − 100) × rate above 100, and otherwise 0. If usage goes from 40 to 130 and the
rate from 2 to 3, the rate is charged for the last third of the way. It gets +5, and usage gets +85.

**The split is exact,** within rounding, where the compared values move steadily, and each branch is
a sum, however long, of steadily moving values and of products of two such values. Inputs and
constants move steadily, and so do their sums, differences and constant multiples.

**It's an estimate everywhere else:** with three moving factors, a moving divisor, a function, a
comparison of curved values, or a choice inside a choice. Contributions still add up to the change.
The estimate is poor for a divisor that's near zero at the switch. If k / x is guarded by x > 0.001,
both k and x get huge parts.

**It's also an estimate for a term that has no value just at the switch,** such as a loan's payment
where its rate leaves a guarded 0, or k / x under x > 0. Over its stretch, that term credits each
cause at the pace that it has halfway along, and what's left over joins the jump. If it has no value
halfway either, it credits nobody.

A product outside a choice is shared over the whole way. So the bill above, written as
max(usage − 100, 0) × rate, gives the rate +15. But if one factor jumps, and a cause of that jump
also moves the other factor, as usage does when it chooses a rate, the product is cut there. It's
then shared stretch by stretch, as it would be inside the choice.

A usage that jumps may pass its floor three times, and is then taken to pass it at just one of
those. If cutting at its jump would reverse a rate's sign, the product is cut at that switch alone.
The rate's size is then an estimate.

In a tiered price whose tiers meet, every rate keeps its sign. The tiers may be nested either way,
looked up in a table, written as one rate less a deduction, or added up as bands or as each excess
times the step in rate. Each may be guarded by a choice, `min` and `max`, a rate that's chosen, or a
flag of 1 or 0. A rate that's charged and all taken off again is left with a rounding of either
sign. There are three exceptions.

- If a rate is charged in one term and taken off in another, and those are shared differently, the
  two estimates may not cancel. So write all of a price's tiers in one style, with the same
  brackets. If the usage jumps, write a step in rate as max(usage − floor, 0) × step, and not under
  a choice or a flag.
- Only the two ends decide a switch. So a usage that passes a floor and comes back can give a wrong
  sign. That has been seen where the whole price has a cap, and where the usage jumps and the price
  has three tiers or more, or is one rate less a deduction.
- A value remembers up to 1,000 steps that aren't steady, and beyond that is taken to move steadily.
  A step counts each time that it's used, and a value with over 4,000 causes remembers fewer, down
  to 64. Any number of tiers may be nested one by one. But a sign can be wrong if hundreds are
  nested in halves, if the usage itself takes hundreds of such steps, or if it passes more than 64
  tiers that are written as one rate less a deduction.

## The steady split

All inputs move steadily together, from old to new. At each instant, a cause is credited with the
effect that its own movement then has on the result. So two steadily moving factors share their
joint effect in halves, and three in thirds. The old value, the new value, the change, the switches
and the order of the causes are those of `report`.

Each instant follows the branch that holds then, however it's written and however often it switches.
So every rate in tiers that meet keeps its sign. Only the two ends decide which switches are listed.

A jump counts for as much as it moves the final result at its instant. It goes to the causes that
are pushing the comparison toward its switch, in proportion to how fast each is pushing just then.
If the compared value itself jumps across, the causes of that jump get this one too.

Each contribution is good to a billionth of the largest, apart from what the formula's own rounding
costs. That holds for tiny changes too, and for a formula of any length.

### When it's refused

Whatever has no `report` fails with the same `Problem`. Otherwise it may fail with a `Refusal`. The
text of the last three begins "between the old and the new values".

| `Refusal` | Why |
|-|-|
| `not_traced(cause)` | An input was made by `input` or `between`. |
| `no_value(fault)` | The formula has no value on some stretch of the way. A single instant does no harm, and nor does a branch where it isn't followed. |
| `unbounded` | The result or a cause's part grows without bound, as it can where a divisor crosses zero, or an average starts from no units. |
| `inaccurate` | The accuracy can't be reached. That's so after some thousands of swings or switches of one term, where a slope is outside a float's range, as for a divisor beyond 1e150 or under 1e-150, and where rounding swamps a step. It's also what a part gets that grows more slowly than a logarithm. |

### Its limits

- **Switches are found by a search.** One that's undone within a hundredth of the way may be missed.
  So may a stretch with no value that's as short, if the value that leaves its range swings to and
  fro within it. One under a trillionth of the way, beside a switch or an end, counts as an instant.
- **Unrelated jumps at the same instant** are shared as in the default split, so there the way that
  a formula is written matters. Two flags that are multiplied share a jump in halves, but of two
  nested choices the outer one has it all. Switches that only rounding parts are at the same
  instant.
- **Two compared values that stay equal** follow the branch that holds at a tie. If a and b both go
  from 1 to 2, `a.max(b)` credits a, and `b.max(a)` credits b. Values that are tied at both ends,
  and that only rounding parts on the way, stay equal too. Those that really part follow their
  branches. A root that stays at zero credits nobody. A tie that plain floats just miss may switch
  anywhere on the way, or be refused as `inaccurate`.
- **Rounding is the formula's own.** Where a cause's credits offset each other on the way, its part
  has only the digits that they leave. Past a jump, a tiny change has only the digits that fit
  beside the jump. A compared value that creeps through zero as terms cancel, as x − sin x does, is
  placed only as well as floats can tell its sign. What's left over goes to the cause that had the
  most credited to it and taken from it.

## A rounded report

`rounded` gives a report of either split in 0 to 6 decimals. Its figures are floats, and each is
just the number that's printed. Here three equal causes have to share 100.00.

```stet
import local/changing { between, fixed, sum }

fn main() {
  sales = ["north", "south", "west"].map(region => between(region, 0.0, 100.0))
  cents = sum(sales).over(fixed(3.0)).report().rounded(2)
  Console.print("{cents}")
  Console.print("North added {cents.contributions["north"]}.")
}
```
```
0.00 -> 100.00 (+100.00)
  north: +33.34
  south: +33.33
  west: +33.33
North added 33.34.
```

- The old and the new value go to the nearest. A half goes away from zero, judged by the digits that
  the unrounded report prints, so 2.675 becomes 2.68. A computed half that floats leave just short
  goes toward zero. The change is the new less the old.
- The contributions add up to exactly that change, as decimals. If their nearest figures don't,
  those that are closest to the next figure move to it. In a tie, the larger moves first, and then
  the name that sorts first. So two ways of writing a formula are rounded alike in the steady split,
  except where a float's last digits decide: if the old or the new value is at a half, or in a tie
  among figures of about 12 digits or more.
- A contribution of zero stays zero, and none changes its sign.
- Each is within one in the last decimal of its unrounded amount, but for a float's noise. From
  −0.005 to 0.045 is +0.06 in cents, and an amount of 0.049999999999999996 is given all of that.
  Noise is a trillionth of the largest figure, and at most a 1,024th of the last decimal.

| `RoundingProblem` | Why |
|-|-|
| `decimals_out_of_range(decimals)` | They aren't from 0 to 6. |
| `too_many_digits` | A figure would need more than 15 digits. |
| `does_not_add_up` | No contributions meet the rules above. That happens if the old or the new value isn't good to that many decimals, as when a formula cancels. Try fewer. |

## Accuracy

Each operation's change is good to a few roundings of the contributions that went into it, however
small they are beside the value. Where large causes offset each other, the total has only the digits
that they leave.

The old value is what plain floats give. So if a formula cancels at its starting point, the old
value loses digits as it always would, and so does a slope that depends on it. `before + change`
then matches `after` only as closely as those two are known. A comparison whose sides are within
such rounding of each other can go either way.

- If two values are equal in plain floats both before and after, and only the rounding of causes
  that offset each other parts them, they're tied at both ends. So a loan that stays at just 80% of
  a price never crosses that, and amounts that keep their total have a change of exactly 0.
- **A tiny change beside causes that offset each other** usually counts, even if it's far below
  their rounding. But one that's about as small as that can be lost, or take the wrong sign.
- **Where plain floats themselves miss a tie, it can go either way.** They put 0.7 + 0.2 + 0.1 just
  under 1, and 0.2 + 0.3 + 0.5 on it, so shares that go from one to the other are reported as
  reaching 1. Give such a threshold a margin, or count in whole cents.
- The change across a switch is only as fine as the branches' old values. If x goes from −1e-20 to
  1e-20, a choice between 5 and 5 + x reports 2e-20, where 5 + max(x, 0) reports the true 1e-20. So
  keep what the branches have in common outside the choice.
- If an input's change is at least a billionth of its start in size, it lands where plain floats put
  start + change. So 999.90 and 0.10 reach 1,000, just as `between` would have it. New values follow
  that landing, and changes follow the change that was given, so the two can differ by the landing's
  rounding. A smaller change is added exactly, so 100 and 1e-20 are above 100.
- Where several inputs are multiplied and then mostly cancel, as in (x + y) × 1.2 − 2388, a tie is
  within the formula's rounding. It can go either way, and not always as it does with `between`.

## Time and memory

Each value holds a contribution for every cause that went into it. So memory grows by the square of
the inputs where every line uses a value that has all the causes, in either split. `sum` adds a long
list in pairs, which is far quicker than a loop over `plus`.

The steady split's time is the formula's length times the number of instants at which something
switches. In one built program, 10,000 lines of price × units × exchange rate took 0.4 s, 30 years
of monthly compounding 0.01 s, and 100 two-tier bills 0.1 s. But 1,000 bills that each switch at
their own instant took 11 s. A traced value keeps every step that made it, and those 10,000 lines
took 70 MB. A tie, or a near one, costs about as much as any other comparison.
