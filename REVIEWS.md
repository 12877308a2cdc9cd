# Reviews

## 2027-01-09, of e2e782e

Three bugs, all where two compared values are equal both before and after while their inputs move.
None was found in rounding. Below, "x from 1 to 2" is `between("x", 1.0, 2.0)`, or `traced_between`
for a steady report.

### What I tried
All of it ran through a built caller, which isn't committed.
- 120,000 drawn formulas of sums, products and choices, most in round numbers with many ties. Their
  old and new values were checked against plain floats, and their steady splits against the same
  formula written another way.
- 18,000 drawn formulas with quotients and functions, and with changes down to 1e-30. Their changes
  and steady splits were checked against 90-digit arithmetic.
- 112,000 rounded reports of both splits, in 0 to 6 decimals and up to 15 digits, with many halves.
  Their text was checked against exact decimals.
- Thresholds that are met exactly, after the change or on both sides.
- Loans and annuities, 360 months of paying off a loan, guarded averages, 10,000 lines, 1,000 bills
  and a formula that's a million steps deep.

### Bug 1: a threshold that's met exactly, before and after, is reported as crossed
**Input.** A loan goes from 80,000 to 120,000, and a house's value from 100,000 to 150,000. A fee of
1,200 is waived while the loan is at most 80% of the value.
```stet
ratio = between("loan", 80_000.0, 120_000.0).over(between("value", 100_000.0, 150_000.0))
fee = ratio.is_at_most(fixed(0.8), "low").choose(fixed(0.0), fixed(1200.0))
```
**Right answer.** `0 -> 0 (0)`, with no switch (NOTES.md, rules 5 and 6). The inputs are whole
numbers, and the two ratios are the same, both exactly and in plain floats. `ratio.report()` itself
prints `0.8 -> 0.8`. README.md lets a tie go either way where a formula cancels and loses digits,
but this is a single division.

**What it did.** `fee.report()` is `0 -> 1200 (+1200)`, with loan +1200 and
`switched "low": true -> false`. That happened to 146 of 1,000 drawn loans that stay at a round
percentage. It shows in other forms too.
- Shares go from 0.5 and 0.5 to 0.7 and 0.3, and 100 is paid if their sum is equal to 1. It reports
  `100 -> 0`. With old and new exchanged it reports `100 -> 100`.
- a goes from 8.40 to 248.73 and b from 991.60 to 751.27, and a fee is waived where a + b is at least
  1,000. The fee is charged after the change. So it was for 385 of 2,000 drawn pairs whose plain
  sums are both just 1,000. Of 20,000 pairs that started below 1,000 and ended on it, none was wrong.
- The root of 1 − (a + b), where a goes from 0.7 to 0.2 and b from 0.3 to 0.8, fails as the root of a
  negative number. Plain floats give 0 on both sides. With old and new exchanged, it reports a
  change of 7e-9, and gives a and b 67 million each, with opposite signs.

### Bug 2: the steady split credits a branch that's never followed, while a tie lasts
**Input.** a goes from 18.93 to 46.50 and b from 981.07 to 953.50, so their sum stays at 1,000. A fee
that goes from 15 to 20 is waived where a + b is at least 1,000.
```stet
total = traced_between("a", 18.93, 46.5).plus(traced_between("b", 981.07, 953.5))
fee = traced_between("fee", 15.0, 20.0)
due = total.is_at_least(fixed(1000.0), "waived").choose(fixed(0.0), fee)
```
**Right answer.** Every cause gets 0, as in the default report, which is right here. README.md and
NOTES.md say that two compared values that stay equal follow the branch that holds at a tie. Rule 11
says that what can't be told is refused, and never estimated.

**What it did.** `due.steady_report().rounded(2)` is `0.00 -> 0.00 (0.00)`, with b −2.44 and fee
+2.44, and no warning. Of the 2,000 pairs above, 23 had a right default report and a wrong steady one.
- Shares go from 0.59 and 0.41 to 0.6 and 0.4. The result is k, from 15 to 20, if their sum is equal
  to 1, and otherwise 0. The right answer is k +5. It gives the first share +5, and k 0.

### Bug 3: a lasting tie keeps the steady split busy for minutes, and is then refused
**Input.** The fee of bug 2, with a from 92.44 to 50.50 and b from 907.56 to 949.50. Add it to a sum
of 1,000 lines of price × units × exchange rate, with prices drawn from 1 to 10, units from 1 to 100,
and one exchange rate from 1 to 1.4.

**Right answer.** The lines' own steady split, which takes 0.05 s, and 0 for a, b and the fee. The
fee is waived all the way, as the default report has it. README.md says that time is the length
times the number of instants at which something switches, and here nothing does.

**What it did.** It ran for 50 s, and failed with `inaccurate`. The fee alone is refused in the same
way, in 0.08 s. With 10,000 lines, and the a and b that start at 8.40 and 991.60 in bug 1, I stopped
it after 200 s. Those lines alone take 0.5 s.

### Known gaps, for the owner to decide
README.md or NOTES.md allows each of these. I tried them, and they could hurt a user.
- **README.md sends a divisor that changes its sign to the default split, which can reverse a
  cause.** In deposit × ((1 + rate)^360 − 1) / rate, let the deposit go from 1,000 to 2,000 and the
  rate from −0.002 to 0.005. The default split gives the doubled deposit −338,173. The steady one
  isn't refused, and gives +526,520. Should that advice say to try the steady split first?
- **A guarded average that starts from nothing has no steady split.** Take (a × p + c × q) / (a + c)
  if a + c is above 0, and otherwise 0, where a goes from 0 to 100 and c from 0 to 50. It's refused as
  `unbounded`, as the rule asks, though the average stays between the two prices. A new product
  would do that to a whole report.
- **An estimate looks just like an exact split.** With k / x if x is above 0.001, x from 0 to 4 and
  k from 1 to 2, the default split explains +0.5 as k +500 and x −499.5. The steady one has +2.07
  and −1.57. And (usage − 100) × rate under a choice, less max(usage − 100, 0) × rate, is always 0,
  but gives a rate that goes from 2 to 3 a part of −4.55 as usage goes from 0 to 110.
- **Two conditions that are met at the same instant are credited by how they're written.** If x and
  y go from 0 to 10, and 100 is paid once both are above 5, multiplied flags give each +50 and nested
  choices give the outer one +100, in the steady split too. Round numbers make that likely.
- **A rounded contribution can be a hair over one in the last decimal from its amount.** That's the
  open question in NOTES.md. It was so in 34 of the 112,000 reports, and never by more than a
  thousandth of that decimal. I'd keep today's answer.
- **Many bills are slow in the steady split.** 1,000 that each switch at their own instant took 8 s.

## 2027-01-09, of 21aa75b

Two more bugs, both in the steady split, where a chosen value is compared with one of its own
branches. Unlike bugs 1 to 3, which are still open, the tie is of a value with itself, and lasts for
only a part of the way.

### What I tried
I left rounding, and ties that last from old to new, to the review above. All of this ran through a
built caller, which isn't committed. Only the first two items found a bug.
- The steady split of 66,000 drawn formulas with choices inside choices, against 50-digit
  arithmetic. Their inputs were round, in cents, from 0.001 to 10 million, or moved by as little as
  1e-18. The check passed over 2,000 or so, as having no report or being too steep or tied for it.
  In 400,000 more I looked just at the refusals, and 63 were `inaccurate` where the check had an
  answer. Many look like bug 5. I didn't trace each of those, nor every small difference.
- 720,000 fees that depend on a chosen price, each written in two ways.
- The sign of every rate, in both splits, for 146,000 tiered prices in 14 styles. Some had a usage
  that's a product or a quotient, and some a tax, an exchange rate, a cap or a minimum on top.
- A constant added to both branches of 150,000 choices, 40,000 default splits that README.md calls
  exact, and 20,000 poles, which were all refused.
- Stock that's reordered for 365 days, a fund's fee over 360 months, an option's tree, Newton's
  method, and 30,000 lines that switch at one instant.

### Bug 4: the steady split credits a fee while it isn't charged, if the result has a cap or a floor
**Input.** From 1,000 units up, the contract price replaces the list price. A fee is due when the
price that's paid is below the list price, and it's capped at 30.
```stet
units = traced_between("units", 700.0, 1700.0)
list = traced_between("list", 13.0, 14.0)
contract = traced_between("contract", 16.0, 9.0)
fee = traced_between("fee", 33.0, 35.0)
bulk = units.is_at_least(fixed(1000.0), "bulk")
due = bulk.choose(contract, list).is_below(list, "discounted").choose(fee, fixed(0.0))
capped = due.min(fixed(30.0))
```
**Right answer.** `0 -> 30`, with contract +26.25, list +3.75, units 0 and fee 0. The units reach
1,000 at 0.3 of the way, when the contract price is still above the list price, so nothing is due on
either side of that. The prices cross at 0.375, and share the one jump 7 to 1. The fee is always over
its cap, so its rise has no effect. The default report gives just that. So does the steady one if
the choices are nested, as below, and NOTES.md's rule 11 says that the two have to agree.
```stet
bulk.choose(contract.is_below(list, "discounted").choose(fee, fixed(0.0)), fixed(0.0))
```
**What it did.** `capped.steady_report().rounded(2)` has **units −30.00 and fee +30.00**, beside
contract +26.25 and list +3.75, with no warning. Of 59,563 drawn cases, with prices from 5 to 20 and
fees from 10 to 50, 445 were wrong, and 493 more were refused as in bug 5. I left out those whose
two switches come at the same instant. It shows about as often with a floor, as in `due.max(least)`.

### Bug 5: without the cap, the same fee has no steady split
**Input.** `due.steady_report()`, with the inputs of bug 4.

**Right answer.** `0 -> 35`, with contract +29.53125, list +4.21875, fee +1.25 and units 0, as the
nested form gives. Everything moves steadily, and there are two switches, well apart. None of
README.md's reasons for a refusal applies.

**What it did.** It failed at once with `inaccurate`, and so does a sum of 1,000 lines that includes
it. That was so for 1,139 of 59,538 drawn cases. A fixed fee or a fixed list price makes no
difference, and with `is_equal_to` it's twice as common. One input is enough: if x goes from 7.99 to
2.42, y is 5.3 while x is at least 6.18 and is otherwise x, and the result is 4.1 where y equals 5.3
and otherwise x, it's refused too.

### More gaps, for the owner to decide
- **The default split ignores a cap that only applies on the way.** A fee goes from 20 to 120, is
  capped at 30, and is waived from 1,000 units up, as units go from 100 to 1,100. The result is never
  over 30, but its −20 is explained as fee +90 and units −110. The steady split has +10 and −30.
  NOTES.md allows that, since only the two ends decide a switch, though it reads against rule 10.
- **A variance takes memory by the square of its inputs.** The default report of the mean of
  (x − mean)² over 5,000 named inputs took 3 s and 5.5 GB. At that rate 10,000 would take 22 GB,
  which I didn't run. README.md gives no such limit, and its 10,000 lines take 70 MB.
- **A smooth floor can be refused.** k × ln(1 + e^x), with k from 1 to 2 and x from −50 to 10, is
  `inaccurate`, though it has a steady split from −46. README.md allows that where rounding swamps a
  step, but what's swamped here is under 1e-16, in a change of 20.
