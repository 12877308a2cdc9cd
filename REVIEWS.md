# Reviews

## 2027-01-09, of e2e782e

Three bugs, all where two compared values are equal both before and after while their inputs move.
None was found in rounding. Below, "x from 1 to 2" is `between("x", 1.0, 2.0)`, or `traced_between`
for a steady report.

### What I tried
All of it ran through a built caller, which isn't committed.
- 120,000 drawn formulas of sums, products and choices, most in round numbers with many ties. Their
  old and new values were checked against plain floats, and their steady splits against the same
  formula written another way.
- 18,000 drawn formulas with quotients and functions, and with changes down to 1e-30. Their changes
  and steady splits were checked against 90-digit arithmetic.
- 112,000 rounded reports of both splits, in 0 to 6 decimals and up to 15 digits, with many halves.
  Their text was checked against exact decimals.
- Thresholds that are met exactly, after the change or on both sides.
- Loans and annuities, 360 months of paying off a loan, guarded averages, 10,000 lines, 1,000 bills
  and a formula that's a million steps deep.

### Bug 1: a threshold that's met exactly, before and after, is reported as crossed
**Input.** A loan goes from 80,000 to 120,000, and a house's value from 100,000 to 150,000. A fee of
1,200 is waived while the loan is at most 80% of the value.
```stet
ratio = between("loan", 80_000.0, 120_000.0).over(between("value", 100_000.0, 150_000.0))
fee = ratio.is_at_most(fixed(0.8), "low").choose(fixed(0.0), fixed(1200.0))
```
**Right answer.** `0 -> 0 (0)`, with no switch (NOTES.md, rules 5 and 6). The inputs are whole
numbers, and the two ratios are the same, both exactly and in plain floats. `ratio.report()` itself
prints `0.8 -> 0.8`. README.md lets a tie go either way where a formula cancels and loses digits,
but this is a single division.

**What it did.** `fee.report()` is `0 -> 1200 (+1200)`, with loan +1200 and
`switched "low": true -> false`. That happened to 146 of 1,000 drawn loans that stay at a round
percentage. It shows in other forms too.
- Shares go from 0.5 and 0.5 to 0.7 and 0.3, and 100 is paid if their sum is equal to 1. It reports
  `100 -> 0`. With old and new exchanged it reports `100 -> 100`.
- a goes from 8.40 to 248.73 and b from 991.60 to 751.27, and a fee is waived where a + b is at least
  1,000. The fee is charged after the change. So it was for 385 of 2,000 drawn pairs whose plain
  sums are both just 1,000. Of 20,000 pairs that started below 1,000 and ended on it, none was wrong.
- The root of 1 − (a + b), where a goes from 0.7 to 0.2 and b from 0.3 to 0.8, fails as the root of a
  negative number. Plain floats give 0 on both sides. With old and new exchanged, it reports a
  change of 7e-9, and gives a and b 67 million each, with opposite signs.

### Bug 2: the steady split credits a branch that's never followed, while a tie lasts
**Input.** a goes from 18.93 to 46.50 and b from 981.07 to 953.50, so their sum stays at 1,000. A fee
that goes from 15 to 20 is waived where a + b is at least 1,000.
```stet
total = traced_between("a", 18.93, 46.5).plus(traced_between("b", 981.07, 953.5))
fee = traced_between("fee", 15.0, 20.0)
due = total.is_at_least(fixed(1000.0), "waived").choose(fixed(0.0), fee)
```
**Right answer.** Every cause gets 0, as in the default report, which is right here. README.md and
NOTES.md say that two compared values that stay equal follow the branch that holds at a tie. Rule 11
says that what can't be told is refused, and never estimated.

**What it did.** `due.steady_report().rounded(2)` is `0.00 -> 0.00 (0.00)`, with b −2.44 and fee
+2.44, and no warning. Of the 2,000 pairs above, 23 had a right default report and a wrong steady one.
- Shares go from 0.59 and 0.41 to 0.6 and 0.4. The result is k, from 15 to 20, if their sum is equal
  to 1, and otherwise 0. The right answer is k +5. It gives the first share +5, and k 0.

### Bug 3: a lasting tie keeps the steady split busy for minutes, and is then refused
**Input.** The fee of bug 2, with a from 92.44 to 50.50 and b from 907.56 to 949.50. Add it to a sum
of 1,000 lines of price × units × exchange rate, with prices drawn from 1 to 10, units from 1 to 100,
and one exchange rate from 1 to 1.4.

**Right answer.** The lines' own steady split, which takes 0.05 s, and 0 for a, b and the fee. The
fee is waived all the way, as the default report has it. README.md says that time is the length
times the number of instants at which something switches, and here nothing does.

**What it did.** It ran for 50 s, and failed with `inaccurate`. The fee alone is refused in the same
way, in 0.08 s. With 10,000 lines, and the a and b that start at 8.40 and 991.60 in bug 1, I stopped
it after 200 s. Those lines alone take 0.5 s.

### Known gaps, for the owner to decide
README.md or NOTES.md allows each of these. I tried them, and they could hurt a user.
- **README.md sends a divisor that changes its sign to the default split, which can reverse a
  cause.** In deposit × ((1 + rate)^360 − 1) / rate, let the deposit go from 1,000 to 2,000 and the
  rate from −0.002 to 0.005. The default split gives the doubled deposit −338,173. The steady one
  isn't refused, and gives +526,520. Should that advice say to try the steady split first?
- **A guarded average that starts from nothing has no steady split.** Take (a × p + c × q) / (a + c)
  if a + c is above 0, and otherwise 0, where a goes from 0 to 100 and c from 0 to 50. It's refused as
  `unbounded`, as the rule asks, though the average stays between the two prices. A new product
  would do that to a whole report.
- **An estimate looks just like an exact split.** With k / x if x is above 0.001, x from 0 to 4 and
  k from 1 to 2, the default split explains +0.5 as k +500 and x −499.5. The steady one has +2.07
  and −1.57. And (usage − 100) × rate under a choice, less max(usage − 100, 0) × rate, is always 0,
  but gives a rate that goes from 2 to 3 a part of −4.55 as usage goes from 0 to 110.
- **Two conditions that are met at the same instant are credited by how they're written.** If x and
  y go from 0 to 10, and 100 is paid once both are above 5, multiplied flags give each +50 and nested
  choices give the outer one +100, in the steady split too. Round numbers make that likely.
- **A rounded contribution can be a hair over one in the last decimal from its amount.** That's the
  open question in NOTES.md. It was so in 34 of the 112,000 reports, and never by more than a
  thousandth of that decimal. I'd keep today's answer.
- **Many bills are slow in the steady split.** 1,000 that each switch at their own instant took 8 s.
