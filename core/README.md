# How the package works

Start with changing.stet, in the folder above. It has `Value` and the calls that make, combine and
report one. Four files beside it are parts of the same module.

| File | What it does |
|-|-|
| operations.stet | Makes the result of an operator or a function. Every one ends in `Draft.settled`. |
| branches.stet | Compares values, and chooses between them. |
| cuts.stet | Shares a product stretch by stretch, where one of its factors jumps. |
| steady.stet | Traces inputs, and gives the steady report. |

They're built from the files in this folder. report.stet has what a caller gets back.

| Folder | What it serves | Where to start |
|-|-|-|
| value/ | Every value: its two sides, its change, and the slopes that carry a change through a step. That's all that the default split needs until something switches. | side.stet, and then split.stet |
| default/ | The default split at a switch, where a branch is credited for only a stretch of the way. | course.stet |
| steady/ | The steady split. A trace of the formula becomes a tape, which is swept and leaped along the way. | journey.stet |
| steady/sampling/ | The steady split too. It works out a tape at one instant. | spot.stet, and then frame.stet |
| rounded/ | Either report in a fixed number of decimals. | rounded_report.stet |

The two splits don't import each other. In a name, "steady" always means the steady split, and a
value that moves steadily is "linear".

## The words for rounding

Each word has one meaning, in every file. These say how far off something may be.

| Word | What may be off | Measured from |
|-|-|-|
| error | A value or a change, by the rounding in the last operation, or in the steady split since its anchor | Exact arithmetic on the same floats |
| drift | A value, by every rounding since the inputs | The same |
| slip | A step of the steady split, because its anchors don't quite agree | What it would be if they did |
| blur | A value or a change, by the rounding of the inputs themselves as well | The number on paper, such as 0.1 |
| noise | A cause's part, or the pace that it's added up from | The true part |
| doubt | A cause's part, by what the steady split couldn't account for | The same |

These say what's done about it.

| Word | Meaning |
|-|-|
| margin | How many times one of those estimates is allowed for, since they're all rough. |
| slack | The size up to which something is treated as zero. It's usually an estimate times a margin. |
| level | The same at both ends, or on both sides of a switch, but for rounding. |

Each margin is a constant beside the code that uses it, with the reason for its size. Most are round
numbers from a range that would do, but changing any of them changes some answers.

## Where rounding is tracked

Each type answers a different question. These belong to a `Value`.

| Type | Its question | What it holds |
|-|-|-|
| `Point` | Is the new value better told from the operands, or as the old value plus the change? | One side's value, with its error and its drift |
| `Unrounded` | Where would the new side be if no input had been rounded as it landed? | That point, which changes are measured to, and the landing's overshoot |
| `Terms` | Is this change only what's left of causes that offset each other? | Their sum, their size and their blur |
| `Plain` | Is the value back where it started, so that a tie has lasted? | Its two ends in plain floats, their blur, and the `Terms` of its change |

The steady split starts from each step's two ends, and from the blur that `Plain` found for them.
Each of these then feeds the next.

| Type | Its question | What it holds |
|-|-|-|
| `Spot` | What is a step at one instant? It's to the way what a `Point` is to an end. | Its value, its pace and its error |
| `Hold` | Is only rounding moving the step, or parting it from zero? It's to a stretch what `Plain` is to the whole change. | A `Rest`, which a `Survey` finds from the step's `Terms`, and a slip |
| `Paces` | How fast is each cause moving the answer at that instant? | Those paces, their noise, and the errors of the spots behind them |
| `Ledger` | Are the parts good enough to report? | The paces added up, with their noise and their doubt |

## The tests

tests/ has a folder for values, one for each split, one for rounded reports and one for ties. What
they share is in tests/helpers/, and no other file of tests is imported. The plain models,
tests/helpers/default_model.tests and tests/steady/model.tests, share no code with this folder, so
that one slip can't change both.
