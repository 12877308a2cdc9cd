// Draws formulas that are equal on paper all the way, while their causes offset each other.
import changing { Value, fixed, traced_between, traced_input }
import random

// A value, and its two sides in plain floats.
pub data Figure { value: Value, before: F64, after: F64 }

fn constant(number: F64) -> Figure {
  Figure { value: fixed(number), before: number, after: number }
}

fn Figure.plus(self, other: Figure) -> Figure {
  Figure {
    value: @value.plus(other.value),
    before: @before + other.before,
    after: @after + other.after,
  }
}

fn Figure.times(self, other: Figure) -> Figure {
  Figure {
    value: @value.times(other.value),
    before: @before * other.before,
    after: @after * other.after,
  }
}

fn Figure.over(self, other: Figure) -> Figure {
  Figure {
    value: @value.over(other.value),
    before: @before / other.before,
    after: @after / other.after,
  }
}

// Returns an input in ten-thousandths, which is given by its two values or by its change.
fn amount(edit rng: random.Rng, cause: Str, from: Int, to: Int) -> Figure {
  (before, after, change) = (F64(from) / 1e4, F64(to) / 1e4, F64(to - from) / 1e4)
  if rng.below(2) == 0 {
    return Figure { value: traced_between(cause, before, after), before, after }
  }

  Figure { value: traced_input(cause, before, change), before, after: before + change }
}

type Kind = total | one_cause | moving_total | ratio | shares | swallowed | margin | converted

pub data Tie { left: Figure, right: Figure }

// The left side also has a cause that changes by `tiny`, which goes in before any are offset.
pub fn Tie.drawn(edit rng: random.Rng, tiny: F64 = 0.0) -> Tie {
  cents = [100, 100_000, 10_000_000][rng.below(3)]
  [a0, b0, b1] = List.filled_by(3, _ => 100 * (1 + rng.below(cents))) else panic("there are three")
  a1 = a0 + 100 * (1 + rng.below([3, cents][rng.below(2)]))
  (a, b) = (amount(edit rng, "a", a0, a1), amount(edit rng, "b", b0, b1))
  extra = Figure { value: traced_input("tiny", 0.0, tiny), before: 0.0, after: tiny }
  whole = 300 * cents
  (rest, total) = (amount(edit rng, "rest", whole - a0, whole - a1), constant(F64(whole) / 1e4))
  percent = 1 + rng.below(99)
  part = amount(edit rng, "part", a0 / 100 * percent, a1 / 100 * percent)
  (left, right) = match Kind.all[rng.below(Kind.all.size)] {
    :total => (a.plus(extra).plus(rest), total)
    :one_cause => (a.plus(extra).plus(amount(edit rng, "a", whole - a0, whole - a1)), total)
    :moving_total => (a.plus(extra).plus(b), amount(edit rng, "both", a0 + b0, a1 + b1))
    :ratio => (part.plus(extra).over(a), constant(F64(percent) / 100.0))
    :shares => (a.over(a.plus(b)).plus(extra).plus(b.over(a.plus(b))), constant(1.0))
    :swallowed => (a.plus(extra).plus(rest).plus(constant(1e9)), total.plus(constant(1e9)))
    :margin => {
      margin = constant(F64(percent - 10_000) / -100.0).plus(constant(-100.0))
      (margin.times(a).plus(extra).plus(part).plus(constant(1e9)), constant(1e9))
    }
    :converted => (a.times(b).plus(extra).plus(rest.times(b)), total.times(b))
  }

  Tie { left, right }
}

pub fn Tie.is_plain(self) -> Bool {
  @left.before == @right.before and @left.after == @right.after
}

// Returns ties that plain floats have at both ends.
pub fn plain_ties(seed: Int, tiny: F64 = 0.0) -> List<Tie> {
  var rng = random.new(seed)
  List.filled_by(8, _ => Tie.drawn(edit rng, tiny)).filter(tie => tie.is_plain())
}

test "plain floats keep most of the drawn ties" {
  expect List.filled_by(50, seed => plain_ties(seed).size).sum() >= 250
}
