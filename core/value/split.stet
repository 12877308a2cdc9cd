// A change, and how it's divided among its causes.
import math
import ./balance
import ./floats { rounding_unit }
import ./side { Point }
import ./slope { Slope }
import ./terms { roundings_in_a_term }

// The change is none if a side is undefined or something overflowed. The causes are then still
// listed, with contributions of zero.
pub data Split {
  change: F64?,
  contributions: Map<Text, F64>,
  // The cause that most of the rounding came from. It's always one that moved.
  largest: Text? = none,
}

// The cause contributes exactly zero, and won't be handed any rounding.
pub spec fn Split.spares(self, cause: Text) -> Bool {
  (@contributions.get(cause) else 0.0) == 0.0 and @largest != cause
}

pub spec fn Split.is_finite(self) -> Bool {
  (@change else 0.0).is_finite() and every _, amount in @contributions { amount.is_finite() }
}

pub spec fn Split.adds_up(self) -> Bool {
  if @change is some(total) { balance.adds_up(@contributions, total) }
}

// How a value moves along the way from its old side to its new one: 0 if nothing in it moves, 1 if
// it moves steadily, 2 as a product of two such values does, and 3 in any other manner.
pub type Degree = Int where 0 <= it <= 3

// Returns the degree of a linear value that has this split.
pub fn Split.degree(self) -> Degree {
  if @largest is none { 0 } else { 1 }
}

fn Split.is_moved_by(self, cause: Str) -> Bool { (@contributions.get(cause) else 0.0) != 0.0 }

// Whether some cause contributes to both. It looks through the one that has fewer.
pub fn Split.shares_a_cause_with(self, other: Split) -> Bool {
  if @contributions.size <= other.contributions.size {
    @reaches(other)
  } else {
    other.reaches(self)
  }
}

fn Split.reaches(self, other: Split) -> Bool {
  @contributions.any((cause, amount) => amount != 0.0 and other.is_moved_by(cause))
}

// Whether a cause that has no part in `except` contributes to both, with opposite signs.
pub fn Split.opposes(self, other: Split, except: Split) -> Bool {
  @contributions.any((cause, amount) => {
    amount.sign() * (other.contributions.get(cause) else 0.0) < 0.0
      and not except.is_moved_by(cause)
  })
}

// Returns the change plus `extra`, with one rounding and not two. An unknown change counts as zero.
pub fn Split.change_plus(self, extra: F64) -> F64 {
  if extra == 0.0 or @contributions.size <= 1 { return (@change else 0.0) + extra }
  math.exact_sum(@contributions.values() + [extra])
}

pub fn Split.of_input(cause: Str, change: F64?) -> Split {
  claim if (change else 0.0).is_finite() { result.adds_up() }

  var contributions = Map<Text, F64>()
  amount = change else 0.0
  contributions[cause] = amount
  Split { change, contributions, largest: if amount == 0.0 { none } else { cause } }
}

// Returns this split with the causes of `first` listed ahead of its own. Any that are new to it
// contribute zero.
pub fn Split.listing(self, first: Split) -> Split {
  claim if @is_finite() { result.is_finite() }
  claim if @is_finite() and @adds_up() { result.adds_up() }
  claim every cause: Text {
    if @spares(cause) { result.spares(cause) }
  }

  var contributions = zeroed(first.contributions)
  for cause, amount in @contributions {
    invariant every other: Text {
      identical(balance.amount_of(contributions, other), balance.amount_of(@contributions, other))
        or (balance.amount_of(contributions, other) == 0.0
          and (_rest.has(other) or not @contributions.has(other)))
    }

    contributions[cause] = amount
  }

  prove if @is_finite() { balance.are_same(@contributions, contributions) }

  Split { change: @change, contributions, largest: @largest }
}

// Returns the proportions in which causes moved a value up, if `direction` is positive, or else
// down. The others are listed with zero. It's none if no cause moved it that way.
pub fn Split.toward(self, direction: F64) -> Split? {
  claim every cause: Text {
    if @spares(cause) and result is some(pushes) { pushes.spares(cause) }
  }

  var most = 0.0, largest: Text? = none
  for cause, amount in @contributions {
    invariant most >= 0.0

    if amount * direction > most { (most, largest) = (amount * direction, Text(cause)) }
  }

  if largest is none { return none }

  // Each is a fraction of the largest, so that their sum can't overflow.
  var contributions = copy @contributions, total = 0.0
  for _, edit amount in contributions {
    amount = if amount * direction > 0.0 { amount * direction / most } else { 0.0 }
    total += amount
  }

  Split { change: total, contributions, largest }
}

// Returns the split of a value that has no known change.
pub fn Split.unknown() -> Split { Split { change: none, contributions: Map() } }

// Collects the changes of an operation's operands, each times its slope.
pub type Tally {
  contributions: Map<Text, F64>,
  // The sum of the operands' whole changes, and the sum of their sizes.
  pub readonly total: F64 = 0.0,
  gross: F64 = 0.0,
  // The cause of the largest single term, or an operand's if every term is zero.
  largest: Text? = none,
  largest_size: F64 = 0.0,
  // Whether every operand's change was known.
  is_complete: Bool = true,
}
  claim @largest_size >= 0.0

pub spec fn Tally.spares(self, cause: Text) -> Bool {
  (@contributions.get(cause) else 0.0) == 0.0 and @largest != cause
}

pub fn Tally.new() -> Tally { Tally { contributions: Map() } }

// Returns a tally of parts that were added up elsewhere. `gross` has the size of all that went into
// each, which says where most of the rounding is.
pub fn Tally.of_parts(causes: [Text], parts: [F64], gross: [F64]) -> Tally {
  claim every cause: Text { causes.has(cause) or result.spares(cause) }

  var tally = Tally.new()
  for i, cause in causes {
    tally.contributions[cause] = parts[i]
    if gross[i] >= tally.largest_size {
      tally.largest = cause
      tally.largest_size = gross[i]
    }
  }

  tally
}

// The slope is none if it depends on a change that isn't known.
pub fn Tally.adding(take self, operand: Split, slope: Slope?) -> Tally {
  claim every cause: Text {
    if (old self).spares(cause) and operand.spares(cause) { result.spares(cause) }
  }

  if operand.change is some(change) and slope is some(known) {
    if @largest is none { @largest = operand.largest }
    term = known.apply(change)
    @total += term
    @gross += term.abs()
    for cause, amount in operand.contributions { @credit(cause, known.apply(amount)) }
  } else {
    @is_complete = false
    for cause, _ in operand.contributions { @credit(cause, 0.0) }
  }

  self
}

// Terms dwarf a shortfall if they're this many times its size, so that dropping it leaves them
// three or four digits. Beside smaller ones it may be all of a tiny change.
const dwarfing = 4096.0

// Returns how much of `change` the terms so far leave unexplained. That's zero if it's only the
// rounding of those terms, or of values whose sizes add up to `size`, and the terms dwarf it.
pub fn Tally.shortfall(self, change: F64, size: F64) -> F64 {
  rest = change - @total
  is_rounding =
    rest.abs() <= min(roundings_in_a_term * rounding_unit * (@gross + size), @gross / dwarfing)
  if is_rounding { 0.0 } else { rest }
}

// Whether `split` lists every cause that has contributed so far, even if it cancels there.
pub fn Tally.is_listed_in(self, split: Split) -> Bool {
  @contributions.all((cause, amount) => amount == 0.0 or split.contributions.has(cause))
}

fn Tally.credit(edit self, cause: Str, term: F64) {
  @contributions.get_or_insert(cause, 0.0) += term
  if term.abs() > @largest_size {
    @largest = cause
    @largest_size = term.abs()
  }
}

// A way to work out a change, and roughly how far off it may be.
data Estimate { change: F64, error: F64 }

// Its error counts one rounding of each term, and working a term out takes a few.
const estimate_margin = 4.0

fn Estimate.allows(self, change: F64) -> Bool { change.is_near(@change, estimate_margin * @error) }

// Returns the change from `start` to `end`, or none if an operand's change wasn't known.
//
// There are three ways to work it out, and each is spoiled by a different cancellation.
// - The sum of the contributions suffers when large causes offset each other.
// - The sum of the operands' changes suffers when those do, though a tiny cause beside them counts.
// - `end - start` suffers when the change is small.
// The first is the finest, so it's used whenever it agrees with the better of the other two.
//
// The sums also suffer if a slope was worked out from sides that rounding has damaged. The caller
// says when that may be, and `end - start` then wins if they disagree.
pub fn Tally.best_change(self, start: Point, end: Point, is_slope_suspect: Bool) -> F64? {
  if not @is_complete { return none }
  carried = Estimate { change: @total, error: rounding_unit * @gross }
  direct = subtracted(start, end)
  has_canceled = not @gross.is_finite() or @total.abs() < @gross / 2.0
  is_direct_better = (start.is_exact and end.is_exact)
    or (has_canceled and direct.error < carried.error)
    or (is_slope_suspect and not direct.allows(carried.change))
  trusted = if is_direct_better { direct } else { carried }
  finest = sum_of(@contributions)
  if trusted.allows(finest) { finest } else { trusted.change }
}

fn subtracted(start: Point, end: Point) -> Estimate {
  change = end.above(start.value)
  if start.is_exact and end.is_exact { return Estimate { change, error: 0.0 } }
  own_error = rounding_unit * start.value.abs() + rounding_unit * end.value.abs()
  Estimate { change, error: start.error + end.error + own_error }
}

// Returns contributions that add up to `change`. What rounding has left over goes to the cause with
// the largest term, so that it can't swamp a small cause or reach one that didn't move.
pub fn Tally.into_split(take self, change: F64?) -> Split {
  claim result.is_finite() and result.adds_up()
  claim every cause: Text {
    if (old self).spares(cause) { result.spares(cause) }
  }

  var contributions = take @contributions
  total = change else return Split { change: none, contributions: zeroed(contributions) }
  cause = @largest else return Split { change: 0.0, contributions: zeroed(contributions) }
  if sum_of(contributions) != total {
    contributions[cause] = -total
    spec terms = contributions
    contributions[cause] = -sum_of(contributions)
    prove if total.is_finite() and (every _, amount in contributions { amount.is_finite() }) {
      balance.adds_up(contributions, total)
    } by {
      balance.rest_adds_up(contributions, terms, cause, total)
    }
  }

  is_finite = total.is_finite() and contributions.all((_, amount) => amount.is_finite())
  if not is_finite {
    return Split { change: none, contributions: zeroed(contributions) }
  }

  Split { change: total, contributions, largest: cause }
}

// Returns the split of just the change that the terms add up to.
pub fn Tally.into_own_split(take self) -> Split {
  total = @total
  @into_split(total)
}

fn zeroed(take contributions: Map<Text, F64>) -> Map<Text, F64> {
  claim every cause: Text { (result.get(cause) else 0.0) == 0.0 }

  for _, edit amount in contributions { amount = 0.0 }

  contributions
}

fn sum_of(contributions: Map<Text, F64>) -> F64 { math.exact_sum(contributions.values()) }
