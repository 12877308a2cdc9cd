// Rounds contributions so that they add up to a rounded change. Each starts at its nearest figure.
// If those miss the change, the ones that are closest to the next figure move to it.
import ./figures { Decimals, RoundingProblem, Units, figure_of, keeps_sign, most_units, nearest }

// A cause's step to the next figure. The pull is how far its amount already lies that way.
data Move { cause: Text, from: Units, to: Units, resort: Resort, pull: F64 }

// Each kind of move is only made once those above it have run out. That can happen if the old and
// the new value are both at a half, since the rounded change may then be a whole unit off.
type Resort =
  | usual
  // Noise has left the amount just short of its figure, so the step ends that much too far away.
  | nearly_whole
  // The whole amount may be noise, and so may its sign.
  | only_noise

// Amounts that differ by no more than `noise` are taken as equal.
pub fn apportion(
  amounts: Map<Text, F64>,
  change: Units,
  decimals: Decimals,
  noise: F64,
) -> Map<Text, Units> fails RoundingProblem {
  proved require noise >= 0.0 or noise.is_nan()

  claim if succeeds {
    every cause: Text { result.has(cause) == amounts.has(cause) }
  }

  claim never (fails :decimals_out_of_range(_))
  claim if succeeds { result.values().sum() == change }
  claim if succeeds {
    every cause, amount in amounts { keeps_sign(amount, result[cause]) }
  }

  var shares = Map<Text, Units>(), shortfall = i128(change)
  for cause, amount in amounts {
    invariant shares.values().sum() + shortfall == change
    invariant every other: Text {
      shares.has(other) == (amounts.has(other) and not _rest.has(other))
    }

    invariant every other, units in shares { keeps_sign(amounts[other], units) }

    units = first_share(amount, decimals, noise)
    shares[cause] = units
    shortfall -= units
  }

  if shortfall == 0 { return shares }
  step = if shortfall > 0 { 1 } else { -1 }
  moves = amounts.filter_map((cause, amount) => {
    Move.of(cause, amount, shares[cause], step, decimals, noise)
  })

  if shortfall * step > moves.size { fail :does_not_add_up }
  prove are_apart(moves)
  prove every move in moves { move.suits(amounts, shares, step) }
  chosen = strongest(moves, Int(shortfall * step), noise)
  prove every move in chosen { move.suits(amounts, shares, step) }
  for at, move in chosen {
    invariant shares.values().sum() + shortfall == change + at * step
    invariant every other: Text { shares.has(other) == amounts.has(other) }
    invariant every other, units in shares { keeps_sign(amounts[other], units) }
    invariant every i in at..chosen.size { chosen[i].suits(amounts, shares, step) }

    shares[move.cause] = move.to
  }

  shares
}

// No cause has two of the moves.
spec fn are_apart(moves: [Move]) -> Bool {
  every i in 0..moves.size {
    every j in 0..i { moves[i].cause != moves[j].cause }
  }
}

// The move is one step from where its cause stands, and keeps the amount's sign.
spec fn Move.suits(self, amounts: Map<Text, F64>, shares: Map<Text, Units>, step: Int) -> Bool {
  amounts.has(@cause)
    and shares.get(@cause) == @from
    and @to == @from + step
    and keeps_sign(amounts[@cause], @to)
}

// Returns the nearest figure that isn't too long, if that's within one unit of the amount.
fn first_share(amount: F64, decimals: Decimals, noise: F64) -> Units fails RoundingProblem {
  claim if succeeds and not (noise < 0.0) { keeps_sign(amount, result) }

  if figure_of(most_units, decimals) < amount.abs() <= F64.from_decimal(most_units + 1, -decimals) {
    return if amount > 0.0 { most_units } else { -most_units }
  }

  // A half goes away from zero, whichever side of it noise has left the amount.
  nearest(amount + amount.sign() * noise, decimals)
}

// It's none if the step would end more than one unit from the amount, change its sign, or credit a
// cause that contributed nothing.
fn Move.of(
  cause: Str,
  amount: F64,
  from: Units,
  step: Int,
  decimals: Decimals,
  noise: F64,
) -> Move? {
  claim if result is some(move) {
    move.cause == cause and move.from == from and move.to == from + step
  }

  claim if result is some(move) and keeps_sign(amount, from) and step.abs() == 1 {
    keeps_sign(amount, move.to)
  }

  pull = (amount - figure_of(from, decimals)) * F64(step)
  is_outward = if step > 0 { amount > 0.0 } else { amount < 0.0 }
  if pull < -noise or (from == 0 and not is_outward) { return none }
  resort: Resort = if amount.abs() <= noise {
    :only_noise
  } else if pull < 0.0 {
    :nearly_whole
  } else {
    :usual
  }

  Move { cause, from, to: try Units.of(from + step), resort, pull }
}

// Returns the moves that have the most pull. Noise and the order of the causes both depend on how a
// formula is written, so neither may settle a tie. The larger figure moves first, and then the name
// that sorts first.
fn strongest(take moves: List<Move>, count: Int, noise: F64) -> List<Move> {
  claim result.size == count
  claim every move in result {
    any given in old moves { identical(move, given) }
  }

  claim if are_apart(old moves) { are_apart(result) }

  moves.sort_by(move => (Int(move.resort), -move.pull))
  cutoff = moves[count - 1].pull
  moves.sort_by(move => {
    pull = if move.pull.is_near(cutoff, noise) { cutoff } else { move.pull }
    (Int(move.resort), -pull, -move.from.abs(), move.cause[..])
  })

  moves.truncate(count)
  moves
}
