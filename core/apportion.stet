// Rounds contributions so that they add up to a rounded change. Each starts at its nearest figure.
// If those miss the change, the ones that are closest to the next figure move to it.
import ./rounding { Decimals, RoundingProblem, Units, figure_of, nearest }

// A cause's step to the next figure. The pull is how far its amount already lies that way.
data Move { cause: Text, from: Units, to: Units, pull: F64 }

// Amounts that differ by no more than `noise` are taken as equal.
pub fn apportion(
  amounts: Map<Text, F64>,
  change: Units,
  decimals: Decimals,
  noise: F64,
) -> Map<Text, Units> fails RoundingProblem {
  var shares = Map<Text, Units>(), shortfall = i128(change)
  for cause, amount in amounts {
    // A half goes away from zero, whichever side of it noise has left the amount.
    units = nearest(amount + amount.sign() * noise, decimals)
    shares[cause] = units
    shortfall -= units
  }

  if shortfall == 0 { return shares }
  step = if shortfall > 0 { 1 } else { -1 }
  moves =
    amounts.filter_map((cause, amount) => Move.of(cause, amount, shares[cause], step, decimals))
  if shortfall * step > moves.size { fail :does_not_add_up }
  for move in strongest(moves, Int(shortfall * step), noise) { shares[move.cause] = move.to }

  shares
}

// It's none if the step would end more than one unit from the amount, or credit a cause that
// contributed nothing. So no step changes an amount's sign.
fn Move.of(cause: Str, amount: F64, from: Units, step: Int, decimals: Decimals) -> Move? {
  pull = (amount - figure_of(from, decimals)) * F64(step)
  if amount == 0.0 or pull < 0.0 { return none }
  Move { cause, from, to: try Units.of(from + step), pull }
}

// Returns the moves that have the most pull. Noise and the order of the causes both depend on how a
// formula is written, so neither may settle a tie. The larger figure moves first, and then the name
// that sorts first.
fn strongest(take moves: List<Move>, count: Int, noise: F64) -> List<Move> {
  moves.sort_by(move => -move.pull)
  cutoff = moves[count - 1].pull
  moves.sort_by(move => {
    pull = if move.pull.is_near(cutoff, noise) { cutoff } else { move.pull }
    (-pull, -move.from.abs(), move.cause[..])
  })

  moves.truncate(count)
  moves
}
