// Rounds contributions so that they add up to a rounded change. Each starts at its nearest figure.
// If those miss the change, the ones that are closest to the next figure move to it.
import ./rounding { Decimals, RoundingProblem, Units, figure_of, nearest }

// A cause's step to the next figure. The pull is how far its amount already lies that way.
data Move { cause: Text, to: Units, pull: F64 }

pub fn apportion(amounts: Map<Text, F64>, change: Units, decimals: Decimals) -> Map<Text, Units>
    fails RoundingProblem {
  var shares = Map<Text, Units>(), shortfall = i128(change)
  for cause, amount in amounts {
    units = nearest(amount, decimals)
    shares[cause] = units
    shortfall -= units
  }

  if shortfall == 0 { return shares }
  step = if shortfall > 0 { 1 } else { -1 }
  var moves =
    amounts.filter_map((cause, amount) => { Move.of(cause, amount, shares[cause], step, decimals) })

  if shortfall * step > moves.size { fail :does_not_add_up }
  moves.sort_by(move => -move.pull)
  for move in moves[..Int(shortfall * step)] { shares[move.cause] = move.to }

  shares
}

// It's none if the step would end more than one unit from the amount, or credit a cause that
// contributed nothing. So no step changes an amount's sign.
fn Move.of(cause: Str, amount: F64, from: Units, step: Int, decimals: Decimals) -> Move? {
  pull = (amount - figure_of(from, decimals)) * F64(step)
  if amount == 0.0 or pull < 0.0 { return none }
  Move { cause, to: try Units.of(from + step), pull }
}
