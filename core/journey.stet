// Goes the whole way from the old inputs to the new ones, to find a formula's steady split.
import ./ledger { Ledger }
import ./report { Refusal }
import ./sample { Frame }
import ./sweep { Budget, sweep }
import ./tape { Tape }

// Returns parts that add up to `change`, within their accuracy.
pub fn travel(tape: Tape, change: F64) -> Ledger fails Refusal {
  var budget = Budget.of(tape)
  var ledger = sweep(tape, Frame.at_start(tape), 0.5, edit budget)
  ledger.add(sweep(tape, Frame.at_end(tape), 0.5, edit budget))
  if not ledger.is_accurate(change) { fail Refusal.inaccurate }
  ledger
}
