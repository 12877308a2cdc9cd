// Times the steady split of 1,000 lines with one more comparison, which is at a tie or near one.
import changing { Value, sum, traced_between }
import ../tests/helpers/formulas { fee_under, total }

fn lines() -> Value {
  exchange = traced_between("exchange", 1.0, 1.4)
  sum(List.filled_by(1000, i => {
    price = traced_between("price {i}", F64(1 + i % 10), F64(1 + i % 7))
    price.times(traced_between("units {i}", F64(1 + i % 100), F64(1 + i % 83))).times(exchange)
  }))
}

// Returns how long it takes to give or refuse the split, with a fee that's waived from `limit` up.
fn time_with_fee(balance: Value, limit: F64) -> Duration {
  value = lines().plus(fee_under(balance, limit))
  start = Clock.monotonic()
  _ = value.steady_report() catch refusal { Log.line("refused: {refusal}") }
  Clock.monotonic() - start
}

fn main() -> u8 {
  ordinary = time_with_fee(total((92.44, 50.5), (900.0, 960.0)), 1000.0)
  ties = [
    time_with_fee(total((92.44, 50.5), (907.56, 949.5)), 1000.0),
    time_with_fee(total((0.7, 0.2), (0.2, 0.3)).plus(traced_between("c", 0.1, 0.5)), 1.0),
    time_with_fee(total((97.22, 0.3), (902.7800000000049, 999.6999999999944)), 1000.0),
  ]

  Console.print("An ordinary switch took {ordinary}, and the ties took {ties}.")

  // The margin is for a busy machine. A split that runs out of panels takes 1,000 times as long.
  if ties.all(took => took < ordinary * 20) { 0 } else { 1 }
}
