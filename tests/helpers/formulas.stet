// Small formulas that many tests are made from.
import changing { Condition, Value, fixed, traced_between }

pub fn if_so(condition: Condition, value: Value) -> Value { condition.choose(value, fixed(0.0)) }

// This is what a spreadsheet multiplies by, in place of a choice.
pub fn flag(condition: Condition) -> Value { if_so(condition, fixed(1.0)) }

pub fn flag_above(value: Value, limit: F64 = 0.0) -> Value {
  flag(value.is_above(fixed(limit), "on"))
}

// Returns each comparison of two values, and whether it holds where the first is this far above.
pub fn comparisons(a: Value, b: Value, gap: F64) -> List<(Condition, Bool)> {
  [
    (a.is_below(b, "it"), gap < 0.0),
    (a.is_at_most(b, "it"), gap <= 0.0),
    (a.is_equal_to(b, "it"), gap == 0.0),
    (a.is_at_least(b, "it"), gap >= 0.0),
    (a.is_above(b, "it"), gap > 0.0),
  ]
}

pub fn payments(loan: Value, rate: Value) -> List<Value> {
  one = fixed(1.0)
  (growth, discount) = (one.plus(rate).pow(12.0), one.minus(one.plus(rate).pow(-12.0)))
  [
    loan.times(rate).over(discount),
    loan.times(rate.over(discount)),
    loan.times(rate).times(growth).over(growth.minus(one)),
  ]
}

// Returns a + b, where each has these two values, in this order or the other.
pub fn total(a: (F64, F64), b: (F64, F64), is_exchanged: Bool = false) -> Value {
  (first, second) = if is_exchanged { ((a.1, a.0), (b.1, b.0)) } else { (a, b) }
  traced_between("a", first.0, first.1).plus(traced_between("b", second.0, second.1))
}

// Returns a fee that goes from 15 to 20, and is waived from `limit` up.
pub fn fee_under(balance: Value, limit: F64) -> Value {
  balance.is_at_least(fixed(limit), "waived").choose(fixed(0.0), traced_between("fee", 15.0, 20.0))
}
