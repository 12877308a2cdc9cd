// Small formulas that many tests are made from.
import changing { Condition, Value, fixed }

pub fn if_so(condition: Condition, value: Value) -> Value { condition.choose(value, fixed(0.0)) }

pub fn flag(value: Value, limit: F64 = 0.0) -> Value {
  if_so(value.is_above(fixed(limit), "on"), fixed(1.0))
}

// Returns each comparison of two values, and whether it holds where the first is this far above.
pub fn comparisons(a: Value, b: Value, gap: F64) -> List<(Condition, Bool)> {
  [
    (a.is_below(b, "it"), gap < 0.0),
    (a.is_at_most(b, "it"), gap <= 0.0),
    (a.is_equal_to(b, "it"), gap == 0.0),
    (a.is_at_least(b, "it"), gap >= 0.0),
    (a.is_above(b, "it"), gap > 0.0),
  ]
}

pub fn payments(loan: Value, rate: Value) -> List<Value> {
  one = fixed(1.0)
  (growth, discount) = (one.plus(rate).pow(12.0), one.minus(one.plus(rate).pow(-12.0)))
  [
    loan.times(rate).over(discount),
    loan.times(rate.over(discount)),
    loan.times(rate).times(growth).over(growth.minus(one)),
  ]
}
