// The steady split where a chosen value is compared with one of its own branches.
import changing { Value, fixed, traced_between }
import random
import ../helpers/checks { check_steady, steady }
import ../helpers/formulas { comparisons }

// The fee is due if the price that's paid is below the list price.
fn fee_due() -> Value {
  is_bulk = traced_between("units", 700.0, 1700.0).is_at_least(fixed(1000.0), "bulk")
  list = traced_between("list", 13.0, 14.0)
  paid = is_bulk.choose(traced_between("contract", 16.0, 9.0), list)
  paid.is_below(list, "discounted").choose(traced_between("fee", 33.0, 35.0), fixed(0.0))
}

test "a fee that's always over its cap, or under its floor, isn't credited" {
  (value, sign) =
    each((fee_due().min(fixed(30.0)), 1.0), (fee_due().negated().max(fixed(-30.0)), -1.0))

  expected = [("units", 0.0), ("contract", sign * 26.25), ("list", sign * 3.75), ("fee", 0.0)]
  check_steady(value, expected)
}

test "a fee is credited from where the price that's paid falls below the list price" {
  check_steady(fee_due(), [
    ("units", 0.0),
    ("contract", 29.53125),
    ("list", 4.21875),
    ("fee", 1.25),
  ])
}

test "a chosen value is equal to a constant for as long as it follows that constant" {
  x = traced_between("x", 7.99, 2.42)
  y = x.is_at_least(fixed(6.18), "high").choose(fixed(5.3), x)
  check_steady(y.is_equal_to(fixed(5.3), "held").choose(fixed(4.1), x), [("x", -1.68)])
}

test "a chosen value stays at most its limit when it jumps to that limit" {
  x = traced_between("x", 190.0, 10.0)
  z = x.is_below(traced_between("y", 60.0, 85.95), "low").choose(fixed(100.0), x)
  is_within = z.is_at_most(fixed(100.0), "within")
  check_steady(is_within.choose(fixed(1.0), fixed(0.0)), [("x", 1.0), ("y", 0.0)])
}

fn drawn_price(edit rng: random.Rng, cause: Str) -> Value {
  (before, after) = (5.0 + 15.0 * rng.float(), 5.0 + 15.0 * rng.float())
  if rng.below(4) == 0 { fixed(before) } else { traced_between(cause, before, after) }
}

// Ways to measure a price before it's compared.
fn measures(price: Value) -> List<Value> {
  exchange = traced_between("exchange", 1.1, 1.37)
  [price, price.times(fixed(1.2)), price.times(exchange).plus(fixed(7.0)), price.ln()]
}

fn check_like_nested(edit rng: random.Rng) {
  (list, contract) = (drawn_price(edit rng, "list"), drawn_price(edit rng, "contract"))
  (fee, zero) = (drawn_price(edit rng, "fee").plus(fixed(20.0)), fixed(0.0))

  // The units pass their threshold, or are just at it at an end.
  sign = [1.0, -1.0][rng.below(2)]
  [from, to] = [sign, -sign].map(side => {
    if rng.below(5) == 0 { 1000.0 } else { 1000.0 + 900.0 * side * rng.float() }
  }) else panic("there are two")

  is_bulk = comparisons(traced_between("units", from, to), fixed(1000.0), 0.0)[rng.below(5)].0
  measure = rng.below(4)
  [paid, listed, agreed] = [is_bulk.choose(contract, list), list, contract].map(price => {
    measures(price)[measure]
  }) else panic("there are three")

  for i, (is_due, holds_at_tie) in comparisons(paid, listed, 0.0) {
    in_bulk = comparisons(agreed, listed, 0.0)[i].0.choose(fee, zero)
    nested = is_bulk.choose(in_bulk, if holds_at_tie { fee } else { zero })
    cap = fixed([30.0, 100.0][rng.below(2)])
    expected = steady(nested.min(cap)).contributions
    for cause, part in steady(is_due.choose(fee, zero).min(cap)).contributions {
      expect part.is_near(expected[cause], 1e-7)
    }
  }
}

test "comparing a chosen value with its own branch is split as nested choices are" (seed: u32) {
  set_time_limit(120s)
  var rng = random.new(seed)
  for _ in 0..5 { check_like_nested(edit rng) }
}
