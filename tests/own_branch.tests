// The steady split where a chosen value is compared with one of its own branches.
import changing { Value, fixed, traced_between }
import ./steady { check_steady }

// The fee is due if the price that's paid is below the list price.
fn fee_due() -> Value {
  is_bulk = traced_between("units", 700.0, 1700.0).is_at_least(fixed(1000.0), "bulk")
  list = traced_between("list", 13.0, 14.0)
  paid = is_bulk.choose(traced_between("contract", 16.0, 9.0), list)
  paid.is_below(list, "discounted").choose(traced_between("fee", 33.0, 35.0), fixed(0.0))
}

test "a fee that's always over its cap, or under its floor, isn't credited" {
  (value, sign) =
    each((fee_due().min(fixed(30.0)), 1.0), (fee_due().negated().max(fixed(-30.0)), -1.0))

  expected = [("units", 0.0), ("contract", sign * 26.25), ("list", sign * 3.75), ("fee", 0.0)]
  check_steady(value, expected)
}

test "a fee is credited from where the price that's paid falls below the list price" {
  check_steady(fee_due(), [
    ("units", 0.0),
    ("contract", 29.53125),
    ("list", 4.21875),
    ("fee", 1.25),
  ])
}

test "a chosen value is equal to a constant for as long as it follows that constant" {
  x = traced_between("x", 7.99, 2.42)
  y = x.is_at_least(fixed(6.18), "high").choose(fixed(5.3), x)
  check_steady(y.is_equal_to(fixed(5.3), "held").choose(fixed(4.1), x), [("x", -1.68)])
}

test "a chosen value stays at most its limit when it jumps to that limit" {
  x = traced_between("x", 190.0, 10.0)
  z = x.is_below(traced_between("y", 60.0, 85.95), "low").choose(fixed(100.0), x)
  is_within = z.is_at_most(fixed(100.0), "within")
  check_steady(is_within.choose(fixed(1.0), fixed(0.0)), [("x", 1.0), ("y", 0.0)])
}
