// What it means for floats to add up to a total. This is only here for claims.
import math

pub type Amounts = Map<Text, F64>

pub spec fn amount_of(amounts: Amounts, cause: Text) -> F64 { amounts.get(cause) else 0.0 }

// The amounts add up to the total, but for one rounding. A true sum doesn't depend on the order, or
// on causes that have zero, so it's enough that some list of the same amounts is balanced.
pub spec fn adds_up(amounts: Amounts, total: F64) -> Bool {
  any listed: Amounts { are_same(amounts, listed) and is_balanced(listed, total) }
}

pub spec fn are_same(a: Amounts, b: Amounts) -> Bool {
  every cause: Text { amount_of(a, cause) == amount_of(b, cause) }
}

pub spec fn is_balanced(amounts: Amounts, total: F64) -> Bool {
  (any cause: Text { has_it_all(amounts, cause, total) })
    or math.exact_sum(amounts.values()) == total
    or (any cause: Text { has_the_rest(amounts, cause, total) })
}

pub spec fn has_it_all(amounts: Amounts, cause: Text, total: F64) -> Bool {
  every other: Text {
    amount_of(amounts, other) == if other == cause { total } else { 0.0 }
  }
}

// The cause has the float that's nearest to the total less all the others.
pub spec fn has_the_rest(amounts: Amounts, cause: Text, total: F64) -> Bool {
  any terms: Amounts {
    (every other: Text {
      amount_of(terms, other) == if other == cause { -total } else { amount_of(amounts, other) }
    }) and amount_of(amounts, cause) == -math.exact_sum(terms.values())
  }
}

pub proof fn rest_adds_up(amounts: Amounts, terms: Amounts, cause: Text, total: F64) {
  require every _, amount in amounts { amount.is_finite() }
  require amount_of(terms, cause) == -total
  require every other: Text {
    other == cause or amount_of(terms, other) == amount_of(amounts, other)
  }

  require amount_of(amounts, cause) == -math.exact_sum(terms.values())

  claim adds_up(amounts, total)
}

// Zero and minus zero are equal, but aren't the same float.
pub proof fn equal_totals_add_up(amounts: Amounts, total: F64, equal: F64) {
  require total == equal, adds_up(amounts, total)

  claim adds_up(amounts, equal)
}
