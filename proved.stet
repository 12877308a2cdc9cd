// Laws about the package's public calls. This file is only here for its proofs.
import ./changing { Switch, Value, between, fixed, input, traced_between, traced_input }

// An input that didn't change contributes exactly zero. The first law starts that off, the others
// carry it through each operation, and the claims on the two reports hand it to the caller.
pub proof fn inputs_owe_only_their_own_change(cause: Text, name: Text, x: F64, y: F64) {
  claim fixed(x).owes_nothing_to(cause)
  claim if name != cause or y == 0.0 { input(name, x, y).owes_nothing_to(cause) }
  claim if name != cause or x == y { between(name, x, y).owes_nothing_to(cause) }
}

pub proof fn traced_inputs_owe_only_their_own_change(cause: Text, name: Text, x: F64, y: F64) {
  claim if name != cause or y == 0.0 { traced_input(name, x, y).owes_nothing_to(cause) }
  claim if name != cause or x == y { traced_between(name, x, y).owes_nothing_to(cause) }
}

pub proof fn arithmetic_blames_nobody_new(cause: Text, a: Value, b: Value) {
  require a.owes_nothing_to(cause), b.owes_nothing_to(cause)

  claim a.plus(b).owes_nothing_to(cause)
  claim a.minus(b).owes_nothing_to(cause)
  claim a.times(b).owes_nothing_to(cause)
  claim a.over(b).owes_nothing_to(cause)
  claim a.negated().owes_nothing_to(cause)
}

pub proof fn functions_blame_nobody_new(cause: Text, a: Value, exponent: F64) {
  require a.owes_nothing_to(cause)

  claim a.sqrt().owes_nothing_to(cause)
  claim a.cbrt().owes_nothing_to(cause)
  claim a.pow(exponent).owes_nothing_to(cause)
  claim a.exp().owes_nothing_to(cause)
  claim a.ln().owes_nothing_to(cause)
  claim a.log10().owes_nothing_to(cause)
  claim a.sin().owes_nothing_to(cause)
  claim a.cos().owes_nothing_to(cause)
}

pub proof fn comparisons_blame_nobody_new(cause: Text, a: Value, b: Value, name: Text) {
  require a.owes_nothing_to(cause), b.owes_nothing_to(cause)

  claim a.is_below(b, name).owes_nothing_to(cause)
  claim a.is_at_most(b, name).owes_nothing_to(cause)
  claim a.is_equal_to(b, name).owes_nothing_to(cause)
  claim a.is_at_least(b, name).owes_nothing_to(cause)
  claim a.is_above(b, name).owes_nothing_to(cause)
  claim a.min(b, name).owes_nothing_to(cause)
  claim a.max(b, name).owes_nothing_to(cause)
  claim a.abs(name).owes_nothing_to(cause)
}

// The claims on `report` would let every change be zero. This says that an input's own gets there.
pub proof fn inputs_report_their_change(cause: Text, x: F64, y: F64) {
  claim if input(cause, x, y).report() returns report {
    report.before == x and report.change == y and report.contributions.get(cause) == y
  }

  claim if between(cause, x, y).report() returns report {
    report.before == x
      and report.after == y
      and report.change == y - x
      and report.contributions.get(cause) == y - x
  }
}

// A switch is never invented or dropped on the way to a report. Only `choose` adds one.
pub proof fn inputs_have_no_switch(switch: Switch, name: Text, x: F64, y: F64) {
  claim not fixed(x).lists(switch)
  claim not input(name, x, y).lists(switch)
  claim not between(name, x, y).lists(switch)
  claim not traced_input(name, x, y).lists(switch)
  claim not traced_between(name, x, y).lists(switch)
}

pub proof fn arithmetic_keeps_switches(switch: Switch, a: Value, b: Value) {
  spec is_listed = a.lists(switch) or b.lists(switch)

  claim a.plus(b).lists(switch) == is_listed
  claim a.minus(b).lists(switch) == is_listed
  claim a.times(b).lists(switch) == is_listed
  claim a.over(b).lists(switch) == is_listed
  claim a.negated().lists(switch) == a.lists(switch)
}

pub proof fn functions_keep_switches(switch: Switch, a: Value, exponent: F64) {
  claim a.sqrt().lists(switch) == a.lists(switch)
  claim a.cbrt().lists(switch) == a.lists(switch)
  claim a.pow(exponent).lists(switch) == a.lists(switch)
  claim a.exp().lists(switch) == a.lists(switch)
  claim a.ln().lists(switch) == a.lists(switch)
  claim a.log10().lists(switch) == a.lists(switch)
  claim a.sin().lists(switch) == a.lists(switch)
  claim a.cos().lists(switch) == a.lists(switch)
}
