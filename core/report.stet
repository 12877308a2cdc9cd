// What a caller gets at the end of a formula.

part rounded/rounded_report

import ./rounded/apportion { apportion }
import ./rounded/figures { Decimals, RoundingProblem, Units, figure_of, nearest }
import ./steady/sampling/spot { no_value }
import ./value/side { Fault }

pub data Report {
  before: F64,
  after: F64,
  // This is accurate even where `after - before` would have no correct digit.
  change: F64,
  // Has every cause in the formula, in the order that they first appear in it.
  contributions: Map<Text, F64>,
  // The comparisons that came out differently before and after.
  switches: List<Switch>,
}

// A named comparison, and whether it held on each side.
pub data Switch { name: Text, before: Bool, after: Bool }

Report is Shown {
  fn text(self) -> Text {
    var text = "{@before} -> {@after} ({signed(@change)})"
    for cause, amount in @contributions { text.add("\n  {cause}: {signed(amount)}") }
    add_switches(edit text, @switches)
    text
  }
}

fn signed(amount: F64) -> Text {
  if amount > 0.0 { "+{amount}" } else { "{amount}" }
}

fn add_switches(edit text: Text, switches: [Switch]) {
  for switch in switches {
    text.add("\n  switched \"{switch.name}\": {switch.before} -> {switch.after}")
  }
}

// Why there's no report.
pub type Problem = before(Fault) | after(Fault) | change_too_large

Problem is Shown {
  fn text(self) -> Text {
    match self {
      :before(fault) => "before the change, {fault}"
      :after(fault) => "after the change, {fault}"
      :change_too_large => "the change, or one cause's part of it, is too large for a float"
    }
  }
}

// Why a formula that has a report has no steady one.
pub type Refusal =
  // An input for this cause wasn't made by `traced_input` or `traced_between`.
  | not_traced(Text)
  // The rest are for trouble that lies between the old and the new values.
  | no_value(Fault)
  | unbounded
  | inaccurate

Refusal is Shown {
  fn text(self) -> Text {
    match self {
      :not_traced(cause) => "a steady split needs every input traced, and one for \"{cause}\" isn't"
      :no_value(fault) => "between the old and the new values, {fault}"
      :unbounded => "between the old and the new values, the result or a part of it has no bound"
      :inaccurate => "between the old and the new values, the steady split can't reach its accuracy"
    }
  }
}
