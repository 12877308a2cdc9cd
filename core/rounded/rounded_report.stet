// A report of either split, in a fixed number of decimals.
part of report

// Each figure is the float nearest to what's printed.
pub type RoundedReport {
  pub readonly decimals: Decimals,
  pub readonly before: F64,
  pub readonly after: F64,
  pub readonly change: F64,
  pub readonly contributions: Map<Text, F64>,
  pub readonly switches: List<Switch>,
}

// Each figure is a whole number of units of the last decimal. In those, the change is exactly the
// new value less the old one, and exactly the sum of the contributions.
pub spec fn RoundedReport.adds_up(self) -> Bool {
  any before: Units {
    any after: Units {
      any shares: Map<Text, Units> { @adds_up_as(before, after, shares) }
    }
  }
}

spec fn RoundedReport.adds_up_as(
  self,
  before: Units,
  after: Units,
  shares: Map<Text, Units>,
) -> Bool {
  change = Units.of(after - before) else return false
  @before == figure_of(before, @decimals)
    and @after == figure_of(after, @decimals)
    and @change == figure_of(change, @decimals)
    and shares.values().sum() == change
    and (every cause: Text { shares.has(cause) == @contributions.has(cause) })
    and every cause, units in shares { @contributions[cause] == figure_of(units, @decimals) }
}

RoundedReport is Equal

RoundedReport is Shown {
  fn text(self) -> Text {
    var text = "{@written(@before)} -> {@written(@after)} ({@signed(@change)})"
    for cause, amount in @contributions { text.add("\n  {cause}: {@signed(amount)}") }
    add_switches(edit text, @switches)
    text
  }
}

fn RoundedReport.written(self, figure: F64) -> Text { figure.to_fixed(@decimals) }

fn RoundedReport.signed(self, amount: F64) -> Text {
  if amount > 0.0 { "+{@written(amount)}" } else { @written(amount) }
}

// Returns this report in 0 to 6 decimals. The old and the new value go to the nearest, and the
// change is their difference. The contributions add up to exactly that, and each is within one in
// the last decimal of what it was.
pub fn Report.rounded(self, decimals: Int) -> RoundedReport fails RoundingProblem {
  claim (fails :decimals_out_of_range(decimals)) == not (0 <= decimals <= 6)
  claim if succeeds {
    result.decimals == decimals and identical(result.switches, @switches)
  }

  claim if succeeds { result.contributions.keys() == @contributions.keys() }

  // A cause that contributed nothing still has nothing, and no other changes its sign.
  claim if succeeds {
    every cause, amount in @contributions {
      (if result.contributions[cause] > 0.0 { amount > 0.0 })
        and (if result.contributions[cause] < 0.0 { amount < 0.0 })
        and (if amount == 0.0 { identical(result.contributions[cause], 0.0) })
    }
  }

  claim if succeeds { result.adds_up() }

  places = Decimals.of(decimals) else fail RoundingProblem.decimals_out_of_range(decimals)
  (before, after) = (nearest(@before, places), nearest(@after, places))
  change = Units.of(after - before) else fail RoundingProblem.too_many_digits
  shares = apportion(@contributions, change, places, @noise(places))
  var contributions = copy @contributions
  for cause, edit amount in contributions { amount = figure_of(shares[cause], places) }

  prove every cause, units in shares { contributions[cause] == figure_of(units, places) }
  rounded = RoundedReport {
    decimals: places,
    before: figure_of(before, places),
    after: figure_of(after, places),
    change: figure_of(change, places),
    contributions,
    switches: @switches,
  }

  prove rounded.adds_up_as(before, after, shares)
  rounded
}

// Returns how far floats may have put a figure off. That's generous, since a long formula gathers
// many roundings, but it's never more than a sliver of the last decimal.
fn Report.noise(self, decimals: Decimals) -> F64 {
  var largest = max(@before.abs(), @after.abs())
  for _, amount in @contributions { largest = max(largest, amount.abs()) }

  min(largest / 1e12, figure_of(1, decimals) / 1024.0)
}
