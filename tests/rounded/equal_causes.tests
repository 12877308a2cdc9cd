// Which cause gets a missing cent doesn't depend on how the formula is written.
import changing { Value, fixed, traced_between, traced_input }
import random
import ../helpers/rounding { added, checked, shares }
import ../helpers/tier_styles { Style, Tier, price }

test "of two causes that are tied, the larger moves, and then the first by name" {
  expect shares(added(0.0, [1.003, 7.003, 2.003]), 2) == [1.0, 7.01, 2.0]
  expect shares(added(0.0, [-1.003, -7.003, -2.003]), 2) == [-1.0, -7.01, -2.0]
  expect shares(added(0.0, [1.003, 1.003, 1.003]), 2) == [1.01, 1.0, 1.0]
  expect shares(added(0.0, [1.005, 1.005]), 2) == [1.0, 1.01]
}

test "a difference that's more than noise isn't a tie" {
  expect shares(added(0.0, [7.003, 1.0030001]), 2) == [7.0, 1.01]
  expect shares(added(9e12, [7.003, 1.0031]), 2) == [7.0, 1.01]
}

test "equal causes are rounded alike in any order, whatever noise each has" (seed: u32) {
  var rng = random.new(seed)
  (start, end) = (F64(1 + rng.below(300)) / 100.0, F64(1 + rng.below(300)) / 100.0)
  (a, b) = (traced_between("a", start, end), traced_between("b", start, end))
  c = traced_between("c", start, end)
  check_rounded_alike([
    a.times(b).times(c),
    c.times(b.times(a)),
    b.ln().plus(c.ln()).exp().times(a),
  ])
  check_rounded_alike([
    a.times(b),
    b.times(a),
    b.ln().plus(a.ln()).exp(),
    b.over(fixed(1.0).over(a)),
  ])
}

test "every style of a tiered price in round numbers is rounded alike" (seed: u32) {
  var rng = random.new(seed)
  tiers = List.filled_by(3, i => {
    rate = traced_input("rate {i}", F64(30 + rng.below(5)) / 100.0, F64(rng.below(5) - 2) / 100.0)
    Tier { floor: fixed(100.0 * F64(i)), rate }
  })

  usage = traced_between("usage", 10.0 * F64(rng.below(30)), 10.0 * F64(rng.below(30)))
  check_rounded_alike(Style.all.map(style => price(edit rng, style, usage, tiers)))
}

// An old or a new value that's at a half goes by its own digits, so noise does decide those.
fn check_rounded_alike(forms: [Value]) {
  reports = forms.map(form => form.steady_report())
  for decimals in 0..=6 {
    ends = [reports[0].before, reports[0].after].map(end => end.abs() * 10.0.powi(decimals))
    if ends.any(end => (end - end.floor()).is_near(0.5, 1e-6)) { continue }
    expected = checked(reports[0], decimals).contributions
    for report in reports { expect checked(report, decimals).contributions == expected }
  }
}
