// Checks a rounded report's text against rounding that's done by hand, digit by digit.
import changing { Report, RoundedReport, Value, between, fixed, sum }

// Returns a figure in units of its last decimal, cut off there, and the digits that were cut.
fn cut_off(figure: F64, decimals: Int) -> (Int, Text) {
  written = figure.without_exponent()
  (whole, fraction) = written.cut('.')
  digits = (fraction else "").pad_end(decimals + 1, '0')
  ("{whole}{digits[..decimals]}".to_int() else panic("it has few digits"), digits[decimals..])
}

pub fn by_hand(figure: F64, decimals: Int) -> Int {
  (units, rest) = cut_off(figure, decimals)
  if rest[0] < '5' { units } else if figure < 0.0 { units - 1 } else { units + 1 }
}

// Returns the lowest and the highest figure that a contribution may be given.
pub fn allowed(amount: F64, decimals: Int) -> (Int, Int) {
  (units, rest) = cut_off(amount, decimals)
  if amount == 0.0 { return (0, 0) }
  if rest.bytes.all(digit => digit == '0') { return (units - 1, units + 1) }
  if amount < 0.0 { (units - 1, units) } else { (units, units + 1) }
}

// Returns a printed figure in units, once it's been checked against the one that a program reads.
fn read_back(written: Str, figure: F64, decimals: Int) -> Int {
  expect written.to_float()?.bits() == figure.bits()
  expect written.cut('.').1?.size == if decimals == 0 { none } else { decimals }
  written.replace(".", "").to_int() else panic("it has only digits")
}

// Returns the rounded report, once its text has been checked against the rules of rounding.
pub fn checked(report: Report, decimals: Int) -> RoundedReport {
  rounded = report.rounded(decimals)
  expect rounded.contributions.keys() == report.contributions.keys()
  expect rounded.switches == report.switches

  text = "{rounded}"
  lines = text.lines()
  expect lines.size == 1 + report.contributions.size + report.switches.size
  top = lines[0].words().list()
  before = read_back(top[0], rounded.before, decimals)
  after = read_back(top[2], rounded.after, decimals)
  change = read_back(top[3].trim_prefix("(").trim_suffix(")"), rounded.change, decimals)
  expect before == by_hand(report.before, decimals) and after == by_hand(report.after, decimals)
  expect change == after - before

  var total = 0
  for i, cause in report.contributions.keys() {
    written = lines[1 + i].trim_prefix("  {cause}: ")
    units = read_back(written, rounded.contributions[cause], decimals)
    (low, high) = allowed(report.contributions[cause], decimals)
    expect low <= units <= high
    total += units
  }

  expect total == change
  rounded
}

// Returns a sum that starts at `start`, and whose causes a, b, c and so on add these amounts.
pub fn added(start: F64, amounts: [F64]) -> Value {
  parts = List.filled_by(amounts.size, i => between("{Char('a' + u8(i))}", 0.0, amounts[i]))
  fixed(start).plus(sum(parts))
}

pub fn shares(value: Value, decimals: Int) -> List<F64> {
  checked(value.report(), decimals).contributions.values()
}
