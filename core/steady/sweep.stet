// Adds up each cause's pace over a stretch of the way, panel by panel. A panel is halved until two
// rules agree on it, and its parts add up to what the result really does there.
import ../report { Refusal }
import ../value/floats { largest_size }
import ./approach { Approach, Look, approach, first_look }
import ./events { Progress, find_event }
import ./leap { Shore }
import ./ledger { Ledger }
import ./sampling/frame { Frame }
import ./sampling/reading { Reading }
import ./sampling/sample { Sample }
import ./tape { Tape }

// Gauss and Kronrod's 21 points, as far as the middle one. Each has its place in a panel, its
// weight, and its weight in the rougher rule that uses just ten of them.
const points = [
  (0.0021714184870959595, 0.005847319433685937, 0.0),
  (0.01304673574141414, 0.016279081153982362, 0.03333567215434407),
  (0.034921254322145885, 0.027377948287175997, 0.0),
  (0.06746831665550775, 0.03751983740545998, 0.0747256745752903),
  (0.10959113670679155, 0.0465627272918488, 0.0),
  (0.1602952158504878, 0.05469357940114882, 0.10954318125799102),
  (0.21862143266569767, 0.06174598813103292, 0.0),
  (0.2833023029353764, 0.06735460865573667, 0.13463335965499817),
  (0.3528035686492699, 0.07138796928853004, 0.0),
  (0.4255628305091844, 0.07386955245066924, 0.14776211235737644),
  (0.5, 0.07472277700145845, 0.0),
]

// No two points are then more than a 200th of the way apart.
const widest_panel = 1.0 / 16.0

// A panel is given up on once it's this fraction of its distance from the frame.
const narrowest_panel = 1e-11

// How far the two rules may differ, as a fraction of a cause's credits.
const tolerance = 1e-12

// A sum of every part gathers more rounding than one of them does.
const total_tolerance = 10.0 * tolerance

// Only the noise that comes of closing in on the frame is held against the answer. That's the noise
// within this part of the stretch.
const closing_part = 1.0 / 64.0

// How many more panels may be tried. It ends the work on a formula that swings without end.
pub type Budget { panels: Size }

pub fn Budget.of(tape: Tape) -> Budget { Budget { panels: 30_000 + 200 * tape.watches.size } }

fn Budget.spend(edit self) fails Refusal {
  if @panels == 0 { fail Refusal.inaccurate }
  @panels -= 1
}

// What the causes do on a stretch, the sample that's right beside its frame, and the one at its
// other end.
pub data Swept { ledger: Ledger, near: Sample, clear: Sample, far: Reading }

pub fn Swept.shore(self) -> Shore {
  Shore {
    near: @near,
    clear: @clear,
    far: @far.sample.answer(),
    credited: @ledger.total(),
    slack: total_tolerance * largest_size(@ledger.gross) + @ledger.noise + @far.paces.shift_error,
  }
}

// Sweeps the stretch between a frame's instant and the one that's `reach` from it. It works toward
// the frame, so the event that it finds first is the one that divides a longer stretch most evenly.
pub fn sweep(tape: Tape, origin: Frame, reach: F64, edit budget: Budget) -> Progress<Swept>
    fails Refusal {
  budget.spend()
  fitted = origin.fitted(tape, reach)
  far = fitted.reading(tape, reach)
  Look { frame, near: first, clear } = match first_look(tape, fitted, far.sample) {
    :done(look) => look
    :event(distance) => return :event(distance)
  }

  if not far.sample.answer().has_value() { return :event(reach) }
  Approach { near, tail } = approach(tape, frame, first, far)
  var ledger = Ledger { ..Ledger(tape.causes.size), formula_error: far.paces.formula_error }
  var outer = copy far

  // These are where the panels end that are still to do, from the frame outward.
  count = (reach / widest_panel).ceil().to_int_clamped(1, 16)
  var stops = List.filled_by(count, i => max(reach * F64(i) / F64(count), near.distance))
  while stops.last() is some(stop) {
    budget.spend()
    to = outer.sample.distance
    spread = Spread { from: stop, to, is_geometric: to < steep_part * reach and to > 4.0 * stop }
    panel = match Panel.of(tape, frame, spread, outer) {
      :done(panel) => panel
      :event(distance) => return :event(distance)
    }

    excess = panel.excess(ledger)
    if excess > 0.0 and to - stop > narrowest_panel * to {
      stops.push(spread.at(0.5))
      continue
    }

    formula_error = if to > closing_part * reach { panel.fine.noise } else { 0.0 }
    ledger.add(Ledger { ..panel.fine, doubt: excess, formula_error })
    outer = panel.inner
    _ = stops.pop()
  }

  ledger.add(tail)
  :done(Swept { ledger, near, clear, far })
}

// A stretch that's still unsettled this near to its frame is probably as steep as a root, which is
// smooth in the logarithm of the distance.
const steep_part = 1e-4

// How a panel's points are spread between two distances.
data Spread { from: F64, to: F64, is_geometric: Bool }

fn Spread.at(self, place: F64) -> F64 {
  if @is_geometric { @from * (@to / @from).pow(place) } else { @from + (@to - @from) * place }
}

// Returns how much of the way a point at this distance stands for, for each unit of its weight.
fn Spread.width_at(self, distance: F64) -> F64 {
  if @is_geometric { distance * (@to / @from).ln() } else { @to - @from }
}

// A stretch by both rules, the reading at its end nearer the frame, and how much of the result's
// rise its parts don't explain.
data Panel { fine: Ledger, rough: List<F64>, inner: Reading, unexplained: F64 }

fn Panel.of(tape: Tape, frame: Frame, spread: Spread, outer: Reading) -> Progress<Panel>
    fails Refusal {
  var fine = Ledger(tape.causes.size), rough = Ledger(tape.causes.size), last = copy outer.sample
  for i in 0..=20 {
    (edge, weight, rough_weight) = points[min(i, 20 - i)]
    distance = spread.at(if i < 10 { 1.0 - edge } else { edge })
    reading = frame.reading(tape, distance)
    if find_event(tape, frame, reading.sample, last) is some(found) { return :event(found) }
    if not reading.is_usable() { fail Refusal.inaccurate }
    width = spread.width_at(distance)
    fine.credit(reading.paces.by_cause, weight * width)
    rough.credit(reading.paces.by_cause, rough_weight * width)
    fine.noise += reading.paces.noise * weight * width
    last = take reading.sample
  }

  inner = frame.reading(tape, spread.from)
  if find_event(tape, frame, inner.sample, last) is some(found) { return :event(found) }
  rise = frame.direction * outer.sample.answer().above(inner.sample.answer())
  unexplained = (rise - fine.total()).abs() - (outer.paces.shift_error + inner.paces.shift_error)
  :done(Panel { fine, rough: rough.parts, inner, unexplained })
}

// Returns how far the panel is from being good enough to add to the ledger, or zero if it is.
fn Panel.excess(self, ledger: Ledger) -> F64 {
  scale = largest_size(ledger.gross) + largest_size(@fine.gross)
  var excess = max(@unexplained - total_tolerance * scale, 0.0)
  for cause, part in @fine.parts {
    allowed = tolerance * (ledger.gross[cause] + @fine.gross[cause]) + F64.epsilon() * scale
    excess = max(excess, (part - @rough[cause]).abs() - allowed)
  }

  max(excess - @fine.noise - F64.smallest_normal(), 0.0)
}
