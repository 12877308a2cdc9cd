// Goes the whole way from the old inputs to the new ones, to find a formula's steady split.
//
// The way is cut at each instant where the formula may stop being smooth. A stretch between two of
// those is swept in two parts, each from the frame at its own end, and each instant is leaped.
import ../report { Refusal }
import ./leap { Place, Shore, leap }
import ./ledger { Ledger }
import ./sampling/frame { Frame }
import ./sampling/sample { Sample }
import ./sweep { Budget, sweep }
import ./tape { Tape }

// An instant that's still to be reached, and how far it is from the one before it.
data Station { behind: Frame, ahead: Frame, length: F64 }

fn Station.at(tape: Tape, frame: Frame, distance: F64, length: F64) -> Station {
  Station {
    behind: frame.moved(tape, distance, -1.0),
    ahead: frame.moved(tape, distance, 1.0),
    length,
  }
}

// Where the two parts of a stretch meet. Their frames round differently, so it's not at a round
// fraction, where switches tend to be.
const meeting = 0.4871390216

// Returns parts that add up to `change`, within their accuracy.
pub fn travel(tape: Tape, change: F64) -> Ledger fails Refusal {
  var ledger = Ledger(tape.causes.size), budget = Budget.of(tape), frame = Frame.at_start(tape)
  var shore = Shore.at(frame.sample(tape, 0.0)), place = Place.start
  end = Frame.at_end(tape)
  var stations: List<Station> = [Station { behind: end, ahead: end, length: 1.0 }]
  while stations.pop() is some(next) {
    first = match sweep(tape, frame, meeting * next.length, edit budget) {
      :done(swept) => swept
      :event(distance) => {
        stations.push(Station { ..next, length: next.length - distance })
        stations.push(Station.at(tape, frame, distance, distance))
        continue
      }
    }

    second = match sweep(tape, next.behind, (1.0 - meeting) * next.length, edit budget) {
      :done(swept) => swept
      :event(distance) => {
        found = Station.at(tape, next.behind, distance, next.length - distance)
        stations.push(Station { ..next, length: distance })
        stations.push(found)
        continue
      }
    }

    leap(tape, shore, first.shore(), place, edit ledger)
    ledger.add(first.ledger)
    join(tape, first.far.sample, second.far.sample, edit ledger)
    ledger.add(second.ledger)
    (frame, shore, place) = (next.ahead, second.shore(), Place.on_the_way)
  }

  leap(tape, shore, Shore.at(end.sample(tape, 0.0)), :end, edit ledger)
  if not ledger.is_accurate(change) { fail Refusal.inaccurate }
  ledger
}

// A step that's within rounding of zero can have one sign in each frame. That's a switch like any
// other, but a divisor that crosses zero there can't be followed.
fn join(tape: Tape, first: Sample, second: Sample, edit ledger: Ledger) fails Refusal {
  var is_switch = false
  for watch in tape.watches {
    (a, b) = (first.spots[watch.step].value.sign(), second.spots[watch.step].value.sign())
    if not first.is_followed[watch.owner] or a == b { continue }
    if watch.kind == :singular and a == -b { fail Refusal.inaccurate }
    if watch.kind == :gap { is_switch = true }
  }

  if not is_switch { return }
  before = Shore.at(Sample { ..first, distance: 0.0 })
  leap(tape, before, Shore.at(Sample { ..second, distance: 0.0 }), :on_the_way, edit ledger)
}
