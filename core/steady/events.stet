// Finds the instants at which a formula may stop being smooth, so that no panel has to span one.
import ./sampling/frame { Frame }
import ./sampling/sample { Sample }
import ./sampling/spot { Spot, spot_margin }
import ./tape { Tape, Watch }

// Work on a stretch stops if it meets such an instant, and gives that instant's distance.
pub type Progress<T> = done(T) | event(F64)

// Returns the distance of such an instant between two samples, if they show that there is one.
// Inner steps are looked at first, since an outer one may only be following them.
pub fn find_event(tape: Tape, frame: Frame, inner: Sample, outer: Sample) -> F64? {
  span = frame.direction * (outer.distance - inner.distance)
  for watch in tape.watches {
    if not (inner.is_followed[watch.owner] and outer.is_followed[watch.owner]) { continue }
    (a, b) = (inner.spots[watch.step], outer.spots[watch.step])
    is_event = match watch.kind {
      :exponent => peaks(a, b, span)
      _ if a.value.sign() != b.value.sign() => true
      :singular => dips(a, b, span)
      :gap => dips(a, b, span) and not is_faint(a) and not is_faint(b)
    }

    if is_event { return locate(tape, frame, watch, inner, outer) }
  }

  if inner.answer().has_value() { none } else { inner.distance }
}

// Returns the distance at which a step goes from one side of zero to the other, if one does.
pub fn find_sign_change(tape: Tape, frame: Frame, inner: Sample, outer: Sample) -> F64? {
  changed = try tape.watches.first_where(watch => {
    (a, b) = (inner.spots[watch.step], outer.spots[watch.step])
    watch.kind != :exponent
      and inner.is_followed[watch.owner]
      and a.value.sign() * b.value.sign() < 0.0
      and not (is_faint(a) and is_faint(b))
  })

  locate(tape, frame, changed, inner, outer)
}

// A sample makes a gap zero within `spot_margin` errors. One that's not far past that is only just
// leaving a tie, and its pace is mostly rounding too.
const faint_margin = 16.0 * spot_margin

fn is_faint(gap: Spot) -> Bool { gap.value.abs() <= faint_margin * gap.error }

// Whether a step heads for zero and turns back, steeply enough that it may have got there. It takes
// `span` of the way to get from a to b.
fn dips(a: Spot, b: Spot, span: F64) -> Bool {
  reach = 2.0 * span * a.value.sign()
  a.value != 0.0 and -a.pace * reach >= a.value.abs() and b.pace * reach >= b.value.abs()
}

// Whether an exponent rises and turns back so steeply that its peak could hide between samples.
fn peaks(a: Spot, b: Spot, span: F64) -> Bool { a.pace * span >= 0.5 and -b.pace * span >= 0.5 }

// Halves the stretch down to adjacent floats. A step that has no sign at one end is followed from
// the other, and one that dips is followed until it turns or crosses zero.
fn locate(tape: Tape, frame: Frame, watch: Watch, inner: Sample, outer: Sample) -> F64 {
  (from, to) = if outer.spots[watch.step].value == 0.0 { (inner, outer) } else { (outer, inner) }
  side = from.spots[watch.step].value.sign()
  is_dip = to.spots[watch.step].value.sign() == side
  heading = frame.direction * (to.distance - from.distance).sign()
  var short = from.distance, past = to.distance
  loop {
    middle = (short + past) / 2.0
    if middle == short or middle == past { return past }
    spot = frame.spot(tape, middle, watch.step)
    is_closing = side * heading * spot.pace < 0.0
    is_short = if watch.kind == :exponent {
      heading * spot.pace > 0.0
    } else if spot.value == 0.0 {
      is_closing
    } else {
      side * spot.value > 0.0 and (is_closing or not is_dip)
    }

    if is_short { short = middle } else { past = middle }
  }
}
