// The steady split, which doesn't depend on how a formula is written. It needs the whole formula,
// so a value that's made from traced inputs keeps all of its steps.
part of changing

// Returns what `input` does, in a form that `steady_report` can follow.
pub fn traced_input(cause: Str, start: F64, change: F64) -> Value {
  input(cause, start, change).traced_as_input(cause)
}

// Returns what `between` does, in a form that `steady_report` can follow.
pub fn traced_between(cause: Str, before: F64, after: F64) -> Value {
  between(cause, before, after).traced_as_input(cause)
}

// Returns what `report` does, but with each cause credited for the effect that its own movement has
// at every instant, as all of the inputs move steadily from old to new. They all have to be traced.
pub fn Value.steady_report(self) -> Report fails Problem | Refusal {
  // All but the contributions is just what `report` gives, and what it refuses is refused.
  claim if succeeds {
    @report() returns plain
      and identical(result, Report { ..plain, contributions: result.contributions })
  }

  claim if succeeds {
    every _, amount in result.contributions { amount.is_finite() }
  }

  claim if succeeds { balance.adds_up(result.contributions, result.change) }
  claim if succeeds {
    every cause: Text {
      if @owes_nothing_to(cause) { (result.contributions.get(cause) else 0.0) == 0.0 }
    }
  }

  report = @report()
  tape = Tape.of(@as_trace())
  ledger = travel(tape, report.change)
  tally = Tally.of_parts(tape.causes, ledger.parts, ledger.gross)
  split = tally.into_split(report.change).listing(@split)
  total = split.change else fail Refusal.inaccurate
  if total != report.change { fail Refusal.inaccurate }
  proof balance.equal_totals_add_up(split.contributions, total, report.change)
  Report { ..report, contributions: split.contributions }
}

fn Value.traced_as_input(take self, cause: Str) -> Value {
  if @split.change is none {
    // An input that lacks an end has no value anywhere on the way.
    @trace = Trace.of(Ends { before: F64.nan(), after: F64.nan(), change: F64.nan() }, :constant)
  } else {
    @trace = Trace.of(@ends(), if @split.change == 0.0 { :constant } else { :input(cause) })
  }

  self
}

// Records the step that made this value.
fn Value.traced_as(take self, take origin: Origin) -> Value {
  @trace = Trace.of(@ends(), origin)
  self
}

fn Value.ends(self) -> Ends {
  Ends {
    before: @before.value() else F64.nan(),
    after: @after.value() else F64.nan(),
    change: @split.change else F64.nan(),
    blur: @plain.blur,
  }
}

// A value with no causes is a constant, and needs no steps.
fn Value.as_trace(self) -> Frozen<Trace> {
  if @trace is some(known) { return known }
  for cause, _ in @split.contributions { return Trace.of(@ends(), :untraced(cause)) }

  Trace.of(@ends(), :constant)
}

fn Condition.origin(self, if_true: Value, if_false: Value) -> Origin {
  (yes, no) = (if_true.as_trace(), if_false.as_trace())
  :choice(
    @gap.as_trace(),
    if @relation.holds_for(-1.0) { yes } else { no },
    if @relation.holds_for(0.0) { yes } else { no },
    if @relation.holds_for(1.0) { yes } else { no },
  )
}
