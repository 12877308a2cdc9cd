// What a traced value keeps. The tests of what callers see are in tests/.

fn Value.tape(self) -> Tape { Tape.of(@as_trace()) }

test "a step that's used many times is kept once" {
  var value = traced_between("x", 1.0, 2.0)
  for _ in 0..200 { value = value.plus(value) }

  expect value.tape().steps.size == 201
}

test "steps that differ are kept apart, even if their ends are the same" {
  (x, y) = (traced_between("x", 0.0, 1.0), traced_between("y", 0.0, 1.0))
  expect x.pow(2.0).plus(x.pow(3.0)).plus(y.pow(2.0)).tape().steps.size == 7
}

test "only the causes that changed are on the tape" {
  value = traced_input("x", 1.0, 1e-30).times(traced_between("still", 2.0, 2.0)).max(fixed(1.0))
  expect value.tape().causes == ["x"]
}

test "a formula may be any number of steps deep" {
  var value = traced_between("x", 1.0, 2.0)
  for _ in 0..100_000 { value = value.plus(fixed(1.0)) }

  expect value.tape().steps.size == 100_002
}

test "an input that isn't traced is named" {
  (x, y) = (traced_between("x", 1.0, 2.0), between("y", 1.0, 2.0))
  value = each(y, x.plus(y.sqrt()), y.is_above(fixed(0.0), "on").choose(x, x))
  expect value.tape() fails :not_traced("y")
}
