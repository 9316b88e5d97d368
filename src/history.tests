// A rebuild takes 1, and there's a scrub at 10, 20 and so on.
fn new_history(parity: Int, scrub_interval: F64 = 10.0) -> History {
  History.new(Model {
    width: 6,
    parity,
    stripes: 100,
    failure_rate: 1.0,
    damage_rate: 1.0,
    rebuild_time: 1.0,
    scrub_interval,
    years: 100.0,
  })
}

fn failure(time: F64, drive: Drive) -> Fault { Fault { time, kind: :failure, drive } }

fn damage(time: F64, drive: Drive) -> Fault { Fault { time, kind: :damage, drive, stripe: 7 } }

fn lost(stripe: Stripe, missing: Int, damaged: Int, last: FaultKind) -> Outcome {
  :lost(Loss { stripe, cause: Cause { missing, damaged, last } })
}

// Returns what the last fault did, and expects that the others were survived.
fn play(take history: History, faults: [Fault]) -> Outcome {
  var played = history
  for fault in faults[..faults.size - 1] { expect played.apply(fault) == :survived }
  played.apply(faults[faults.size - 1])
}

test "a second failure loses data only until the rebuild ends" {
  expect play(new_history(1), [failure(2.0, 0), failure(2.9, 1)]) == lost(0, 1, 0, :failure)
  expect play(new_history(1), [failure(2.0, 0), failure(3.0, 1)]) == :survived
}

test "rebuilds run side by side" {
  faults = [failure(2.0, 0), failure(2.5, 1), failure(3.1, 2), failure(3.6, 3), failure(3.7, 4)]
  expect play(new_history(2), faults) == lost(0, 2, 0, :failure)
}

test "damage lies hidden until a failure needs the piece, unless a scrub comes first" {
  expect play(new_history(1), [damage(31.0, 0), failure(39.9, 1)]) == lost(7, 0, 1, :failure)
  expect play(new_history(1), [damage(39.9, 0), failure(40.0, 1)]) == :survived
  expect play(new_history(1, F64.infinity()), [damage(1.0, 0), failure(99.0, 1)])
    == lost(7, 0, 1, :failure)
}

test "damage can be the last fault" {
  expect play(new_history(0), [damage(1.0, 0)]) == lost(7, 0, 0, :damage)
  expect play(new_history(2), [damage(1.0, 0), failure(2.0, 1), damage(2.5, 2)])
    == lost(7, 1, 1, :damage)
}

test "a finished rebuild repairs the damage on other drives" {
  var history = new_history(2)
  for fault in [damage(1.0, 0), failure(2.0, 1), failure(4.0, 2), failure(4.5, 3)] {
    expect history.apply(fault) == :survived
  }

  expect history.last_repair == 3.0
}

test "a piece can't go bad twice" {
  expect play(new_history(1), [failure(2.0, 0), failure(2.5, 0)]) == :no_change
  expect play(new_history(1), [failure(2.0, 0), damage(2.5, 0)]) == :no_change
  expect play(new_history(1), [damage(2.0, 0), damage(2.5, 0)]) == :no_change
}

test "a restart forgets everything" {
  var history = new_history(2)
  for fault in [damage(51.0, 0), failure(52.0, 1), failure(52.5, 2)] { _ = history.apply(fault) }
  history.restart()
  expect history == new_history(2)
}
