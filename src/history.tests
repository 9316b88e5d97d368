import ./helpers { damage, damaged_stripe, failure, shelf_failure }

// A rebuild takes 1, and there's a scrub at 10, 20 and so on.
fn new_history(parity: Int, scrub_interval: F64 = 10.0) -> History {
  History.new(Model {
    width: 6,
    parity,
    stripes: 100,
    failure_rate: 1.0,
    damage_rate: 1.0,
    rebuild_time: 1.0,
    scrub_interval,
    years: 100.0,
  })
}

fn lost(
  stripe: Stripe,
  missing: Int,
  damaged: Int,
  last: FaultKind,
  is_after_shelf: Bool = false,
) -> Outcome {
  :lost(Loss { stripe, cause: Cause { missing, damaged, last, is_after_shelf } })
}

// Returns what the last fault did, and expects that the others were survived.
fn play(take history: History, faults: [Fault]) -> Outcome {
  var played = history
  for fault in faults[..faults.size - 1] { expect played.apply(fault) == :survived }
  played.apply(faults[faults.size - 1])
}

test "a second failure loses data only until the rebuild ends" {
  expect play(new_history(1), [failure(2.0, 0), failure(2.9, 1)]) == lost(0, 1, 0, :failure)
  expect play(new_history(1), [failure(2.0, 0), failure(3.0, 1)]) == :survived
}

test "rebuilds run side by side" {
  faults = [failure(2.0, 0), failure(2.5, 1), failure(3.1, 2), failure(3.6, 3), failure(3.7, 4)]
  expect play(new_history(2), faults) == lost(0, 2, 0, :failure)
}

test "damage lies hidden until a failure needs the piece, unless a scrub comes first" {
  expect play(new_history(1), [damage(31.0, 0), failure(39.9, 1)])
    == lost(damaged_stripe, 0, 1, :failure)
  expect play(new_history(1), [damage(39.9, 0), failure(40.0, 1)]) == :survived
  expect play(new_history(1, F64.infinity()), [damage(1.0, 0), failure(99.0, 1)])
    == lost(damaged_stripe, 0, 1, :failure)
}

test "damage can be the last fault" {
  expect play(new_history(0), [damage(1.0, 0)]) == lost(damaged_stripe, 0, 0, :damage)
  expect play(new_history(2), [damage(1.0, 0), failure(2.0, 1), damage(2.5, 2)])
    == lost(damaged_stripe, 1, 1, :damage)
}

test "a finished rebuild repairs the damage on other drives" {
  var history = new_history(2)
  for fault in [damage(1.0, 0), failure(2.0, 1), failure(4.0, 2), failure(4.5, 3)] {
    expect history.apply(fault) == :survived
  }

  expect history.last_repair == 3.0
}

test "a piece can't go bad twice" {
  expect play(new_history(1), [failure(2.0, 0), failure(2.5, 0)]) == :no_change
  expect play(new_history(1), [failure(2.0, 0), damage(2.5, 0)]) == :no_change
  expect play(new_history(1), [damage(2.0, 0), damage(2.5, 0)]) == :no_change
}

test "a restart forgets everything" {
  var history = new_history(2)
  for fault in [damage(51.0, 0), failure(52.0, 1), failure(52.5, 2)] { _ = history.apply(fault) }
  history.restart()
  expect history == new_history(2)
}

test "the latest repair is remembered, whether it was a scrub or a rebuild" {
  (failed, repaired) = each((8.5, 10.0), (9.5, 10.5))
  var history = new_history(2)
  for fault in [failure(failed, 0), damage(11.0, 1)] { expect history.apply(fault) == :survived }
  expect history.last_repair == repaired
}

// Time goes in whole steps here, so faults often tie with each other and with repairs.
type Wait = Int where 0 <= it <= 9
type Few = Int where 0 <= it < 4
type DriveFault = FaultKind where it != :shelf_failure
data Step { wait: Wait, kind: DriveFault, drive: Few, stripe: Few }

test "a history agrees with a clock that ticks" (
  parity: Few,
  rebuild: Wait,
  scrub: Wait,
  steps: List<Step>,
) {
  drives = [0, 64, 191, 255]
  var history = History.new(Model {
    ..new_history(parity).model,
    width: 256,
    rebuild_time: F64(rebuild + 1),
    scrub_interval: if scrub == 0 { F64.infinity() } else { F64(3 * scrub) },
  })

  var now = 0, last_repair = 0, ticks_left = [0; 4], damaged = Set<(Int, Int)>()
  for step in steps {
    for _ in 0..step.wait {
      now += 1
      if ticks_left.has(1) or (scrub > 0 and now % (3 * scrub) == 0) {
        damaged.clear()
        last_repair = now
      }

      for edit left in ticks_left { left = max(left - 1, 0) }
    }

    Step { kind, drive, stripe, .. } = step
    outcome = history.apply(Fault { time: F64(now), kind, drive: drives[drive], stripe })
    expect history.last_repair == F64(last_repair)
    if ticks_left[drive] > 0 or (kind == :damage and damaged.has((stripe, drive))) {
      expect outcome == :no_change
      continue
    }

    missing = ticks_left.count(left => left > 0)
    if kind == :failure { ticks_left[drive] = rebuild + 1 } else { damaged.add((stripe, drive)) }

    bad_counts = List.filled_by(4, row => {
      [0, 1, 2, 3].count(column => ticks_left[column] > 0 or damaged.has((row, column)))
    })

    if outcome is :lost(loss) {
      expect bad_counts[loss.stripe] == parity + 1
      expect loss.cause == Cause { missing, damaged: parity - missing, last: kind }
      history.restart()
      (now, last_repair, ticks_left) = (0, 0, [0; 4])
      damaged.clear()
    } else {
      expect outcome == :survived and bad_counts.all(count => count <= parity)
    }
  }
}

test "the widest stripe is lost by its last piece, and no sooner" {
  history = History.new(Model { ..new_history(0).model, width: 256, parity: 255 })
  faults = List.filled_by(256, drive => if drive % 2 == 0 {
    failure(1.0, drive)
  } else {
    damage(1.0, drive)
  })

  expect play(history, faults) == lost(damaged_stripe, 128, 127, :damage)
}

// The shelves hold drives 0 to 3, 4 to 6 and 7 to 9.
fn shelved(parity: Int) -> History {
  History.new(Model { ..new_history(0).model, width: 10, parity, shelves: 3, shelf_rate: 1.0 })
}

test "a shelf takes all of its own drives, and no others" {
  (shelf, start, end) = each((u8(0), 0, 4), (1, 4, 7), (2, 7, 10))
  var history = shelved(4)
  expect history.apply(shelf_failure(1.0, shelf)) == :survived
  for drive in 0..256 {
    expect history.group.is_missing(drive) == (start <= drive < end)
  }

  expect play(shelved(end - start - 1), [shelf_failure(1.0, shelf)])
    == lost(0, 0, 0, :shelf_failure)
}

test "a drive that's already down keeps its rebuild's end when its shelf fails" {
  faults = [failure(2.0, 4), shelf_failure(2.5, 1)]
  expect play(shelved(3), faults + [failure(2.9, 0)]) == lost(0, 3, 0, :failure, true)
  expect play(shelved(3), faults + [failure(3.0, 0)]) == :survived
  expect play(shelved(3), faults + [shelf_failure(2.9, 1)]) == :no_change
  expect play(shelved(3), faults + [shelf_failure(3.0, 1)]) == :survived
}

test "a shelf that finds all of its drives down isn't named in the cause" {
  var history = shelved(3)
  for drive in 4..7 { expect history.apply(failure(2.0, drive)) == :survived }
  expect history.apply(shelf_failure(2.1, 1)) == :no_change
  expect history.apply(failure(2.2, 0)) == lost(0, 3, 0, :failure)
}

test "a shelf's loss names the worst stripe's damage on the drives that still work" {
  elsewhere = Fault { ..damage(1.0, 9), stripe: 3 }
  faults = [elsewhere, damage(1.0, 0), damage(1.0, 1), damage(1.0, 4), shelf_failure(2.0, 1)]
  expect play(shelved(3), faults) == lost(damaged_stripe, 0, 2, :shelf_failure)
  expect play(shelved(3), [damage(1.0, 4), shelf_failure(2.0, 1)]) == :survived
}

test "a shelf's loss names no damage if the missing drives were enough" {
  expect play(shelved(3), [damage(1.0, 0), failure(1.5, 1), shelf_failure(2.0, 1)])
    == lost(0, 1, 0, :shelf_failure)
  expect play(shelved(5), [damage(1.0, 0), shelf_failure(1.5, 2), shelf_failure(2.0, 1)])
    == lost(0, 3, 0, :shelf_failure, true)
}

type Seven = Int where 0 <= it < 7
data ShelfStep { wait: Few, kind: FaultKind, drive: Seven, stripe: Few }

test "a history with shelves agrees with a clock that ticks" (
  parity: Seven,
  rebuild: Wait,
  steps: List<ShelfStep>,
) {
  shelf_of: [u8; 7] = [0, 0, 0, 1, 1, 2, 2]
  drives = List.filled_by(7, drive => drive)
  var history =
    History.new(Model { ..shelved(parity).model, width: 7, rebuild_time: F64(rebuild + 1) })

  var now = 0, ticks_left = [0; 7], by_shelf = [false; 7], damaged = Set<(Int, Int)>()
  for step in steps {
    for _ in 0..step.wait {
      now += 1
      if ticks_left.has(1) or now % 10 == 0 { damaged.clear() }
      for edit left in ticks_left { left = max(left - 1, 0) }
    }

    ShelfStep { kind, drive, stripe, .. } = step
    outcome = history.apply(Fault { time: F64(now), kind, drive, stripe, shelf: shelf_of[drive] })
    was_down = drives.filter(other => ticks_left[other] > 0)
    is_after_shelf = was_down.any(other => by_shelf[other])
    hit = drives.filter(
      other => not was_down.has(other) and match kind {
        :failure => other == drive
        :damage => other == drive and not damaged.has((stripe, drive))
        :shelf_failure => shelf_of[other] == shelf_of[drive]
      }
    )

    for other in hit {
      if kind == :damage {
        damaged.add((stripe, other))
      } else {
        (ticks_left[other], by_shelf[other]) = (rebuild + 1, kind == :shelf_failure)
      }
    }

    down = ticks_left.count(left => left > 0)
    hidden = List.filled_by(4, row => {
      drives.count(other => ticks_left[other] == 0 and damaged.has((row, other)))
    })

    worst = hidden.max() else panic("there are four stripes")
    if down + worst <= parity {
      expect outcome == if hit.is_empty() { :no_change } else { :survived }
      continue
    }

    :lost(loss) = outcome else panic("a loss was missed")
    named = if down > parity { 0 } else if kind == :damage { worst - 1 } else { worst }
    expect down + hidden[loss.stripe] > parity
    expect loss.cause
      == Cause { missing: was_down.size, damaged: named, last: kind, is_after_shelf }
    history.restart()
    (now, ticks_left) = (0, [0; 7])
    damaged.clear()
  }
}

test "the last of 256 shelves takes the last drive" {
  var history = History.new(Model { ..shelved(1).model, width: 256, shelves: 256 })
  expect history.apply(shelf_failure(1.0, 255)) == :survived
  expect history.group.is_missing(255) and history.group.missing_count() == 1
}
