// These drives are at the edges of the packed words. With so few, faults often overlap.
table TestDrive | number: Drive {
  first         | 0
  end_of_word   | 63
  start_of_word | 64
  middle        | 130
  last          | 255
}

type TestStripe = Int where 0 <= it < 3
type TestParity = Int where 0 <= it < 5
type Step = failure(TestDrive) | damage(TestStripe, TestDrive) | rebuild(TestDrive) | scrub

// Returns the stripe that's lost, if any is.
fn Group.fail_drive(edit self, drive: Drive) -> Stripe? {
  @mark_missing(drive)
  @worst_loss()?.stripe
}

test "a group agrees with plain lists of its bad pieces" (parity: TestParity, steps: List<Step>) {
  var group = Group.new(parity), missing = Set<TestDrive>(), damaged = Set<(Int, TestDrive)>()
  for step in steps {
    var lost: Stripe? = none
    match step {
      :failure(drive) => {
        lost = group.fail_drive(drive.number)
        missing.add(drive)
      }
      :damage(stripe, drive) => {
        if group.damage_piece(stripe, drive.number) { lost = stripe }
        damaged.add((stripe, drive))
      }
      :rebuild(drive) => {
        group.finish_rebuild(drive.number)
        missing.swap_remove(drive)
        damaged.clear()
      }
      :scrub => {
        group.scrub()
        damaged.clear()
      }
    }

    bad_counts = List.filled_by(3, stripe => {
      TestDrive.all.count(drive => missing.has(drive) or damaged.has((stripe, drive)))
    })

    expect group.missing_count() == missing.size
    if lost is some(stripe) {
      expect bad_counts[stripe] == parity + 1
      return
    }

    expect bad_counts.all(count => count <= parity)
  }
}

test "damage in different stripes doesn't add up" {
  var group = Group.new(1)
  expect not group.damage_piece(7, 0) and not group.damage_piece(8, 1)
  expect group.damage_piece(8, 2)
}

test "a piece that's both damaged and missing counts once" {
  var group = Group.new(1)
  expect not group.damage_piece(7, 3)
  expect group.fail_drive(3) is none
  expect group.fail_drive(4) is not none
}

test "a failure is blamed on the stripe that was damaged first" {
  var group = Group.new(1)
  expect not group.damage_piece(9, 0) and not group.damage_piece(2, 1)
  expect group.fail_drive(2) == 9
}
