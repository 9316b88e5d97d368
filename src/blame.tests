import ./helpers { damage, damaged_stripe, failure, shelf_failure }
import ./reference

// Tries every subset of faults that end in a loss, and returns the positions of the one that's
// blamed. The shelves hold drives 0 to 2, 3 and 4, and 5 and 6. A rebuild takes 1.
fn blamed(parity: Int, faults: [Fault]) -> List<Int> {
  model = Model {
    ..reference.busy_shelves(),
    parity,
    stripes: 100,
    rebuild_time: 1.0,
    scrub_interval: 100.0,
  }

  var history = History.new(model)
  for at, fault in faults {
    expect (history.apply(fault) is :lost(_)) == (at == faults.size - 1)
  }

  positions = List.filled_by(faults.size, at => at)
  subsets = List.filled_by(1 << faults.size, bits => positions.filter(at => (bits >> at) & 1 == 1))
  [only] = subsets.filter(
    subset => is_to_blame(subset.map(at => faults[at]), damaged_stripe, history)
  ) else panic("a loss is blamed on exactly one chain")
  only
}

test "shelves are blamed first, then failures and then damage" {
  expect blamed(2, [damage(1.0, 3), failure(1.1, 5), shelf_failure(1.2, 0)]) == [2]
  expect blamed(3, [damage(1.0, 3), failure(1.1, 6), failure(1.2, 5), shelf_failure(1.3, 0)])
    == [1, 3]
  expect blamed(3, [damage(1.0, 6), damage(1.1, 5), shelf_failure(1.2, 0)]) == [1, 2]
  expect blamed(2, [shelf_failure(1.0, 1), shelf_failure(1.1, 0)]) == [0, 1]
}

test "a shelf answers for a drive that was already down" {
  expect blamed(3, [failure(1.0, 0), shelf_failure(1.5, 0), failure(1.6, 3)]) == [1, 2]
}

test "a chain that fell short is blamed when its shelf's last drive goes" {
  last = each(failure(2.2, 0), damage(2.2, 0), shelf_failure(2.2, 0))
  expect blamed(3, [failure(1.0, 0), shelf_failure(1.5, 0), failure(2.1, 3), last]) == [1, 2]
}

test "a failure that has been rebuilt isn't blamed" {
  expect blamed(3, [failure(1.0, 3), shelf_failure(1.0, 2), failure(3.0, 3), shelf_failure(3.1, 0)])
    == [2, 3]
}
