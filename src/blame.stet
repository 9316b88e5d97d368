// Which chain a loss is blamed on.
//
// A shelf can fail with more drives than a loss needs, so there may be several chains to choose
// from. The blame goes first to the shelves that are keeping drives down, oldest first, then to the
// drives that failed by themselves, oldest first, and then to the lost stripe's damage, in order of
// drive. It stops as soon as those hit more drives than the parity.
//
// A shelf answers for all of its drives, even one that was already down when it failed. So nothing
// else on that shelf is blamed, and the faults of a chain never share a drive.
import ./group { Stripe }
import ./history { Fault, History, Rebuild }
import ./pieces { Pieces }

// The caller has to know that the chain's damage was new, is in this stripe and wasn't repaired.
pub fn is_to_blame(chain: [Fault], stripe: Stripe, history: History) -> Bool {
  model = history.model
  var hit = Pieces.empty(), blamed = 0
  for by_shelf in [true, false] {
    for rebuild in history.rebuilds {
      if (rebuild.shelf is not none) != by_shelf or hit.has(rebuild.drive) { continue }
      if not chain.any(fault => started(fault, rebuild, model.rebuild_time)) { return false }
      if rebuild.shelf is some(shelf) {
        for drive in model.shelf_start(shelf)..model.shelf_start(shelf + 1) { hit.add(drive) }
      } else {
        hit.add(rebuild.drive)
      }

      blamed += 1
      if hit.count_with(Pieces.empty()) > model.parity { return blamed == chain.size }
    }
  }

  for drive in 0..model.width {
    if hit.has(drive) or not history.group.is_damaged(stripe, drive) { continue }
    if not chain.any(fault => fault.kind == :damage and fault.drive == drive) { return false }
    hit.add(drive)
    blamed += 1
    if hit.count_with(Pieces.empty()) > model.parity { return blamed == chain.size }
  }

  panic("a lost stripe has more bad pieces than its parity")
}

// The same drive or shelf may have failed at other times too.
fn started(fault: Fault, rebuild: Rebuild, rebuild_time: F64) -> Bool {
  rebuild.ends == fault.time + rebuild_time and match fault.kind {
    :failure => rebuild.shelf is none and rebuild.drive == fault.drive
    :damage => false
    :shelf_failure => rebuild.shelf == fault.shelf
  }
}
