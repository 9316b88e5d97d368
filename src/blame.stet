// Which chain a loss is blamed on.
//
// A shelf can fail with more drives than a loss needs, so there may be several chains to choose
// from. The blame goes first to the shelves that are keeping drives down, oldest first, then to the
// drives that failed by themselves, oldest first, and then to the lost stripe's damage, in order of
// drive. It stops as soon as those hit more drives than the parity.
//
// A shelf answers for all of its drives, even one that was already down when it failed. So nothing
// else on that shelf is blamed, and the faults of a chain never share a drive.
import ./group { Stripe }
import ./history { Fault, FaultKind, History, Rebuild }
import ./model { Model }
import ./pieces { Pieces }

// The caller has to know that the chain's damage was new, is in this stripe and wasn't repaired.
pub fn is_to_blame(chain: [Fault], stripe: Stripe, history: History) -> Bool {
  model = history.model
  var hit = Pieces.empty(), blamed = 0
  for kind in [FaultKind.shelf_failure, :failure] {
    for rebuild in history.rebuilds {
      if rebuild.started_by != kind or hit.has(rebuild.drive) { continue }
      fault = chain.first_where(fault => started(fault, rebuild, model)) else return false
      if kind == :shelf_failure {
        for drive in model.shelf_start(fault.shelf)..model.shelf_start(fault.shelf + 1) {
          hit.add(drive)
        }
      } else {
        hit.add(rebuild.drive)
      }

      blamed += 1
      if hit.count() > model.parity { return blamed == chain.size }
    }
  }

  for drive in 0..model.width {
    if hit.has(drive) or not history.group.is_damaged(stripe, drive) { continue }
    if not chain.any(fault => fault.kind == :damage and fault.drive == drive) { return false }
    hit.add(drive)
    blamed += 1
    if hit.count() > model.parity { return blamed == chain.size }
  }

  panic("a lost stripe has more bad pieces than its parity")
}

// The same drive or shelf may have failed at other times too.
fn started(fault: Fault, rebuild: Rebuild, model: Model) -> Bool {
  if fault.kind != rebuild.started_by or rebuild.ends != fault.time + model.rebuild_time {
    return false
  }

  if fault.kind == :shelf_failure {
    model.is_on_shelf(rebuild.drive, fault.shelf)
  } else {
    rebuild.drive == fault.drive
  }
}
