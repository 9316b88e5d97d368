// A group of drives as time passes. Faults are given to it in order, and it runs the rebuilds and
// scrubs that fall between them.
import ./group { Group, Stripe }
import ./model { Model, Shelf }
import ./pieces { Drive, max_width }

pub type FaultKind = failure | damage | shelf_failure

// A failure takes the drive's piece of every stripe, so its `stripe` is ignored. A shelf failure
// has only a `shelf`.
pub data Fault {
  time: F64,
  kind: FaultKind,
  shelf: Shelf = 0,  // It fits in the padding here, which keeps long chains quick to sort.
  drive: Drive = 0,
  stripe: Stripe = 0,
}

// How a stripe was lost. It had some missing and some damaged pieces, and then came one more fault.
pub data Cause {
  missing: Int,
  damaged: Int,
  last: FaultKind,
  is_after_shelf: Bool = false,  // whether a shelf took any of the missing drives down
}

pub data Loss { stripe: Stripe, cause: Cause }

// A drive goes down by its own failure, or by its shelf's.
pub type FailureKind = FaultKind where it != :damage

pub data Rebuild { drive: Drive, ends: F64, started_by: FailureKind }

pub type History {
  pub readonly model: Model,
  pub readonly group: Group,
  // They all take equally long, so the first to start is the first to end.
  pub readonly rebuilds: Deque<Rebuild>,
  now: F64,  // when the latest fault came
  next_scrub: F64,
  pub readonly last_repair: F64,  // All damage from before this time has been repaired.
}
  claim @group.parity == @model.parity and @now >= 0.0

  // Each missing drive has one rebuild, and no other drive has any.
  claim @rebuilds.items().all_distinct(rebuild => rebuild.drive)
  claim every drive: Drive {
    @group.is_missing(drive) == any rebuild in @rebuilds.items() { rebuild.drive == drive }
  }

  // The rebuilds are in the order that they end, and a new one won't end before any of them.
  claim every i in 0..@rebuilds.size, j in i..@rebuilds.size {
    @rebuilds.items()[i].ends <= @rebuilds.items()[j].ends
  }

  claim every rebuild in @rebuilds.items() { rebuild.ends <= @now + @model.rebuild_time }

pub spec fn History.is_lost(self, stripe: Stripe) -> Bool { @group.is_lost(stripe) }

pub spec fn History.has_no_loss(self) -> Bool { @group.has_no_loss() }

pub spec fn History.is_healthy(self) -> Bool {
  @group.is_undamaged() and every drive: Drive { not @group.is_missing(drive) }
}

// Whether the drive's rebuild is still running at this time.
spec fn History.is_down_at(self, time: F64, drive: Drive) -> Bool {
  any rebuild in @rebuilds.items() { rebuild.drive == drive and time < rebuild.ends }
}

// Whether a scrub or the end of a rebuild comes by this time.
spec fn History.is_repaired_by(self, time: F64) -> Bool {
  @next_scrub <= time or any rebuild in @rebuilds.items() { rebuild.ends <= time }
}

pub fn History.new(model: Model) -> History {
  claim result.is_healthy() and result.has_no_loss() and identical(result.model, model)

  History {
    model,
    group: Group.new(model.parity),
    rebuilds: Deque(),
    now: 0.0,
    next_scrub: model.scrub_interval,
    last_repair: 0.0,
  }
}

// Goes back to a healthy group at time 0, and keeps the memory for the next trial.
pub inline fn History.restart(edit self) {
  claim @is_healthy() and @has_no_loss() and identical(@model, old @model)

  while @rebuilds.pop_front() is some(rebuild) { @group.finish_rebuild(rebuild.drive) }
  @group.scrub()
  @now = 0.0
  @next_scrub = @model.scrub_interval
  @last_repair = 0.0
}

pub type Outcome =
  | no_change  // Every piece that it hit was already missing, or was damaged for a second time.
  | survived
  | lost(Loss)

// After a loss, the history has to be restarted.
pub inline fn History.apply(edit self, fault: Fault) -> Outcome {
  require @now <= fault.time
  proved require @has_no_loss()

  // A loss is reported exactly when there is one, in any stripe.
  claim if result is :lost(loss) { @is_lost(loss.stripe) } else { @has_no_loss() }

  // No fault is dropped or made up, and nothing is repaired early or late.
  claim every drive: Drive {
    @group.is_missing(drive)
      == ((old self).is_down_at(fault.time, drive)
        or (fault.kind == :failure and fault.drive == drive)
        or (fault.kind == :shelf_failure and @model.is_on_shelf(drive, fault.shelf)))
  }

  claim every stripe: Stripe, drive: Drive {
    @group.is_damaged(stripe, drive)
      == (((old self).group.is_damaged(stripe, drive) and not (old self).is_repaired_by(fault.time))
        or (fault.kind == :damage
          and fault.stripe == stripe
          and fault.drive == drive
          and not @group.is_missing(drive)))
  }

  claim identical(@model, old @model)

  // A rebuild takes the model's time from the failure, and a later fault doesn't move its end.
  claim every rebuild in @rebuilds.items() {
    if (old self).is_down_at(fault.time, rebuild.drive) {
      (old @rebuilds).items().has(rebuild)
    } else {
      rebuild.ends == fault.time + @model.rebuild_time
    }
  }

  @repair_until(fault.time)
  match fault.kind {
    :failure => @fail_drives(fault.drive, fault.drive + 1, :failure)
    :shelf_failure => {
      shelf = Int(fault.shelf)
      @fail_drives(@model.shelf_start(shelf), @model.shelf_start(shelf + 1), :shelf_failure)
    }
    :damage => {
      if @group.is_missing(fault.drive) { return :no_change }
      if @group.is_damaged(fault.stripe, fault.drive) { return :no_change }
      if not @group.damage_piece(fault.stripe, fault.drive) { return :survived }

      // This spoiled only one piece, so before it exactly `parity` were bad.
      @loss(fault.stripe, @rebuilds.size, @model.parity - @rebuilds.size, :damage)
    }
  }
}

// Takes down the working drives in this range, all at once, and starts their rebuilds.
inline fn History.fail_drives(edit self, start: Int, end: Int, kind: FailureKind) -> Outcome {
  proved require @has_no_loss(), 0 <= start <= end <= max_width
  claim if result is :lost(loss) { @is_lost(loss.stripe) } else { @has_no_loss() }
  claim @only_took_down(old self, start, end)

  missing = @rebuilds.size
  for drive in start..end {
    invariant @rebuilds.size >= missing and (@rebuilds.size > missing or @has_no_loss())

    if @group.is_missing(drive) { continue }
    @rebuilds.push_back(Rebuild { drive, ends: @now + @model.rebuild_time, started_by: kind })
    @group.mark_missing(drive)
  }

  if @rebuilds.size == missing { return :no_change }
  lost = @group.worst_loss() else return :survived
  @loss(lost.stripe, missing, lost.hidden, kind)
}

// Whether all that has happened since `before` is that the working drives in this range have just
// failed.
spec fn History.only_took_down(self, before: History, start: Int, end: Int) -> Bool {
  identical(@model, before.model)
    and identical(@now, before.now)
    and every drive: Drive {
      @group.is_missing(drive) == (start <= drive < end or before.group.is_missing(drive))
    }
    and every stripe: Stripe, drive: Drive {
      @group.is_damaged(stripe, drive) == before.group.is_damaged(stripe, drive)
    }
    and every rebuild in @rebuilds.items() {
      if before.group.is_missing(rebuild.drive) {
        before.rebuilds.items().has(rebuild)
      } else {
        rebuild.ends == @now + @model.rebuild_time
      }
    }
}

// The `missing` drives that were down before the last fault have the oldest rebuilds.
fn History.loss(self, stripe: Stripe, missing: Int, damaged: Int, last: FaultKind) -> Outcome {
  var is_after_shelf = false
  for at in 0..missing {
    if @rebuilds[at].started_by == :shelf_failure { is_after_shelf = true }
  }

  :lost(Loss { stripe, cause: Cause { missing, damaged, last, is_after_shelf } })
}

inline fn History.repair_until(edit self, time: F64) {
  proved require @now <= time
  claim if (old self).has_no_loss() { @has_no_loss() }
  claim identical(@now, time) and identical(@model, old @model)
  claim every drive: Drive {
    @group.is_missing(drive) == (old self).is_down_at(time, drive)
  }

  claim every rebuild in @rebuilds.items() { (old @rebuilds).items().has(rebuild) }
  claim every stripe: Stripe, drive: Drive {
    @group.is_damaged(stripe, drive)
      == ((old self).group.is_damaged(stripe, drive) and not (old self).is_repaired_by(time))
  }

  @now = time
  while @rebuilds.first() is some(rebuild) and rebuild.ends <= time {
    @group.finish_rebuild(rebuild.drive)
    @last_repair = rebuild.ends
    @rebuilds.pop_front()
  }

  // Only the latest scrub matters, so a quiet year of daily scrubs is one step.
  if @next_scrub <= time {
    scrubs = (time / @model.scrub_interval).floor()
    @group.scrub()
    @last_repair = max(@last_repair, scrubs * @model.scrub_interval)
    @next_scrub = (scrubs + 1.0) * @model.scrub_interval
  }
}
