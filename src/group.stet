// The state of one group of drives. Each stripe has a piece on every drive, so a failed drive takes
// a piece from all of them, while hidden damage spoils one piece of one stripe.
import ./pieces { Drive, Pieces, max_width }

pub type Stripe = Int where it >= 0
pub type Parity = Int where 0 <= it < max_width

// A group holds millions of stripes, so only the damaged ones are stored.
pub type Group { pub readonly parity: Parity, missing: Pieces, damaged: Map<Stripe, Pieces> }

pub fn Group.new(parity: Parity) -> Group {
  claim result.parity == parity and result.is_undamaged()
  claim every drive: Drive { not result.is_missing(drive) }

  Group { parity, missing: Pieces.empty(), damaged: Map() }
}

pub fn Group.is_missing(self, drive: Drive) -> Bool { @missing.has(drive) }

pub fn Group.is_damaged(self, stripe: Stripe, drive: Drive) -> Bool {
  @damaged.get(stripe) is some(damage) and damage.has(drive)
}

pub fn Group.missing_count(self) -> Int { @missing.count() }

// Returns how many of the stripe's damaged pieces are on drives that still work.
pub fn Group.hidden_count(self, stripe: Stripe) -> Int {
  damage = @damaged.get(stripe) else return 0
  @missing.count_with(damage) - @missing_count()
}

// The rule, one piece at a time.
pub spec fn Group.is_lost(self, stripe: Stripe) -> Bool {
  range_list(0, max_width).count(drive => @is_missing(drive) or @is_damaged(stripe, drive))
    > @parity
}

pub spec fn Group.has_no_loss(self) -> Bool {
  every stripe: Stripe { not @is_lost(stripe) }
}

pub spec fn Group.is_undamaged(self) -> Bool {
  every stripe: Stripe, drive: Drive { not @is_damaged(stripe, drive) }
}

// Returns a stripe that's now lost, if there is one. Of the damaged stripes it picks the one that
// was damaged first, whatever its number. The weights in the forcing module rely on that.
pub fn Group.fail_drive(edit self, drive: Drive) -> Stripe? {
  claim match result {
    some(stripe) => @is_lost(stripe)
    none => @has_no_loss()
  }

  claim every other: Drive {
    @is_missing(other) == (other == drive or (old self).is_missing(other))
  }

  claim identical(self, Group { ..old self, missing: @missing })

  @missing.add(drive)
  if @missing_count() > @parity { return 0 }
  for stripe, damage in @damaged {
    if @missing.count_with(damage) > @parity { return stripe }
  }

  none
}

// This is for drives that fail together. Ask `worst_loss` when they're all missing.
pub fn Group.mark_missing(edit self, drive: Drive) {
  claim every other: Drive {
    @is_missing(other) == (other == drive or (old self).is_missing(other))
  }

  claim identical(self, Group { ..old self, missing: @missing })

  @missing.add(drive)
}

// Returns a lost stripe, if there is one. If the missing drives alone lose nothing, it's the one
// with the most bad pieces, and of those the one that was damaged first.
pub fn Group.worst_loss(self) -> Stripe? {
  claim match result {
    some(stripe) => @is_lost(stripe)
    none => @has_no_loss()
  }

  if @missing_count() > @parity { return 0 }
  var worst: Stripe? = none, most_bad = Int(@parity)
  for stripe, damage in @damaged {
    invariant most_bad >= @parity
    invariant every done: Stripe {
      if worst is none and not _rest.has(done) { not @is_lost(done) }
    }

    invariant if worst is some(found) { @is_lost(found) } else { most_bad == @parity }

    bad = @missing.count_with(damage)
    if bad > most_bad { (worst, most_bad) = (stripe, bad) }
  }

  worst
}

// Returns whether the stripe is now lost.
pub inline fn Group.damage_piece(edit self, stripe: Stripe, drive: Drive) -> Bool {
  claim result == @is_lost(stripe)
  claim if (old self).has_no_loss() and not result { @has_no_loss() }
  claim every any_stripe: Stripe, any_drive: Drive {
    @is_damaged(any_stripe, any_drive)
      == ((any_stripe == stripe and any_drive == drive)
        or (old self).is_damaged(any_stripe, any_drive))
  }

  claim identical(self, Group { ..old self, damaged: @damaged })

  edit damage = @damaged.get_or_insert(stripe, Pieces.empty())
  damage.add(drive)
  @missing.count_with(damage) > @parity
}

// Rereads every stripe, and repairs the damage.
pub fn Group.scrub(edit self) {
  claim @is_undamaged()
  claim if (old self).has_no_loss() { @has_no_loss() }
  claim identical(self, Group { ..old self, damaged: @damaged })

  // Most scrubs find nothing, and testing for that is quicker than clearing.
  if not @damaged.is_empty() { @damaged.clear() }
}

// A rebuild has reread every stripe by the time that it finishes, so it does a scrub's work too.
pub fn Group.finish_rebuild(edit self, drive: Drive) {
  claim @is_undamaged() and @parity == old @parity
  claim if (old self).has_no_loss() { @has_no_loss() }
  claim every other: Drive {
    @is_missing(other) == (other != drive and (old self).is_missing(other))
  }

  @missing.remove(drive)
  @scrub()
}
