// The state of one group of drives. Each stripe has a piece on every drive, so a failed drive takes
// a piece from all of them, while hidden damage spoils one piece of one stripe.
import ./pieces { Drive, Pieces, max_width }

pub type Stripe = Int where it >= 0
pub type Parity = Int where 0 <= it < max_width

// A group holds millions of stripes, so only the damaged ones are stored.
pub type Group { pub readonly parity: Parity, missing: Pieces, damaged: Map<Stripe, Pieces> }

pub fn Group.new(parity: Parity) -> Group {
  claim result.parity == parity and result.is_undamaged()
  claim every drive: Drive { not result.is_missing(drive) }

  Group { parity, missing: Pieces.empty(), damaged: Map() }
}

pub fn Group.is_missing(self, drive: Drive) -> Bool { @missing.has(drive) }

pub fn Group.is_damaged(self, stripe: Stripe, drive: Drive) -> Bool {
  @damaged.get(stripe) is some(damage) and damage.has(drive)
}

pub fn Group.missing_count(self) -> Int { @missing.count() }

// The rule, one piece at a time.
pub spec fn Group.is_lost(self, stripe: Stripe) -> Bool {
  range_list(0, max_width).count(drive => @is_missing(drive) or @is_damaged(stripe, drive))
    > @parity
}

pub spec fn Group.has_no_loss(self) -> Bool {
  every stripe: Stripe { not @is_lost(stripe) }
}

pub spec fn Group.is_undamaged(self) -> Bool {
  every stripe: Stripe, drive: Drive { not @is_damaged(stripe, drive) }
}

// Drives can fail together, so this doesn't look for a loss. Ask `worst_loss` once they're all
// missing.
pub fn Group.mark_missing(edit self, drive: Drive) {
  claim every other: Drive {
    @is_missing(other) == (other == drive or (old self).is_missing(other))
  }

  claim identical(self, Group { ..old self, missing: @missing })

  @missing.add(drive)
}

// `hidden` is how many of its damaged pieces are on drives that still work, or 0 if the missing
// drives alone are enough to lose it.
pub data LostStripe { stripe: Stripe, hidden: Int }

// Returns the lost stripe with the most bad pieces, if any is lost. A tie goes to the one that was
// damaged first, whatever its number. The weights in the forcing module rely on that.
pub fn Group.worst_loss(self) -> LostStripe? {
  claim match result {
    some(lost) => @is_lost(lost.stripe)
    none => @has_no_loss()
  }

  // With too many drives missing, every stripe is lost. Stripe 0 stands for them, since every group
  // has one.
  missing = @missing_count()
  if missing > @parity { return LostStripe { stripe: 0, hidden: 0 } }

  var worst: Stripe? = none, most_bad = Int(@parity)
  for stripe, damage in @damaged {
    invariant most_bad >= @parity
    invariant every done: Stripe {
      if worst is none and not _rest.has(done) { not @is_lost(done) }
    }

    invariant if worst is some(found) { @is_lost(found) } else { most_bad == @parity }

    bad = @missing.count_with(damage)
    if bad > most_bad { (worst, most_bad) = (stripe, bad) }
  }

  LostStripe { stripe: try worst, hidden: most_bad - missing }
}

// Returns whether the stripe is now lost.
pub inline fn Group.damage_piece(edit self, stripe: Stripe, drive: Drive) -> Bool {
  claim result == @is_lost(stripe)
  claim if (old self).has_no_loss() and not result { @has_no_loss() }
  claim every any_stripe: Stripe, any_drive: Drive {
    @is_damaged(any_stripe, any_drive)
      == ((any_stripe == stripe and any_drive == drive)
        or (old self).is_damaged(any_stripe, any_drive))
  }

  claim identical(self, Group { ..old self, damaged: @damaged })

  edit damage = @damaged.get_or_insert(stripe, Pieces.empty())
  damage.add(drive)
  @missing.count_with(damage) > @parity
}

// Rereads every stripe, and repairs the damage.
pub fn Group.scrub(edit self) {
  claim @is_undamaged()
  claim if (old self).has_no_loss() { @has_no_loss() }
  claim identical(self, Group { ..old self, damaged: @damaged })

  // Most scrubs find nothing, and testing for that is quicker than clearing.
  if not @damaged.is_empty() { @damaged.clear() }
}

// A rebuild has reread every stripe by the time that it finishes, so it does a scrub's work too.
pub fn Group.finish_rebuild(edit self, drive: Drive) {
  claim @is_undamaged() and @parity == old @parity
  claim if (old self).has_no_loss() { @has_no_loss() }
  claim every other: Drive {
    @is_missing(other) == (other != drive and (old self).is_missing(other))
  }

  @missing.remove(drive)
  @scrub()
}
