// Importance sampling: every trial is forced to have enough faults for a loss.
//
// Call parity + 1 faults a *chain* if they're on different drives, their damage is all in one
// stripe, and they're close enough together to overlap: each failure within a rebuild's time of the
// last fault, and all damage since the last scrub. A group's first loss can always be blamed on
// exactly one chain. So, since faults are independent,
//
//     odds of a loss = expected number of chains * chance that a given chain is the one to blame
//
// The first factor has a formula, and is the weight of every trial. The trials measure the second,
// by drawing a chain and playing it among natural faults. One weight for all means that no rare,
// heavy trial can be lurking unseen, so a plain count of losses gives a sound confidence interval.
import random { Rng }
import ./history { Cause, Fault, FaultKind }
import ./model { Model }

// Drives are interchangeable, and so are stripes, so a chain always uses this stripe and the first
// drives.
pub const forced_stripe = 0

pub type Forcing {
  model: Model,
  causes: List<Cause>,
  running_shares: List<F64>,    // Each cause's share of the chains, added to those before it.
  pub readonly ln_weight: F64,  // It's kept as a logarithm, since it can be too small for a float.
}

pub fn Forcing.new(model: Model) -> Forcing {
  causes = possible_causes(model)
  ln_counts = causes.map(cause => ln_chain_count(model, cause))
  ln_largest =
    ln_counts.max_by(ln_count => ln_count) else panic("failures alone are always a cause")
  var total = 0.0, running_totals = List<F64>()
  for ln_count in ln_counts {
    total += (ln_count - ln_largest).exp()
    running_totals.push(total)
  }

  Forcing {
    model,
    causes,
    running_shares: running_totals.map(running => running / total),
    ln_weight: ln_largest + total.ln(),
  }
}

// Fills `chain` with faults in order of time, and returns the cause that they'd be. Returns none if
// the chain sticks out of the group's life, which still counts as a trial.
pub fn Forcing.draw(self, edit chain: List<Fault>, edit rng: Rng) -> Cause? {
  pick = rng.float()
  cause = @causes[@running_shares.partition_point(share => share <= pick)]
  period = scrub_period(@model)
  last_scrub = F64(rng.below(period_count(@model))) * period

  // The last fault comes after all of the damage, so it's the latest of that many draws and one.
  var latest = 0.0
  for _ in 0..=cause.damaged { latest = max(latest, rng.float()) }
  since_scrub = latest * period
  end = last_scrub + since_scrub
  if end >= @model.years { return none }

  chain.clear()
  for _ in 0..cause.missing {
    time = end - rng.float() * rebuild_window(@model)
    if time < 0.0 { return none }
    add_fault(edit chain, time, :failure)
  }

  for _ in 0..cause.damaged {
    add_fault(edit chain, last_scrub + rng.float() * since_scrub, :damage)
  }

  add_fault(edit chain, end, cause.last)
  cause
}

// Gives the fault the next drive, and keeps the chain in order. Of equal times, it goes last.
fn add_fault(edit chain: List<Fault>, time: F64, kind: FaultKind) {
  var at = chain.size
  chain.push(Fault { time, kind, drive: chain.size, stripe: forced_stripe })
  while at > 0 and chain[at - 1].time > time {
    chain.swap(at - 1, at)
    at -= 1
  }
}

fn possible_causes(model: Model) -> List<Cause> {
  var causes = List<Cause>()
  for damaged in 0..=model.parity {
    for last in [FaultKind.failure, :damage] {
      cause = Cause { missing: model.parity - damaged, damaged, last }
      if model.damage_rate > 0.0 or not cause.has_damage() { causes.push(cause) }
    }
  }

  causes
}

// The logarithm of the expected number of chains that `draw` could give for this cause, on any
// drives and in any stripe. It includes those that stick out of the group's life.
fn ln_chain_count(model: Model, cause: Cause) -> F64 {
  period = scrub_period(model)
  piece_damage_rate = model.damage_rate / F64(model.stripes)
  drive_choices = ln_factorial(model.width)
    - ln_factorial(model.width - model.parity - 1)
    - ln_factorial(cause.missing)
    - ln_factorial(cause.damaged)
  stripe_choices = if cause.has_damage() { F64(model.stripes).ln() } else { 0.0 }
  failures = ln_power(model.failure_rate * rebuild_window(model), cause.missing)

  // A fraction x into a period, each piece has had x of a period to be damaged in, and the mean of
  // x^n is 1 / (n + 1).
  damage = ln_power(piece_damage_rate * period, cause.damaged) - F64(cause.damaged + 1).ln()
  last_rate = match cause.last {
    :failure => model.failure_rate
    :damage => piece_damage_rate
    :shelf_failure => model.shelf_rate
  }

  last_fault = (last_rate * F64(period_count(model)) * period).ln()
  drive_choices + stripe_choices + failures + damage + last_fault
}

// No fault is older than the group, however slow its rebuilds or rare its scrubs.
fn rebuild_window(model: Model) -> F64 { min(model.rebuild_time, model.years) }
fn scrub_period(model: Model) -> F64 { min(model.scrub_interval, model.years) }

fn period_count(model: Model) -> Int {
  (model.years / scrub_period(model)).ceil().to_int() else panic("too many scrubs to count")
}

fn ln_factorial(n: Int) -> F64 { F64(n + 1).ln_gamma() }

fn ln_power(base: F64, exponent: Int) -> F64 {
  if exponent == 0 { 0.0 } else { F64(exponent) * base.ln() }
}
