// One simulated life of a group.
//
// The `inline`s, here and in the code that this calls, put a whole trial in one function. Each can
// be worth several percent, so time runs with shelves and without before you change them.
import random { Rng }
import ./blame
import ./forcing { Forcing, Pattern, forced_stripe }
import ./history { Cause, Fault, History, Loss }
import ./model { Model }

// Plays faults at their natural rates, and returns the cause of the first loss, if there is one.
pub inline fn natural_trial(model: Model, edit history: History, edit rng: Rng) -> Cause? {
  claim (result is none) == history.has_no_loss()

  history.restart()
  var next_time = wait_for_fault(model, edit rng)
  loss = try play_until(model.years, model, edit next_time, edit history, edit rng)
  loss.cause
}

// Plays a forced chain of faults among the natural ones, and returns the cause of the group's first
// loss if that's blamed on exactly this chain. Any other loss belongs to another chain, which has
// its own share of the weight. `chain` is scratch space.
pub inline fn forced_trial(
  model: Model,
  forcing: Forcing,
  edit chain: List<Fault>,
  edit history: History,
  edit rng: Rng,
) -> Cause? {
  claim if result is not none { not history.has_no_loss() }

  pattern = try forcing.draw(edit chain, edit rng)
  history.restart()
  var next_time = wait_for_fault(model, edit rng), first_damage = F64.infinity()
  for at, fault in chain {
    if play_until(fault.time, model, edit next_time, edit history, edit rng) is not none {
      return none
    }

    if fault.kind == :damage { first_damage = min(first_damage, fault.time) }
    match history.apply(fault) {
      :no_change => return none
      :survived => {}
      :lost(loss) => {
        if at < chain.size - 1 { return none }
        return cause_if_blamed(loss, chain, pattern, first_damage, history)
      }
    }
  }

  // A shelf doesn't take a drive that's already down, and that drive may be back by now. So the
  // chain can fall short, and still be blamed for a loss that comes while its shelves are down.
  if not pattern.has_shelves() { return none }
  loss = try play_on(chain[chain.size - 1].time, model, next_time, edit history, edit rng)
  cause_if_blamed(loss, chain, pattern, first_damage, history)
}

// Plays the natural faults for as long as a rebuild that started at `start` would run.
fn play_on(
  start: F64,
  model: Model,
  next_fault: F64,
  edit history: History,
  edit rng: Rng,
) -> Loss? {
  proved require history.has_no_loss()
  claim if result is not none { not history.has_no_loss() }

  var next_time = next_fault
  end = min(start + model.rebuild_time, model.years)
  play_until(end, model, edit next_time, edit history, edit rng)
}

inline fn cause_if_blamed(
  loss: Loss,
  chain: [Fault],
  pattern: Pattern,
  first_damage: F64,
  history: History,
) -> Cause? {
  if history.last_repair > first_damage { return none }
  if pattern.has_damage() and loss.stripe != forced_stripe { return none }

  // A chain without shelves has just ended, so none of its failures has had time to be rebuilt. It
  // accounts for all of the stripe's bad pieces, unless another failure shows in the cause.
  is_blamed = if pattern.has_shelves() {
    blame.is_to_blame(chain, loss.stripe, history)
  } else {
    loss.cause.missing == pattern.earlier_failures
  }

  if is_blamed { loss.cause } else { none }
}

// Plays the natural faults that come before `end`, and stops at a loss.
inline fn play_until(
  end: F64,
  model: Model,
  edit next_time: F64,
  edit history: History,
  edit rng: Rng,
) -> Loss? {
  proved require history.has_no_loss()
  claim if result is some(loss) { history.is_lost(loss.stripe) } else { history.has_no_loss() }

  while next_time < end {
    if history.apply(natural_fault(model, next_time, edit rng)) is :lost(loss) { return loss }
    next_time += wait_for_fault(model, edit rng)
  }

  none
}

// Faults are drawn for every drive, even a missing one, where they do nothing. That keeps the rate
// constant, whatever state the group is in.
inline fn wait_for_fault(model: Model, edit rng: Rng) -> F64 {
  -(1.0 - rng.float()).ln() / model.fault_rate()
}

inline fn natural_fault(model: Model, time: F64, edit rng: Rng) -> Fault {
  // Shelves that never fail use no random numbers, so they leave a seed's losses as they are.
  if model.shelf_rate > 0.0
      and rng.float() * model.fault_rate() < F64(model.shelves) * model.shelf_rate {
    return Fault { time, kind: :shelf_failure, shelf: u8(rng.below(model.shelves)) }
  }

  drive = rng.below(model.width)
  if rng.float() * (model.failure_rate + model.damage_rate) < model.failure_rate {
    Fault { time, kind: :failure, drive }
  } else {
    Fault { time, kind: :damage, drive, stripe: rng.below(model.stripes) }
  }
}
