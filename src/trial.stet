// One simulated life of a group.
import random { Rng }
import ./forcing { Forcing, forced_stripe }
import ./history { Cause, Fault, History, Loss }
import ./model { Model }

// Plays faults at their natural rates, and returns the cause of the first loss, if there is one.
pub fn natural_trial(model: Model, edit history: History, edit rng: Rng) -> Cause? {
  claim (result is none) == history.has_no_loss()

  history.restart()
  var next_time = wait_for_fault(model, edit rng)
  loss = try play_until(model.years, model, edit next_time, edit history, edit rng)
  loss.cause
}

// Plays a forced chain of faults among the natural ones, and returns its cause if the group's first
// loss is blamed on exactly that chain. A loss with any other fault in it belongs to another chain,
// which has its own share of the weight. `chain` is scratch space.
pub fn forced_trial(
  model: Model,
  forcing: Forcing,
  edit chain: List<Fault>,
  edit history: History,
  edit rng: Rng,
) -> Cause? {
  claim if result is not none { not history.has_no_loss() }

  cause = try forcing.draw(edit chain, edit rng)
  history.restart()
  var next_time = wait_for_fault(model, edit rng), first_damage = F64.infinity()
  for at, fault in chain {
    if play_until(fault.time, model, edit next_time, edit history, edit rng) is not none {
      return none
    }

    if fault.kind == :damage { first_damage = min(first_damage, fault.time) }
    match history.apply(fault) {
      :no_change => return none
      :survived => {}
      :lost(loss) => {
        // No forced failure has had time to be rebuilt. So if no forced damage was repaired either,
        // the chain accounts for all of the forced stripe's bad pieces.
        is_whole = at == chain.size - 1 and history.last_repair <= first_damage
        is_blamed = loss.stripe == forced_stripe or not cause.has_damage()
        return if is_whole and is_blamed and loss.cause == cause { cause } else { none }
      }
    }
  }

  none
}

// Plays the natural faults that come before `end`, and stops at a loss.
inline fn play_until(
  end: F64,
  model: Model,
  edit next_time: F64,
  edit history: History,
  edit rng: Rng,
) -> Loss? {
  proved require history.has_no_loss()
  claim if result is some(loss) { history.is_lost(loss.stripe) } else { history.has_no_loss() }

  while next_time < end {
    if history.apply(natural_fault(model, next_time, edit rng)) is :lost(loss) { return loss }
    next_time += wait_for_fault(model, edit rng)
  }

  none
}

// Faults are drawn for every drive, even a missing one, where they do nothing. That keeps the rate
// constant, whatever state the group is in.
inline fn wait_for_fault(model: Model, edit rng: Rng) -> F64 {
  -(1.0 - rng.float()).ln() / model.fault_rate()
}

inline fn natural_fault(model: Model, time: F64, edit rng: Rng) -> Fault {
  // Shelves that never fail use no random numbers, so they leave a seed's losses as they are.
  if model.shelf_rate > 0.0
      and rng.float() * model.fault_rate() < F64(model.shelves) * model.shelf_rate {
    return Fault { time, kind: :shelf_failure, shelf: rng.below(model.shelves) }
  }

  drive = rng.below(model.width)
  if rng.float() * (model.failure_rate + model.damage_rate) < model.failure_rate {
    Fault { time, kind: :failure, drive }
  } else {
    Fault { time, kind: :damage, drive, stripe: rng.below(model.stripes) }
  }
}
