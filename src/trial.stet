// One simulated life of a group.
import random { Rng }
import ./history { Cause, Fault, History, Loss }
import ./model { Model }

// Plays faults at their natural rates, and returns the cause of the first loss, if there is one.
pub fn natural_trial(model: Model, edit history: History, edit rng: Rng) -> Cause? {
  history.restart()
  var next_time = wait_for_fault(model, edit rng)
  loss = try play_until(model.years, model, edit next_time, edit history, edit rng)
  loss.cause
}

// Plays the natural faults that come before `end`, and stops at a loss.
inline fn play_until(
  end: F64,
  model: Model,
  edit next_time: F64,
  edit history: History,
  edit rng: Rng,
) -> Loss? {
  while next_time < end {
    if history.apply(natural_fault(model, next_time, edit rng)) is :lost(loss) { return loss }
    next_time += wait_for_fault(model, edit rng)
  }

  none
}

// Faults are drawn for every drive, even a missing one, where they do nothing. That keeps the rate
// constant, whatever state the group is in.
inline fn wait_for_fault(model: Model, edit rng: Rng) -> F64 {
  -(1.0 - rng.float()).ln() / model.fault_rate()
}

inline fn natural_fault(model: Model, time: F64, edit rng: Rng) -> Fault {
  drive = rng.below(model.width)
  if rng.float() * (model.failure_rate + model.damage_rate) < model.failure_rate {
    Fault { time, kind: :failure, drive }
  } else {
    Fault { time, kind: :damage, drive, stripe: rng.below(model.stripes) }
  }
}
