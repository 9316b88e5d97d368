// Answers to check the simulation against. They're written from README.md's account of the model,
// and use none of the program's code but the Model record.
import random { Rng }
import ./model { Model }

// Losses of every cause are common here, and scrubs and rebuilds often get in their way.
pub fn busy_model() -> Model {
  Model {
    width: 5,
    parity: 2,
    stripes: 3,
    failure_rate: 0.3,
    damage_rate: 0.5,
    rebuild_time: 0.15,
    scrub_interval: 0.45,
    years: 1.0,
  }
}

// The chance that exactly `hits` of `tries` independent events happen.
pub fn binomial(tries: Int, hits: Int, chance: F64) -> F64 {
  var ways = 1.0
  for i in 0..hits { ways *= F64(tries - i) / F64(i + 1) }
  ways * chance.powi(hits) * (1.0 - chance).powi(tries - hits)
}

// The exact odds of a loss if no rebuild ends and no scrub comes. Then bad pieces only add up, so
// it's enough to count them at the end.
pub fn odds_without_repairs(model: Model) -> F64 {
  fails_by_end = -(-model.failure_rate * model.years).expm1()
  damaged_by_end = -(-model.damage_rate * model.years / F64(model.stripes)).expm1()
  var odds = 0.0
  for failed in 0..=model.width {
    working = model.width - failed
    var stripe_odds = 0.0
    for damaged in 0..=working {
      if failed + damaged > model.parity {
        stripe_odds += binomial(working, damaged, damaged_by_end)
      }
    }

    any_stripe = if failed > model.parity { 1.0 } else { at_least_once(stripe_odds, model.stripes) }
    odds += binomial(model.width, failed, fails_by_end) * any_stripe
  }

  odds
}

pub fn at_least_once(chance: F64, tries: Int) -> F64 { -(F64(tries) * (-chance).log1p()).expm1() }

// How many pieces of a lost stripe were missing before its last fault, and what that fault was.
pub data PlainCause { missing: Int, ends_in_failure: Bool }

// The plain version of a trial. It keeps a Bool for every piece, gives every drive its own clocks,
// and recounts every stripe after every event.
pub fn plain_trial(model: Model, edit rng: Rng) -> PlainCause? {
  drives = List.filled_by(model.width, drive => drive)
  forever = F64.infinity()
  var damaged = List.filled(model.stripes, List.filled(model.width, false))
  var fails_at = drives.map(_ => wait(model.failure_rate, edit rng))
  var damaged_at = drives.map(_ => wait(model.damage_rate, edit rng))
  var rebuilt_at = drives.map(_ => forever), scrub_at = model.scrub_interval
  loop {
    var now = scrub_at
    for drive in drives {
      now = min(min(now, fails_at[drive]), min(damaged_at[drive], rebuilt_at[drive]))
    }

    if now >= model.years { return none }

    cause = PlainCause {
      missing: rebuilt_at.count(time => time < forever),
      ends_in_failure: fails_at.has(now),
    }

    if fails_at.find(now) is some(drive) {
      fails_at[drive] = forever
      rebuilt_at[drive] = now + model.rebuild_time
    } else if damaged_at.find(now) is some(drive) {
      damaged[rng.below(model.stripes)][drive] = true
      damaged_at[drive] = now + wait(model.damage_rate, edit rng)
    } else {
      for edit stripe in damaged { stripe.fill(false) }
      if rebuilt_at.find(now) is some(drive) {
        rebuilt_at[drive] = forever
        fails_at[drive] = now + wait(model.failure_rate, edit rng)
      } else {
        scrub_at += model.scrub_interval
      }
    }

    for stripe in damaged {
      if drives.count(drive => stripe[drive] or rebuilt_at[drive] < forever) > model.parity {
        return cause
      }
    }
  }
}

fn wait(rate: F64, edit rng: Rng) -> F64 {
  if rate == 0.0 { F64.infinity() } else { -(1.0 - rng.float()).ln() / rate }
}
