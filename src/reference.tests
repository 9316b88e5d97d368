// Answers to check the simulation against. They're written from README.md's account of the model,
// and use none of the program's code but the Model record.
import random { Rng }
import ./model { Model }

// Losses of every cause are common here, and scrubs and rebuilds often get in their way.
pub fn busy_model() -> Model {
  Model {
    width: 5,
    parity: 2,
    stripes: 3,
    failure_rate: 0.3,
    damage_rate: 0.5,
    rebuild_time: 0.15,
    scrub_interval: 0.45,
    years: 1.0,
  }
}

// The shelves hold 3, 2 and 2 drives. They often fail while some of those are down.
pub fn busy_shelves() -> Model {
  Model { ..busy_model(), width: 7, parity: 3, shelves: 3, shelf_rate: 0.4, rebuild_time: 0.25 }
}

// The chance that exactly `hits` of `tries` independent events happen.
pub fn binomial(tries: Int, hits: Int, chance: F64) -> F64 {
  var ways = 1.0
  for i in 0..hits { ways *= F64(tries - i) / F64(i + 1) }
  ways * chance.powi(hits) * (1.0 - chance).powi(tries - hits)
}

// The exact odds of a loss if no rebuild ends and no scrub comes. Then bad pieces only add up, so
// it's enough to count them at the end.
pub fn odds_without_repairs(model: Model) -> F64 {
  damaged_by_end = -(-model.damage_rate * model.years / F64(model.stripes)).expm1()
  var odds = 0.0
  for failed, chance in odds_of_failures(model) {
    working = model.width - failed
    var stripe_odds = 0.0
    for damaged in 0..=working {
      if failed + damaged > model.parity {
        stripe_odds += binomial(working, damaged, damaged_by_end)
      }
    }

    any_stripe = if failed > model.parity { 1.0 } else { at_least_once(stripe_odds, model.stripes) }
    odds += chance * any_stripe
  }

  odds
}

// The chance of each number of drives having failed by the end, worked out a shelf at a time.
fn odds_of_failures(model: Model) -> List<F64> {
  drive_fails = -(-model.failure_rate * model.years).expm1()
  shelf_fails = -(-model.shelf_rate * model.years).expm1()
  var odds: List<F64> = [1.0]
  for shelf in 0..model.shelves {
    size = drives_on(model, shelf).size
    var next = List.filled(odds.size + size, 0.0)
    for before, chance in odds {
      next[before + size] += chance * shelf_fails
      for failed in 0..=size {
        next[before + failed] += chance * (1.0 - shelf_fails) * binomial(size, failed, drive_fails)
      }
    }

    odds = next
  }

  odds
}

// Drives are dealt to the shelves in turn, like cards.
fn drives_on(model: Model, shelf: Int) -> List<Int> {
  List.filled_by(model.width, drive => drive).filter(drive => drive % model.shelves == shelf)
}

pub fn at_least_once(chance: F64, tries: Int) -> F64 { -(F64(tries) * (-chance).log1p()).expm1() }

pub type PlainFault = failure | damage | shelf_failure

// How a lost stripe stood before its last fault, and what that fault was.
pub data PlainCause { missing: Int, damaged: Int, last: PlainFault, is_after_shelf: Bool = false }

// The plain version of a trial. It keeps a Bool for every piece, gives every drive and shelf its
// own clocks, and recounts every stripe after every event.
pub fn plain_trial(model: Model, edit rng: Rng) -> PlainCause? {
  drives = List.filled_by(model.width, drive => drive)
  forever = F64.infinity()
  var damaged = List.filled(model.stripes, List.filled(model.width, false))
  var fails_at = drives.map(_ => wait(model.failure_rate, edit rng))
  var damaged_at = drives.map(_ => wait(model.damage_rate, edit rng))
  var shelf_fails_at = List.filled_by(model.shelves, _ => wait(model.shelf_rate, edit rng))
  var by_shelf = drives.map(_ => false)
  var rebuilt_at = drives.map(_ => forever), scrub_at = model.scrub_interval
  loop {
    var now = scrub_at
    for drive in drives {
      now = min(min(now, fails_at[drive]), min(damaged_at[drive], rebuilt_at[drive]))
    }

    for time in shelf_fails_at { now = min(now, time) }
    if now >= model.years { return none }

    missing = rebuilt_at.count(time => time < forever)
    is_after_shelf = by_shelf.has(true)
    var last = PlainFault.failure
    if fails_at.find(now) is some(drive) {
      fails_at[drive] = forever
      rebuilt_at[drive] = now + model.rebuild_time
    } else if shelf_fails_at.find(now) is some(shelf) {
      last = :shelf_failure
      shelf_fails_at[shelf] = now + wait(model.shelf_rate, edit rng)
      for drive in drives_on(model, shelf) {
        if rebuilt_at[drive] < forever { continue }
        fails_at[drive] = forever
        rebuilt_at[drive] = now + model.rebuild_time
        by_shelf[drive] = true
      }
    } else if damaged_at.find(now) is some(drive) {
      last = :damage
      damaged[rng.below(model.stripes)][drive] = true
      damaged_at[drive] = now + wait(model.damage_rate, edit rng)
    } else {
      for edit stripe in damaged { stripe.fill(false) }
      if rebuilt_at.find(now) is some(drive) {
        rebuilt_at[drive] = forever
        by_shelf[drive] = false
        fails_at[drive] = now + wait(model.failure_rate, edit rng)
      } else {
        scrub_at += model.scrub_interval
      }
    }

    down = rebuilt_at.count(time => time < forever)
    var hidden = 0
    for stripe in damaged {
      hidden = max(hidden, drives.count(drive => stripe[drive] and rebuilt_at[drive] == forever))
    }

    if down + hidden > model.parity {
      named = if down > model.parity { 0 } else if last == :damage { hidden - 1 } else { hidden }
      return PlainCause { missing, damaged: named, last, is_after_shelf }
    }
  }
}

fn wait(rate: F64, edit rng: Rng) -> F64 {
  if rate == 0.0 { F64.infinity() } else { -(1.0 - rng.float()).ln() / rate }
}
