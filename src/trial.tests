import random
import ./history { FaultKind }
import ./reference { PlainCause, busy_model, busy_shelves }

const trials = 200_000

// Each trial's cause, if it counted.
fn causes_of(model: Model, trial: fn(edit History, edit Rng) -> Cause?) -> List<Cause> {
  var history = History.new(model), rng = random.new(1), causes = List<Cause>()
  for _ in 0..trials {
    if trial(edit history, edit rng) is some(cause) { causes.push(cause) }
  }

  causes
}

// Odds that were measured by trials, with the variance of that measurement.
data Measured { odds: F64, variance: F64 = 0.0 }

fn measured(count: Int, weight: F64) -> Measured {
  share = F64(count) / F64(trials)
  Measured { odds: weight * share, variance: weight * weight * share * (1.0 - share) / F64(trials) }
}

// Allows four standard errors.
fn Measured.agrees_with(self, other: Measured) -> Bool {
  (@odds - other.odds).abs() <= 4.0 * (@variance + other.variance).sqrt()
}

fn plain_causes(model: Model) -> List<PlainCause> {
  var rng = random.new(2), plain = List<PlainCause>()
  for _ in 0..trials {
    if reference.plain_trial(model, edit rng) is some(cause) { plain.push(cause) }
  }

  plain
}

fn is_same(plain: PlainCause, cause: Cause) -> Bool {
  plain.missing == cause.missing
    and plain.damaged == cause.damaged
    and plain.last.name == cause.last.name
    and plain.is_after_shelf == cause.is_after_shelf
}

// A count of this many or fewer is too small to have a standard error.
const too_few = 20

// Without shelves, these are all the causes that there can be. Shelves give too many for all of
// them to be common, so then they're the ones that were seen often enough.
fn causes_to_compare(model: Model, seen: [Cause]) -> List<Cause> {
  if model.shelf_rate > 0.0 {
    return Set.of(seen).keys().filter(cause => seen.count(other => other == cause) > too_few)
  }

  var causes = List<Cause>()
  for missing in 0..=model.parity {
    for last in [FaultKind.failure, :damage] {
      causes.push(Cause { missing, damaged: model.parity - missing, last })
    }
  }

  causes
}

// Compares the total with the plain version's, then each cause, and then any rare ones together.
fn expect_plain_odds(model: Model, causes: [Cause], weight: F64) {
  plain = plain_causes(model)
  expect measured(causes.size, weight).agrees_with(measured(plain.size, 1.0))
  var our_rest = causes.size, their_rest = plain.size
  for cause in causes_to_compare(model, causes) {
    ours = causes.count(c => c == cause)
    theirs = plain.count(c => is_same(c, cause))
    if model.shelf_rate == 0.0 { expect theirs > too_few }
    expect measured(ours, weight).agrees_with(measured(theirs, 1.0))
    (our_rest, their_rest) = (our_rest - ours, their_rest - theirs)
  }

  expect their_rest < plain.size / 20
  expect measured(our_rest, weight).agrees_with(measured(their_rest, 1.0))
}

fn natural_causes(model: Model) -> List<Cause> {
  causes_of(model, (edit history, edit rng) => natural_trial(model, edit history, edit rng))
}

test "natural trials agree with the plain version, cause by cause" {
  model = busy_model()
  expect_plain_odds(model, natural_causes(model), 1.0)
}

test "natural trials find the exact odds when nothing is repaired" {
  model = Model {
    ..each(busy_model(), busy_shelves()),
    rebuild_time: 2.0,
    scrub_interval: F64.infinity(),
  }

  expect measured(natural_causes(model).size, 1.0)
    .agrees_with(Measured { odds: reference.odds_without_repairs(model) })
}

fn forced_causes(model: Model) -> List<Cause> {
  forcing = Forcing.new(model)
  var chain = List<Fault>()
  causes_of(
    model,
    (edit history, edit rng) => forced_trial(model, forcing, edit chain, edit history, edit rng),
  )
}

fn weight_of(model: Model) -> F64 { Forcing.new(model).ln_weight.exp() }

fn forced_odds(model: Model) -> Measured { measured(forced_causes(model).size, weight_of(model)) }

test "forced trials agree with the plain version, cause by cause" {
  model = each(
    busy_model(),
    Model { ..busy_model(), stripes: 1, width: 3, years: 2.0 },
    Model {
      ..busy_model(),
      parity: 1,
      stripes: 8,
      damage_rate: 1.5,
      scrub_interval: F64.infinity(),
    },
    Model {
      ..busy_model(),
      width: 3,
      stripes: 2,
      failure_rate: 1.0,
      damage_rate: 1.5,
      rebuild_time: 0.05,
      scrub_interval: 0.9,
    },
    Model { ..busy_model(), parity: 3, stripes: 2, rebuild_time: 0.6 },
    Model { ..busy_model(), parity: 0, width: 2 },
  )

  expect_plain_odds(model, forced_causes(model), weight_of(model))
}

test "forced trials find the exact odds of very rare losses when nothing is repaired" {
  model = Model {
    width: 12,
    parity: each(0, 2, 5),
    stripes: each(1, 1_000_000),
    failure_rate: 1e-6,
    damage_rate: each(0.0, 3e-6, 0.01),
    rebuild_time: 7.0,
    scrub_interval: F64.infinity(),
    years: 5.0,
  }

  found = forced_odds(model)
  exact = reference.odds_without_repairs(model)

  // If every trial counts, the variance is 0, so allow for a miss that was too rare to see.
  expect found.agrees_with(Measured { odds: exact, variance: (exact / F64(trials)).powi(2) })
  expect found.variance.sqrt() < 0.02 * exact
}

// When faults are rare, the textbook formulas for RAID 6 are as good as exact.
test "forced trials agree with the formula for a double-parity array" {
  model = Model {
    width: 10,
    parity: 2,
    stripes: 1_000_000_000,
    failure_rate: 1e-4,
    damage_rate: 1e-4,
    rebuild_time: 0.001,
    scrub_interval: 0.1,
    years: 10.0,
  }

  double_failures = 10.0 * 1e-4 * 9.0 * 1e-4 * 0.001 * model.years
  third_failure = 8.0 * 1e-4 * 0.001 / 2.0
  hidden_damage = 8.0 * 1e-4 * (0.1 / 2.0 + 0.001 / 2.0)
  expected = double_failures * (third_failure + hidden_damage)
  expect (forced_odds(model).odds / expected - 1.0).abs() < 0.001
}

// The other models here are small, so they'd never notice faults that kept to the first few drives
// or stripes.
test "natural faults fall evenly on every drive and all over the stripes" {
  model = Model { ..busy_model(), width: each(5, 17, 256), stripes: each(64, 62_500_000 * 64) }
  var rng = random.new(1), by_stripe = List.filled(64, 0)
  var failures = List.filled(model.width, 0), damage = List.filled(model.width, 0)
  for _ in 0..trials {
    fault = natural_fault(model, 0.0, edit rng)
    match fault.kind {
      :failure => failures[fault.drive] += 1
      :damage => {
        damage[fault.drive] += 1
        by_stripe[fault.stripe / (model.stripes / 64)] += 1
      }
      :shelf_failure => panic("this model's shelves don't fail")
    }
  }

  // Of every 8 faults in this model, 3 are failures.
  for (counts, share) in [(failures, 3.0 / 8.0), (damage, 5.0 / 8.0), (by_stripe, 5.0 / 8.0)] {
    mean = share * F64(trials) / F64(counts.size)
    expect counts.all(count => (F64(count) - mean).abs() < 5.0 * mean.sqrt())
  }
}

// Each group expects a few faults, so the natural ones matter even in a forced trial. The widths
// end in different words of the packed state.
test "wide groups get the exact odds when nothing is repaired" {
  set_time_limit(120s)
  (width, parity, rate) = each((20, 4, 0.005), (70, 3, 0.001), (256, 2, 0.0002))
  model = Model {
    width,
    parity,
    stripes: each(1, 20),
    failure_rate: rate,
    damage_rate: 2.0 * rate,
    rebuild_time: 13.0,
    scrub_interval: F64.infinity(),
    years: 12.0,
  }

  exact = Measured { odds: reference.odds_without_repairs(model) }
  expect measured(natural_causes(model).size, 1.0).agrees_with(exact)
  expect forced_odds(model).agrees_with(exact)
}

test "a wide group with rebuilds and scrubs agrees with the plain version, cause by cause" {
  set_time_limit(120s)
  model = Model { ..busy_model(), width: 24, parity: 1, failure_rate: 0.03, damage_rate: 0.05 }
  expect_plain_odds(model, natural_causes(model), 1.0)
  expect_plain_odds(model, forced_causes(model), weight_of(model))
}

// Most of these chains have hidden damage in nine pieces or more.
test "forced trials find the exact odds of a long chain" {
  set_time_limit(120s)
  model = Model {
    width: 30,
    parity: 12,
    stripes: 1,
    failure_rate: 1e-6,
    damage_rate: 4e-6,
    rebuild_time: 7.0,
    scrub_interval: F64.infinity(),
    years: 5.0,
  }

  found = forced_odds(model)
  exact = reference.odds_without_repairs(model)
  expect found.agrees_with(Measured { odds: exact })
  expect found.variance.sqrt() < 0.02 * exact
}

// A late chain is less likely to be the first loss, so chains have to cover the group's whole life.
test "forced and natural trials agree over a thousand scrubs" {
  set_time_limit(120s)
  model = Model { ..busy_model(), width: 3, parity: 1, years: 4.0, scrub_interval: 0.004 }
  expect forced_odds(model).agrees_with(measured(natural_causes(model).size, 1.0))
}

test "natural trials with shelves agree with the plain version, cause by cause" {
  model = busy_shelves()
  expect_plain_odds(model, natural_causes(model), 1.0)
}

test "natural shelf failures fall evenly on every shelf, whatever its size" {
  model = Model { ..busy_shelves(), width: 256, shelves: each(3, 100, 256), shelf_rate: 50.0 }
  var rng = random.new(1), counts = List.filled(model.shelves, 0)
  for _ in 0..trials {
    fault = natural_fault(model, 0.0, edit rng)
    if fault.kind == :shelf_failure { counts[fault.shelf] += 1 }
  }

  mean = F64(trials) * 50.0 / (256.0 * 0.8 + F64(model.shelves) * 50.0)
  expect counts.all(count => (F64(count) - mean).abs() < 5.0 * mean.sqrt())
}

test "forced trials with shelves agree with the plain version, cause by cause" {
  set_time_limit(120s)
  model = each(
    busy_shelves(),
    Model { ..busy_shelves(), parity: 1, shelves: 4, failure_rate: 0.1, damage_rate: 0.2 },
    Model { ..busy_shelves(), parity: 4, shelves: 2, stripes: 1, scrub_interval: F64.infinity() },
    Model { ..busy_shelves(), width: 4, parity: 2, shelves: 4 },
    Model { ..busy_shelves(), width: 4, parity: 2, shelves: 1, shelf_rate: 1.0 },
    Model { ..busy_shelves(), width: 5, parity: 4, shelves: 2, shelf_rate: 2.0, failure_rate: 1.5 },
    Model { ..busy_shelves(), width: 3, parity: 0, shelves: 2 },
  )

  expect_plain_odds(model, forced_causes(model), weight_of(model))
}

test "forced trials with shelves find the exact odds of very rare losses when nothing is repaired" {
  set_time_limit(120s)
  (shelves, parity, shelf_rate) =
    each((11, 5, 1e-6), (6, 4, 1e-12), (4, 5, 1e-18), (3, 7, 1e-24), (2, 2, 1e-18))
  model = Model {
    width: 11,
    parity,
    stripes: each(1, 1000),
    failure_rate: 1e-6,
    damage_rate: each(0.0, 3e-6),
    rebuild_time: 7.0,
    scrub_interval: F64.infinity(),
    years: 5.0,
    shelves,
    shelf_rate,
  }

  found = forced_odds(model)
  exact = reference.odds_without_repairs(model)
  expect found.agrees_with(Measured { odds: exact })
  expect found.variance.sqrt() < 0.02 * exact
}

test "wide groups with shelves get the exact odds when nothing is repaired" {
  set_time_limit(120s)
  (width, shelves, parity) = each((70, 24, 7), (256, 3, 86), (256, 100, 4))
  model = Model {
    width,
    parity,
    stripes: 2,
    failure_rate: 0.04 / F64(width),
    damage_rate: 0.08 / F64(width),
    rebuild_time: 13.0,
    scrub_interval: F64.infinity(),
    years: 12.0,
    shelves,
    shelf_rate: 0.04 / F64(shelves),
  }

  exact = Measured { odds: reference.odds_without_repairs(model) }
  expect measured(natural_causes(model).size, 1.0).agrees_with(exact)
  expect forced_odds(model).agrees_with(exact)
}

test "shelves that never fail leave every trial as it was" {
  model = Model { ..busy_shelves(), shelves: 1, shelf_rate: 0.0 }
  shelved = Model { ..model, shelves: each(3, 7) }
  expect natural_causes(shelved) == natural_causes(model)
  expect forced_causes(shelved) == forced_causes(model) and weight_of(shelved) == weight_of(model)
}
