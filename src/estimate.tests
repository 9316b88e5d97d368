import ./reference { busy_model }

fn value(odds: Odds?) -> F64 {
  if odds is some(known) { F64.from_decimal(known.digits, known.exponent - 2) } else { 0.0 }
}

fn unrepaired(parity: Int, rate: F64) -> Model {
  Model {
    width: 8,
    parity,
    stripes: 50,
    failure_rate: rate,
    damage_rate: 4.0 * rate,
    rebuild_time: 3.0,
    scrub_interval: F64.infinity(),
    years: 2.0,
  }
}

// The highest rate is run with natural trials, and the others with forced ones.
test "ranges hold a fleet's exact odds as often as they say" {
  model = unrepaired(each(1, 3), each(1e-9, 0.01, 0.2))
  groups = each(1, 30)
  exact = reference.at_least_once(reference.odds_without_repairs(model), groups)
  var misses = 0
  for seed in 0..100 {
    found = estimate(model, groups, Sampling { trials: 700, seed, miss_chance: 0.05 })
    expect value(found.low) <= value(found.likely) <= value(found.high) <= 1.0
    expect value(found.high) < 4.0 * value(found.low)
    if not (value(found.low) <= exact <= value(found.high)) { misses += 1 }
  }

  expect misses <= 5
}

test "a run that sees no loss still has an upper end above the true odds" {
  model = unrepaired(5, 1e-4)
  var empty_runs = 0
  for seed in 0..20 {
    found = estimate(model, 1, Sampling { trials: 1, seed, miss_chance: 0.05 })
    if found.losses() > 0 { continue }
    empty_runs += 1
    expect found.likely is none and found.low is none
    expect value(found.high) >= reference.odds_without_repairs(model)
  }

  expect empty_runs > 0
}

// By the textbook formula, this is 101 * 1e-3 * (1e-3 * 1e-4)^100.
test "odds that are too small for a float aren't zero" {
  model = Model {
    width: 101,
    parity: 100,
    stripes: 1,
    failure_rate: 1e-3,
    damage_rate: 0.0,
    rebuild_time: 1e-4,
    scrub_interval: 0.1,
    years: 1.0,
  }

  found = estimate(model, 1, Sampling { trials: 1000, seed: 1, miss_chance: 0.05 })
  expect found.likely == Odds { digits: 101, exponent: -701 }
  expect found.high.exponent == -701
}

test "exactly the trials that were asked for are run" {
  certain_loss = Model { ..busy_model(), parity: 0, years: 1000.0 }
  trials = each(1, batch_size - 1, batch_size, batch_size + 1, (parts + 1) * batch_size + 3)
  found = estimate(certain_loss, 3, Sampling { trials, seed: 1, miss_chance: 0.05 })
  expect found.losses() == trials and value(found.high) == 1.0
}

test "the counts are those of running the batches in turn, commonest first" {
  sampling = Sampling { trials: 10 * batch_size, seed: 7, miss_chance: 0.05 }
  var counts = Map<Cause, Int>()
  for batch in 0..10 { run_batch(busy_model(), none, sampling, batch, edit counts) }
  causes = count_losses(busy_model(), none, sampling)
  expect Map.of(causes, count => (count.cause, count.losses)) == counts
  expect causes.map(count => -count.losses).is_sorted()
  expect causes != count_losses(busy_model(), none, Sampling { ..sampling, seed: 8 })
}
