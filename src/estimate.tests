import ./reference { busy_model }

fn value(odds: Odds?) -> F64 {
  if odds is some(known) { F64.from_decimal(known.digits, known.exponent - 2) } else { 0.0 }
}

fn unrepaired(parity: Int, rate: F64) -> Model {
  Model {
    width: 8,
    parity,
    stripes: 50,
    failure_rate: rate,
    damage_rate: 4.0 * rate,
    rebuild_time: 3.0,
    scrub_interval: F64.infinity(),
    years: 2.0,
  }
}

// The highest rate is run with natural trials, and the others with forced ones.
test "ranges hold a fleet's exact odds as often as they say" {
  model = unrepaired(each(1, 3), each(1e-9, 0.01, 0.2))
  groups = each(1, 30)
  exact = reference.at_least_once(reference.odds_without_repairs(model), groups)
  var misses = 0
  for seed in 0..100 {
    found = estimate(model, groups, Sampling { trials: 700, seed, miss_chance: 0.05 })
    expect value(found.low) <= value(found.likely) <= value(found.high) <= 1.0
    expect value(found.high) < 4.0 * value(found.low)
    if not (value(found.low) <= exact <= value(found.high)) { misses += 1 }
  }

  expect misses <= 5
}

test "a run that sees no loss still has an upper end above the true odds" {
  model = unrepaired(5, 1e-4)
  var empty_runs = 0
  for seed in 0..20 {
    found = estimate(model, 1, Sampling { trials: 1, seed, miss_chance: 0.05 })
    if found.losses() > 0 { continue }
    empty_runs += 1
    expect found.likely is none and found.low is none
    expect value(found.high) >= reference.odds_without_repairs(model)
  }

  expect empty_runs > 0
}

// By the textbook formula, this is 101 * 1e-3 * (1e-3 * 1e-4)^100.
test "odds that are too small for a float aren't zero" {
  model = Model {
    width: 101,
    parity: 100,
    stripes: 1,
    failure_rate: 1e-3,
    damage_rate: 0.0,
    rebuild_time: 1e-4,
    scrub_interval: 0.1,
    years: 1.0,
  }

  found = estimate(model, 1, Sampling { trials: 1000, seed: 1, miss_chance: 0.05 })
  expect found.likely == Odds { digits: 101, exponent: -701 }
  expect found.high.exponent == -701
}

// By the same formula, this is 256 * 1e-3 * (1e-3 * 1e-4)^255, less the 0.01% of the life that's
// too early for all the failures to fit.
test "the longest chain gets the formula's odds" {
  model = Model {
    width: 256,
    parity: 255,
    stripes: 1,
    failure_rate: 1e-3,
    damage_rate: 0.0,
    rebuild_time: 1e-4,
    scrub_interval: 0.1,
    years: 1.0,
  }

  found = estimate(model, 1, Sampling { trials: 1000, seed: 1, miss_chance: 0.05 })
  expect found.likely == Odds { digits: 256, exponent: -1786 }
}

test "exactly the trials that were asked for are run" {
  certain_loss = Model { ..busy_model(), parity: 0, years: 1000.0 }
  trials = each(1, batch_size - 1, batch_size, batch_size + 1, (parts + 1) * batch_size + 3)
  found = estimate(certain_loss, 3, Sampling { trials, seed: 1, miss_chance: 0.05 })
  expect found.losses() == trials and value(found.high) == 1.0
}

test "the counts are those of running the batches in turn, commonest first" {
  batches = each(10, 4 * parts + 1)
  sampling = Sampling { trials: batches * batch_size, seed: 7, miss_chance: 0.05 }
  var counts = Map<Cause, Int>()
  for batch in 0..batches { run_batch(busy_model(), none, sampling, batch, edit counts) }
  causes = count_losses(busy_model(), none, sampling)
  expect Map.of(causes, count => (count.cause, count.losses)) == counts
  expect causes.map(count => -count.losses).is_sorted()
  expect causes != count_losses(busy_model(), none, Sampling { ..sampling, seed: 8 })
}

test "no batch repeats another, of its own seed or of a different one" {
  // Losses have so many causes here that two batches won't count the same of each by chance.
  model = Model { ..unrepaired(6, 1.0), stripes: 3 }
  batches = List.filled_by(20, at => at) + List.filled_by(45, power => 32 << power)
  var seen = List<Map<Cause, Int>>()
  for seed in [1, 2, -1, 1 + (1 << 32)] {
    sampling = Sampling { trials: Int.max_value(), seed, miss_chance: 0.05 }
    for batch in batches {
      var counts = Map<Cause, Int>()
      run_batch(model, none, sampling, batch, edit counts)
      expect not seen.has(counts)
      seen.push(counts)
    }
  }
}

// If every trial were run twice, the mean squared error would be 2.
test "at the default number of trials, counts scatter as independent trials would" {
  set_time_limit(120s)
  model = unrepaired(1, 0.02)
  forcing = each(some(Forcing.new(model)), none)
  chance = reference.odds_without_repairs(model) / (forcing?.ln_weight else 0.0).exp()
  trials = 100_000
  seeds = 60
  mean = F64(trials) * chance
  var squared_errors = 0.0
  for seed in 0..seeds {
    causes = count_losses(model, forcing, Sampling { trials, seed, miss_chance: 0.05 })
    losses = F64(causes.sum(count => count.losses))
    squared_errors += (losses - mean).powi(2) / (mean * (1.0 - chance))
  }

  // Independent trials are outside these limits less than one time in 100.
  expect 0.55 < squared_errors / F64(seeds) < 1.55
}

// When every one of a trillion trials counts, the range is far narrower than the last digit.
fn sharp_estimate(group_odds: F64, groups: Int) -> Estimate {
  trials = 1_000_000_000_000
  count = CauseCount { cause: Cause { missing: 0, damaged: 0, last: :failure }, losses: trials }
  weigh([count], group_odds.ln(), groups, Sampling { trials, seed: 1, miss_chance: 0.05 })
}

test "a fleet's range is rounded outward, to the nearest figures that hold its odds" {
  group_odds = each(1.2341e-200, 9.8769e-30, 5.5551e-17, 3.3338e-16, 7.7772e-14, 4.4447e-12)
  groups = each(1, 7, 1003, 100_000_000_003)
  exact = reference.at_least_once(group_odds, groups)
  found = sharp_estimate(group_odds, groups)
  expect value(found.low) <= exact <= value(found.high)
  expect value(found.high) - value(found.low) <= 0.01 * exact
}

test "a loss is never called certain, though a float can't tell its odds from 1" {
  found = sharp_estimate(0.5, each(20, 52, 53, 54, 1_000_000))
  expect value(found.low) == 0.999 and value(found.high) == 1.0
}

// In turn, the losses come mostly from drives and damage, from a mix, and from shelves alone.
test "ranges hold the exact odds as often as they say, whatever the shelves' part in them" {
  set_time_limit(120s)
  (rate, shelf_rate) =
    each((1e-4, 1e-30), (1e-9, 1e-20), (1e-9, 1e-9), (0.01, 0.02), (1e-12, 1e-6), (0.1, 0.3))
  model = Model { ..unrepaired(3, rate), shelves: each(1, 3, 8), shelf_rate }
  exact = reference.at_least_once(reference.odds_without_repairs(model), 3)
  var misses = 0
  for seed in 0..100 {
    found = estimate(model, 3, Sampling { trials: 700, seed, miss_chance: 0.05 })
    expect value(found.high) < 4.0 * value(found.low)
    if not (value(found.low) <= exact <= value(found.high)) { misses += 1 }
  }

  expect misses <= 5
}

// By the textbook formula, this is n * 1e-3 * (1e-3 * 1e-4)^(n - 1), for n = 128 shelves.
test "the widest stripe gets the formula's odds of losing every shelf" {
  model = Model {
    width: 256,
    parity: 255,
    stripes: 1,
    failure_rate: 1e-30,
    damage_rate: 0.0,
    rebuild_time: 1e-4,
    scrub_interval: 0.1,
    years: 1.0,
    shelves: 128,
    shelf_rate: 1e-3,
  }

  found = estimate(model, 1, Sampling { trials: 1000, seed: 1, miss_chance: 0.05 })
  expect found.likely == Odds { digits: 128, exponent: -890 }
}
