import ./reference

test "with no hits, the upper end is the chance at which that would be just plausible" {
  interval = chance_interval(0, 1000, 0.05)
  expect interval.low == 0.0
  expect (1.0 - interval.high).powi(1000).is_near(0.025, 1e-9)
  expect chance_interval(0, Int.max_value(), 0.999).high > 0.0
}

test "with only hits, there's still some doubt" {
  interval = chance_interval(1000, 1000, 0.05)
  expect interval.high == 1.0 and interval.low.powi(1000).is_near(0.025, 1e-9)
}

test "with many hits, it's 2.72 standard errors each way" {
  trials = each(1_000_000, 100_000_000, 1_000_000_000_000)
  error = 0.5 / F64(trials).sqrt()
  interval = chance_interval(trials / 2, trials, 0.05)
  expect interval.low.is_near(0.5 - 2.716 * error, 0.002 * error)
  expect interval.high.is_near(0.5 + 2.716 * error, 0.002 * error)
}

// This adds up the exact probability of every count whose interval would miss.
test "each end misses the true chance no more often than it may" {
  trials = each(1, 7, 60, 400)
  miss_chance = each(0.2, 0.05, 0.001)
  intervals = List.filled_by(trials + 1, hits => chance_interval(hits, trials, miss_chance))
  for step in 1..200 {
    chance = (F64(step) / 200.0).powi(2)
    var too_low = 0.0, too_high = 0.0
    for hits, interval in intervals {
      if interval.high < chance { too_low += reference.binomial(trials, hits, chance) }
      if interval.low > chance { too_high += reference.binomial(trials, hits, chance) }
    }

    expect too_low <= miss_chance / 2.0 and too_high <= miss_chance / 2.0
  }
}

test "a tiny chance of missing doesn't overflow" {
  expect chance_interval(1000, 1000, 5e-324).low.is_near(0.475, 0.001)
}

// Each count's probability comes from the one before, by logarithms, since most would underflow.
test "at the default number of trials, each end misses no more often than it may" {
  trials = 100_000
  chance = each(2e-5, 0.003, 0.33, 0.93, 0.9999)
  miss_chance = each(0.05, 1e-6)
  var too_low = 0.0, too_high = 0.0, total = 0.0, ln_odds = F64(trials) * (-chance).log1p()
  for hits in 0..=trials {
    odds = ln_odds.exp()
    total += odds
    ln_odds += (F64(trials - hits) / F64(hits + 1) * chance / (1.0 - chance)).ln()
    if odds < 1e-18 { continue }
    interval = chance_interval(hits, trials, miss_chance)
    if interval.high < chance { too_low += odds }
    if interval.low > chance { too_high += odds }
  }

  expect total.is_near(1.0, 1e-6)
  expect too_low <= miss_chance / 2.0 and too_high <= miss_chance / 2.0
}
