import ./reference

test "with no hits, the upper end is the chance at which that would be just plausible" {
  interval = chance_interval(0, 1000, 0.05)
  expect interval.low == 0.0
  expect (1.0 - interval.high).powi(1000).is_near(0.025, 1e-9)
  expect chance_interval(0, Int.max_value(), 0.999).high > 0.0
}

test "with only hits, there's still some doubt" {
  interval = chance_interval(1000, 1000, 0.05)
  expect interval.high == 1.0 and interval.low.powi(1000).is_near(0.025, 1e-9)
}

test "with many hits, it's 2.72 standard errors each way" {
  interval = chance_interval(500_000, 1_000_000, 0.05)
  expect interval.low.is_near(0.5 - 2.716 * 0.0005, 1e-6)
  expect interval.high.is_near(0.5 + 2.716 * 0.0005, 1e-6)
}

// This adds up the exact probability of every count whose interval would miss.
test "each end misses the true chance no more often than it may" {
  trials = each(1, 7, 60, 400)
  miss_chance = each(0.2, 0.05, 0.001)
  intervals = List.filled_by(trials + 1, hits => chance_interval(hits, trials, miss_chance))
  for step in 1..200 {
    chance = (F64(step) / 200.0).powi(2)
    var too_low = 0.0, too_high = 0.0
    for hits, interval in intervals {
      if interval.high < chance { too_low += reference.binomial(trials, hits, chance) }
      if interval.low > chance { too_high += reference.binomial(trials, hits, chance) }
    }

    expect too_low <= miss_chance / 2.0 and too_high <= miss_chance / 2.0
  }
}

test "a tiny chance of missing doesn't overflow" {
  expect chance_interval(1000, 1000, 5e-324).low.is_near(0.475, 0.001)
}
