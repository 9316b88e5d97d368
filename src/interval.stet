// Confidence intervals for the chance that a trial counts.
//
// These are Chernoff bounds, which hold for any count. The usual "two standard errors" would give
// an interval of no width when no trial counts, or when all do.

pub data Interval { low: F64, high: F64 }

// The true chance is outside the result with a probability of at most `miss_chance`.
pub fn chance_interval(hits: Int, trials: Int, miss_chance: F64) -> Interval {
  require 0 <= hits <= trials, trials >= 1, 0.0 < miss_chance < 1.0
  claim 0.0 <= result.low <= F64(hits) / F64(trials) <= result.high <= 1.0
  claim result.high > 0.0

  share = F64(hits) / F64(trials)
  limit = ((2.0).ln() - miss_chance.ln()) / F64(trials)
  Interval { low: edge(share, 0.0, limit), high: edge(share, 1.0, limit) }
}

// Bisects from `share` toward `extreme`, for the nearest chance that the trials rule out.
fn edge(share: F64, extreme: F64, limit: F64) -> F64 {
  proved require 0.0 <= share <= 1.0, extreme == 0.0 or extreme == 1.0
  claim if extreme == 0.0 {
    0.0 <= result <= share
  } else {
    share <= result <= 1.0 and result > 0.0
  }

  var plausible = share, ruled_out = extreme
  loop {
    invariant if extreme == 0.0 {
      0.0 <= ruled_out <= plausible <= share
    } else {
      share <= plausible <= ruled_out <= 1.0 and ruled_out > 0.0
    }

    middle = (plausible + ruled_out) / 2.0
    is_between = plausible < middle < ruled_out or ruled_out < middle < plausible
    if not is_between { return ruled_out }
    if divergence(share, middle) > limit { ruled_out = middle } else { plausible = middle }
  }
}

// The Kullback-Leibler divergence. If the true chance is `chance`, the probability that n trials
// give this share, or one beyond it, is at most exp(-n * divergence).
fn divergence(share: F64, chance: F64) -> F64 {
  of_hits = if share == 0.0 { 0.0 } else { share * (share / chance).ln() }
  of_misses = if share == 1.0 {
    0.0
  } else {
    (1.0 - share) * ((-share).log1p() - (-chance).log1p())
  }

  of_hits + of_misses
}
