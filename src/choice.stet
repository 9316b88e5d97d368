// Which plans meet the target, and which one to recommend.
import ./estimate { Estimate }
import ./odds { Odds, scaled_value }
import ./plan { Fleet }

pub data Candidate { fleet: Fleet, estimate: Estimate }

// A plan is `unsure` if the target is inside its range, or at its lower end.
pub type Verdict = meets | unsure | misses

pub fn verdict(estimate: Estimate, target: Odds) -> Verdict {
  claim (result == :meets) == is_safe(estimate, target)
  claim (result == :unsure) == is_unsettled(estimate, target)

  if estimate.high.is_at_most(target) { return :meets }
  if estimate.low is some(low) and not low.is_at_most(target) { :misses } else { :unsure }
}

// Returns the position of the cheapest plan that meets the target. Of those that cost the same, it
// takes the one with the lowest upper end, and then the first.
pub fn recommend(candidates: [Candidate], target: Odds) -> Int? {
  claim if result is some(at) {
    0 <= at < candidates.size and is_safe(candidates[at].estimate, target)
  }

  // Nobody pays more than they need to, or is told that no plan will do when one would.
  claim every other in candidates {
    if is_safe(other.estimate, target) {
      result is some(at) and candidates[at].fleet.cost <= other.fleet.cost
    }
  }

  // Of the plans that cost the same, none is safer, and none before it is as safe.
  claim if result is some(at) {
    every other_at, other in candidates {
      if other.fleet.cost == candidates[at].fleet.cost
          and other.estimate.high.is_at_most(candidates[at].estimate.high) {
        other.estimate.high == candidates[at].estimate.high and at <= other_at
      }
    }
  }

  var best: Int? = none
  for at, candidate in candidates {
    if verdict(candidate.estimate, target) != :meets { continue }
    if best is some(leader) and not is_better(candidate, candidates[leader]) { continue }
    best = at
  }

  best
}

// Returns the positions of the plans that more trials might turn into a cheaper answer.
pub fn worth_more_trials(candidates: [Candidate], target: Odds) -> List<Int> {
  claim every at in result { 0 <= at < candidates.size }
  claim every at, candidate in candidates {
    result.has(at)
      == (is_unsettled(candidate.estimate, target)
        and starts_below(candidate.estimate, target)
        and every other in candidates {
          if is_safe(other.estimate, target) { candidate.fleet.cost < other.fleet.cost }
        })
  }

  // Nobody is sent to run more trials in vain: there's a narrower range that would meet the target.
  claim every at in result {
    any high: Odds {
      is_safe(Estimate { ..candidates[at].estimate, high }, target)
        and starts_below(candidates[at].estimate, high)
    }
  }

  best = recommend(candidates, target)
  var positions = List<Int>()
  for at, candidate in candidates {
    if best is some(chosen) and candidate.fleet.cost >= candidates[chosen].fleet.cost { continue }

    // An upper end is rounded up, so it can't come down as far as the lower end.
    if candidate.estimate.low is some(low) and target.is_at_most(low) { continue }
    if verdict(candidate.estimate, target) == :unsure { positions.push(at) }
  }

  positions
}

fn is_better(a: Candidate, b: Candidate) -> Bool {
  if a.fleet.cost != b.fleet.cost { return a.fleet.cost < b.fleet.cost }
  not b.estimate.high.is_at_most(a.estimate.high)
}

// The upper end is no more than the target, as exact numbers.
pub spec fn is_safe(estimate: Estimate, target: Odds) -> Bool {
  scaled_value(estimate.high, target) <= scaled_value(target, estimate.high)
}

// The upper end is above the target, and the lower end isn't known to be.
pub spec fn is_unsettled(estimate: Estimate, target: Odds) -> Bool {
  not is_safe(estimate, target)
    and if estimate.low is some(low) {
      scaled_value(low, target) <= scaled_value(target, low)
    } else {
      true
    }
}

// The lower end is less than these odds, as exact numbers, or else it's unknown.
spec fn starts_below(estimate: Estimate, odds: Odds) -> Bool {
  if estimate.low is some(low) { scaled_value(low, odds) < scaled_value(odds, low) } else { true }
}
