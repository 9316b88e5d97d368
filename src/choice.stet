// Which plans meet the target, and which one to recommend.
import ./estimate { Estimate }
import ./odds { Odds, scaled_value }
import ./plan { Fleet }

pub data Candidate { fleet: Fleet, estimate: Estimate }

// A plan is `unsure` if the target is inside its range, so that more trials might settle it.
pub type Verdict = meets | unsure | misses

pub fn verdict(estimate: Estimate, target: Odds) -> Verdict {
  claim (result == :meets) == is_safe(estimate, target)

  if estimate.high.is_at_most(target) { return :meets }
  if estimate.low is some(low) and not low.is_at_most(target) { :misses } else { :unsure }
}

// Returns the position of the cheapest plan that meets the target. Of those that cost the same, it
// takes the one with the lowest upper end, and then the first.
pub fn recommend(candidates: [Candidate], target: Odds) -> Int? {
  claim if result is some(at) {
    0 <= at < candidates.size and is_safe(candidates[at].estimate, target)
  }

  // Nobody pays more than they need to, or is told that no plan will do when one would.
  claim every other in candidates {
    if is_safe(other.estimate, target) {
      result is some(at) and candidates[at].fleet.cost <= other.fleet.cost
    }
  }

  var best: Int? = none
  for at, candidate in candidates {
    if verdict(candidate.estimate, target) != :meets { continue }
    if best is some(leader) and not is_better(candidate, candidates[leader]) { continue }
    best = at
  }

  best
}

fn is_better(a: Candidate, b: Candidate) -> Bool {
  if a.fleet.cost != b.fleet.cost { return a.fleet.cost < b.fleet.cost }
  not b.estimate.high.is_at_most(a.estimate.high)
}

// The upper end is no more than the target, as exact numbers.
pub spec fn is_safe(estimate: Estimate, target: Odds) -> Bool {
  scaled_value(estimate.high, target) <= scaled_value(target, estimate.high)
}
