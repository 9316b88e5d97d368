import ./helpers { candidates_of, estimate_of }
import ./plan { Money }

const target = Odds { digits: 100, exponent: -6 }

fn judged(low: F64, high: F64) -> Verdict { verdict(estimate_of(low, high), target) }

test judged {
  9e-7, 9.99e-7 => :meets
  9e-7, 1e-6    => :meets
  9e-7, 1.01e-6 => :unsure
  1e-6, 2e-6    => :unsure
  1.01e-6, 2e-6 => :misses
  0.0, 1e-5     => :unsure
  0.0, 1e-7     => :meets
}

// Each offer is a cost and an upper end. None of them saw a loss.
fn chosen(offers: [(Money, F64)]) -> Int? {
  recommend(candidates_of(offers.map(((cost, high)) => (cost, 0.0, high))), target)
}

test "the cheapest plan that meets the target is chosen, wherever it's listed" {
  expect chosen([(30, 1e-9), (10, 1.01e-6), (20, 1e-6), (25, 1e-12)]) == 2
}

test "a tie goes to the safer plan, and then to the first" {
  expect chosen([(10, 1e-7), (10, 1e-8), (10, 1e-8)]) == 1
}

test "seeing no losses isn't enough" {
  expect chosen([(10, 1e-3)]) is none
  expect chosen([]) is none
}
