import random
import ./history { FaultKind }
import ./reference { PlainCause, busy_model }

const trials = 40_000

// Each trial's cause, if it counted.
fn causes_of(model: Model, trial: fn(edit History, edit Rng) -> Cause?) -> List<Cause> {
  var history = History.new(model), rng = random.new(1), causes = List<Cause>()
  for _ in 0..trials {
    if trial(edit history, edit rng) is some(cause) { causes.push(cause) }
  }

  causes
}

// Odds that were measured by trials, with the variance of that measurement.
data Measured { odds: F64, variance: F64 = 0.0 }

fn measured(count: Int, weight: F64) -> Measured {
  share = F64(count) / F64(trials)
  Measured { odds: weight * share, variance: weight * weight * share * (1.0 - share) / F64(trials) }
}

// Allows four standard errors.
fn Measured.agrees_with(self, other: Measured) -> Bool {
  (@odds - other.odds).abs() <= 4.0 * (@variance + other.variance).sqrt()
}

fn expect_plain_odds_for_each_cause(model: Model, causes: [Cause], weight: F64) {
  var rng = random.new(2), plain = List<PlainCause>()
  for _ in 0..trials {
    if reference.plain_trial(model, edit rng) is some(cause) { plain.push(cause) }
  }

  expect measured(causes.size, weight).agrees_with(measured(plain.size, 1.0))
  for missing in 0..=model.parity {
    for last in FaultKind.all {
      ours = causes.count(c => c == Cause { missing, damaged: model.parity - missing, last })
      theirs = plain.count(c => c == PlainCause { missing, ends_in_failure: last == :failure })
      expect theirs > 20
      expect measured(ours, weight).agrees_with(measured(theirs, 1.0))
    }
  }
}

test "natural trials agree with the plain version, cause by cause" {
  model = busy_model()
  causes =
    causes_of(model, (edit history, edit rng) => natural_trial(model, edit history, edit rng))
  expect_plain_odds_for_each_cause(model, causes, 1.0)
}

test "natural trials find the exact odds when nothing is repaired" {
  model = Model { ..busy_model(), rebuild_time: 2.0, scrub_interval: F64.infinity() }
  causes =
    causes_of(model, (edit history, edit rng) => natural_trial(model, edit history, edit rng))
  expect measured(causes.size, 1.0)
    .agrees_with(Measured { odds: reference.odds_without_repairs(model) })
}
