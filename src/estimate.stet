// Runs a model's trials on all cores, and turns the count of losses into odds for a whole fleet.
import parallel
import random
import ./forcing { Forcing }
import ./history { Cause, Fault, History }
import ./interval
import ./model { Model }
import ./odds { Odds, Rounding }
import ./trial

// Each batch has its own random stream, so the result doesn't depend on which core runs it.
const batch_size = 512
const parts = 64

pub type Trials = Int where it >= 1

// `miss_chance` is how often the true odds may lie outside an estimate's range.
pub data Sampling { trials: Trials, seed: Int, miss_chance: F64 }

pub data CauseCount { cause: Cause, losses: Int }

pub data Estimate {
  likely: Odds?,  // This is none if no loss was seen. So is `low`.
  low: Odds?,
  high: Odds,
  causes: List<CauseCount>,  // The commonest comes first.
}

pub fn Estimate.losses(self) -> Int { @causes.sum(count => count.losses) }

// The odds that any of `groups` independent groups loses a stripe.
pub fn estimate(model: Model, groups: Int, sampling: Sampling) -> Estimate {
  require groups >= 1

  // The trials are run as they were asked for, and the range is drawn from their counts.
  claim before count_losses(_, _, given) { identical(given, sampling) }
  claim before weigh(causes, _, fleet_groups, given) {
    identical(given, sampling)
      and fleet_groups == groups
      and any count_losses(_, _, _) returned counted { counted == causes }
  }

  // With a weight of 1 or more, forcing would see fewer losses than natural trials do.
  forcing = Forcing.new(model)
  is_forced = forcing.ln_weight < 0.0
  causes = count_losses(model, if is_forced { forcing } else { none }, sampling)
  weigh(causes, if is_forced { forcing.ln_weight } else { 0.0 }, groups, sampling)
}

fn count_losses(model: Model, forcing: Forcing?, sampling: Sampling) -> List<CauseCount> {
  by_cause = parallel.fold(
    sampling.trials.ceil_div(batch_size),
    parts,
    Map<Cause, Int>(),
    (edit counts, batch) => {
      claim run_batch.calls.size == 1
      claim before run_batch(_, _, given, number, _) {
        identical(given, sampling) and number == batch
      }

      run_batch(model, forcing, sampling, batch, edit counts)
    },
    (edit counts, take later) => {
      for cause, losses in later { counts.get_or_insert(cause, 0) += losses }
    },
  )

  by_cause.map((cause, losses) => CauseCount { cause, losses }).sorted_by(count => {
    Cause { missing, damaged, last, is_after_shelf } = count.cause
    (-count.losses, damaged, Int(last), missing, is_after_shelf)
  })
}

fn run_batch(
  model: Model,
  forcing: Forcing?,
  sampling: Sampling,
  batch: Int,
  edit counts: Map<Cause, Int>,
) {
  // The ranges take the trials to be independent, so no two batches may share their random numbers.
  claim random.stream.calls.size == 1
  claim before random.stream(seed, index) { seed == sampling.seed and index == batch }

  var rng = random.stream(sampling.seed, batch), history = History.new(model), chain = List<Fault>()
  for _ in 0..min(batch_size, sampling.trials - batch * batch_size) {
    outcome = match forcing {
      some(forced) => trial.forced_trial(model, forced, edit chain, edit history, edit rng)
      none => trial.natural_trial(model, edit history, edit rng)
    }

    if outcome is some(cause) { counts.increment(cause) }
  }
}

// The ends are rounded outward, so the printed range is never narrower than the true one.
fn weigh(
  take causes: List<CauseCount>,
  ln_weight: F64,
  groups: Int,
  sampling: Sampling,
) -> Estimate {
  claim interval.chance_interval.calls.size == 1
  claim before interval.chance_interval(hits, trials, miss_chance) {
    hits == causes.sum(count => count.losses)
      and trials == sampling.trials
      and identical(miss_chance, sampling.miss_chance)
  }

  losses = causes.sum(count => count.losses)
  range = interval.chance_interval(losses, sampling.trials, sampling.miss_chance)
  Estimate {
    likely: fleet_odds(F64(losses) / F64(sampling.trials), ln_weight, groups, :nearest),
    low: fleet_odds(range.low, ln_weight, groups, :down),
    high: fleet_odds(range.high, ln_weight, groups, :up) else panic("an upper end is above zero"),
    causes,
  }
}

// Works out 1 - (1 - p)^groups, where p is the weighted share of trials. Returns none if that's 0.
fn fleet_odds(share: F64, ln_weight: F64, groups: Int, rounding: Rounding) -> Odds? {
  if share == 0.0 { return none }
  ln_group = share.ln() + ln_weight

  // Here p may underflow, and the groups' odds simply add up, to all the precision of a float.
  ln_sum = ln_group + F64(groups).ln()
  if ln_sum < F64.epsilon().ln() { return Odds.from_ln(ln_sum, rounding) }

  fleet = -(F64(groups) * (-ln_group.exp()).log1p()).expm1()

  // A loss is never certain, so a lower end mustn't be left at 1 by the float's own rounding.
  if rounding == :down and fleet > 0.999 { return Odds { digits: 999, exponent: -1 } }
  Odds.from_ln(fleet.ln(), rounding)
}
