// The chance that no data is lost, as a percentage.
import ./odds { Odds, certain, power_of_ten, scaled_value }

// There's always some risk, so it's never 100%.
pub type Durability = Decimal(9) where 0 <= it < 100

// A step is the last decimal place of a durability, or odds of 1e-11.
const steps_in_all = 100_000_000_000

// Works out 100 * (1 - high) and rounds it down to a step. It doesn't go by way of a float, which
// could land on the wrong side of one.
pub fn durability(high: Odds) -> Durability {
  require high.is_at_most(certain)

  // It never promises more than the upper end allows, and a step more would.
  claim covers(steps_in_all - result.units, high)
  claim not covers(steps_in_all - result.units - 1, high)

  // Odds below one step count as a whole one.
  if high.exponent < -11 { return Durability.units(steps_in_all - 1) }

  hundredths_of_steps = high.digits * (10).pow(high.exponent + 11)
  Durability.units(steps_in_all - hundredths_of_steps.ceil_div(100))
}

// Whether a risk of this many steps is at least these odds, as exact numbers. The odds are
// digits * 10^(exponent + 9) steps.
spec fn covers(steps: Int, odds: Odds) -> Bool {
  steps * power_of_ten(-(odds.exponent + 9)) >= odds.digits * power_of_ten(odds.exponent + 9)
}

// A plan with a higher upper end never shows a better durability.
pub proof fn riskier_is_never_better(safer: Odds, riskier: Odds) {
  require scaled_value(safer, riskier) <= scaled_value(riskier, safer)
  require safer.is_at_most(certain), riskier.is_at_most(certain)

  claim durability(riskier) <= durability(safer)
}
