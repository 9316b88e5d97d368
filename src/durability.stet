// The chance that no data is lost, as a percentage.
import ./odds { Odds, certain }

// There's always some risk, so it's never 100%.
pub type Durability = Decimal(9) where 0 <= it < 100

// A step is the last decimal place of a durability, or odds of 1e-11.
const steps_in_all = 100_000_000_000

// Works out 100 * (1 - high) to the nearest step, with a half going down. It doesn't go by way of a
// float, which can't tell an exact half.
pub fn durability(high: Odds) -> Durability {
  require high.is_at_most(certain)

  // Odds below one step count as a whole one, even if they're nearer to none.
  if high.exponent < -11 { return Durability.units(steps_in_all - 1) }

  hundredths_of_steps = high.digits * (10).pow(high.exponent + 11)
  Durability.units(steps_in_all - (hundredths_of_steps + 50) / 100)
}
