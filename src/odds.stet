// A probability to three significant digits. It can't be zero, and it doesn't underflow as a float
// would. Decisions are made on these and not on floats, so they go by the figures that are printed.

pub type Digits = Int where 100 <= it <= 999

// 1.25e-7 has the digits 125 and the exponent -7.
pub data Odds { digits: Digits, exponent: Int }

Odds is Shown {
  fn text(self) -> Text { "{@digits / 100}.{(@digits % 100).zero_pad(2)}e{@exponent}" }
}

pub type Rounding = down | nearest | up

pub fn Odds.from_ln(ln_odds: F64, rounding: Rounding) -> Odds {
  log10 = ln_odds / (10.0).ln()
  exponent = log10.floor().to_int() else panic("odds have a finite logarithm")
  scaled = 100.0 * (10.0).pow(log10 - log10.floor())
  rounded = match rounding {
    :down => scaled.floor()
    :nearest => scaled.round()
    :up => scaled.ceil()
  }

  digits = rounded.to_int(100, 1000) else panic("a fraction's power of ten is from 1 to 10")
  if digits == 1000 {
    Odds { digits: 100, exponent: exponent + 1 }
  } else {
    Odds { digits, exponent }
  }
}

// Drops the digits after the third. This works on the decimal that the float was read from, so that
// a target of 1e-6 doesn't become 9.99e-7.
pub fn Odds.truncated(chance: F64) -> Odds {
  require 0.0 < chance <= 1.0

  (all_digits, last_place) = chance.decimal_digits() else panic("a chance is finite")
  var digits = all_digits, exponent = last_place + 2
  while digits > 999 { (digits, exponent) = (digits / 10, exponent + 1) }
  while digits < 100 { (digits, exponent) = (digits * 10, exponent - 1) }
  Odds { digits, exponent }
}

pub fn Odds.is_at_most(self, other: Odds) -> Bool {
  claim result == (scaled_value(self, other) <= scaled_value(other, self))

  @exponent < other.exponent or (@exponent == other.exponent and @digits <= other.digits)
}

// The value as a whole number, in units that are small enough for both.
pub spec fn scaled_value(odds: Odds, other: Odds) -> Int {
  odds.digits * power_of_ten(odds.exponent - other.exponent)
}

spec fn power_of_ten(exponent: Int) -> Int {
  claim result >= if exponent > 0 { 10 } else { 1 }

  if exponent <= 0 { 1 } else { 10 * power_of_ten(exponent - 1) }
}
