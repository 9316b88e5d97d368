// A probability to three significant digits. It can't be zero, and it doesn't underflow as a float
// would. Decisions are made on these and not on floats, so they go by the figures that are printed.

pub type Digits = Int where 100 <= it <= 999

// 1.25e-7 has the digits 125 and the exponent -7.
pub data Odds { digits: Digits, exponent: Int }

Odds is Shown {
  fn text(self) -> Text { "{@digits / 100}.{(@digits % 100).zero_pad(2)}e{@exponent}" }
}

pub const certain = Odds { digits: 100, exponent: 0 }

// The highest odds of a loss that the user will accept.
pub type Target = Odds where it.is_at_most(certain), "has to be at most 1"

// As an exact number, a target is at most 1.00e0.
claim every target: Target {
  target.exponent < 0 or (target.exponent == 0 and target.digits == 100)
}

pub type Rounding = down | nearest | up

pub fn Odds.from_ln(ln_odds: F64, rounding: Rounding) -> Odds {
  log10 = ln_odds / (10.0).ln()
  exponent = log10.floor().to_int() else panic("odds have a finite logarithm")
  scaled = 100.0 * (10.0).pow(log10 - log10.floor())
  rounded = match rounding {
    :down => scaled.floor()
    :nearest => scaled.round()
    :up => scaled.ceil()
  }

  digits = rounded.to_int(100, 1000) else panic("a fraction's power of ten is from 1 to 10")
  if digits == 1000 {
    Odds { digits: 100, exponent: exponent + 1 }
  } else {
    Odds { digits, exponent }
  }
}

pub Odds is FromText {
  misfit = "has to be a number above 0 and at most 1, such as 1e-6"

  // Reads a decimal number, and drops the digits after the third. It doesn't go by way of a float,
  // which could round a target up, and would double one as small as 2.5e-324.
  fn read(text: Str) -> Odds? {
    lower = text.lower_ascii()
    (number, power) = lower.trim_prefix("+").cut('e')
    (whole, fraction) = number.cut('.')
    all_digits = "{whole}{fraction else ""}"
    if not all_digits.bytes.all(byte => byte.is_digit()) { return none }

    significant = all_digits.trim_chars("0")
    leading_zeros = all_digits.skip(0, "0")
    digits = try Digits.of(try significant.first_bytes(3).pad_end(3, '0').to_int())
    exponent = try (try (power else "0").to_int()).checked_add(whole.size - leading_zeros - 1)
    is_above_one = exponent > 0 or (exponent == 0 and significant != "1")
    if is_above_one { none } else { Odds { digits, exponent } }
  }
}

pub fn Odds.is_at_most(self, other: Odds) -> Bool {
  claim result == (scaled_value(self, other) <= scaled_value(other, self))

  @exponent < other.exponent or (@exponent == other.exponent and @digits <= other.digits)
}

// The value as a whole number, in units that are small enough for both.
pub spec fn scaled_value(odds: Odds, other: Odds) -> Int {
  odds.digits * power_of_ten(odds.exponent - other.exponent)
}

pub spec fn power_of_ten(exponent: Int) -> Int {
  claim result >= if exponent > 0 { 10 } else { 1 }

  if exponent <= 0 { 1 } else { 10 * power_of_ten(exponent - 1) }
}
