fn rounded(chance: F64, rounding: Rounding) -> Text { "{Odds.from_ln(chance.ln(), rounding)}" }

test rounded {
  1.2049e-7, :down    => "1.20e-7"
  1.2049e-7, :nearest => "1.20e-7"
  1.2051e-7, :nearest => "1.21e-7"
  1.2001e-7, :up      => "1.21e-7"
  0.09991, :up        => "1.00e-1"
  0.09999, :down      => "9.99e-2"
  1.0, :up            => "1.00e0"
  1.0, :down          => "1.00e0"
}

test "odds that are too small for a float are kept" {
  expect "{Odds.from_ln(-2000.0, :nearest)}" == "2.58e-869"
}

fn truncated(chance: F64) -> Text { "{Odds.truncated(chance)}" }

test truncated {
  1.0        => "1.00e0"
  1e-6       => "1.00e-6"
  0.29       => "2.90e-1"
  1.2399e-11 => "1.23e-11"
  5e-324     => "5.00e-324"
}

test "truncating never loosens a target, and tightens it by less than its last digit" (bits: u64) {
  chance = F64.from_bits(1 + bits % (1.0).bits())
  Odds { digits, exponent } = Odds.truncated(chance)
  expect F64.from_decimal(digits, exponent - 2) <= chance
  expect chance <= F64.from_decimal(digits + 1, exponent - 2)
}
