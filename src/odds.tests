fn rounded(chance: F64, rounding: Rounding) -> Text { "{Odds.from_ln(chance.ln(), rounding)}" }

test rounded {
  1.2049e-7, :down    => "1.20e-7"
  1.2049e-7, :nearest => "1.20e-7"
  1.2051e-7, :nearest => "1.21e-7"
  1.2001e-7, :up      => "1.21e-7"
  0.09991, :up        => "1.00e-1"
  0.09999, :down      => "9.99e-2"
  1.0, :up            => "1.00e0"
  1.0, :down          => "1.00e0"
}

test "odds that are too small for a float are kept" {
  expect "{Odds.from_ln(-2000.0, :nearest)}" == "2.58e-869"
}

fn truncated(text: Str) -> Text {
  if Odds.read(text) is some(odds) { "{odds}" } else { "refused" }
}

test truncated {
  "1"                         => "1.00e0"
  "1e-6"                      => "1.00e-6"
  "0.29"                      => "2.90e-1"
  "1.2399e-11"                => "1.23e-11"
  "5e-324"                    => "5.00e-324"
  "2.5e-324"                  => "2.50e-324"
  "1e-4000"                   => "1.00e-4000"
  "9.99999999999999999999e-7" => "9.99e-7"
  "+.5"                       => "5.00e-1"
  "1."                        => "1.00e0"
  "0100.0E-2"                 => "1.00e0"
  "0.00102e+1"                => "1.02e-2"
}

test "what isn't a chance above zero is refused" {
  expect Odds.read(each("0", "0.00e-5", "-0.5", "1.0000000000000000001", "2", "1e1", "10")) is none
  expect Odds.read(each("", ".", "e-6", "1e", "1e-6e1", "0.1.2", "0.123x", "++1", "nan", "½"))
    is none
  expect Odds.read(each("10e9223372036854775807", "0.1e-9223372036854775808")) is none
}

test "truncating never loosens a target, and tightens it by less than its last digit" (bits: u64) {
  chance = F64.from_bits(1 + bits % (1.0).bits())
  Odds { digits, exponent } = Odds.read("{chance}") else panic("{chance} was refused")
  expect F64.from_decimal(digits, exponent - 2) <= chance
  expect chance <= F64.from_decimal(digits + 1, exponent - 2)
}

// With so few characters, a float is exact enough to judge by.
test "every short text is read as a float would be" {
  var texts: List<Text> = [""]
  for _ in 0..6 {
    texts = texts.flat_map(text => ["0", "1", "7", ".", "e", "-", "+"].map(next => "{text}{next}"))
    for text in texts {
      chance = text.to_float() else -1.0
      if chance == 0.0 { continue }  // It may have underflowed.
      expect (Odds.read(text) is not none) == (0.0 < chance <= 1.0)
      if Odds.read(text) is some(odds) {
        expect F64.from_decimal(odds.digits, odds.exponent - 2) <= chance
        expect chance < F64.from_decimal(odds.digits + 1, odds.exponent - 2)
      }
    }
  }
}

test "no target is above 1, however it's made" {
  expect Target.of(Odds { digits: 100, exponent: 0 }) is not none
  expect Target.of(Odds { digits: 999, exponent: each(-1, -4000) }) is not none
  expect Target.of(Odds { digits: each(101, 999), exponent: 0 }) is none
  expect Target.of(Odds { digits: 100, exponent: each(1, Int.max_value()) }) is none
}
