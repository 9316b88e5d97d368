fn percent(high: Str) -> Text {
  durability(Odds.read(high) else panic("{high} was refused")).text()
}

test percent {
  "4.11e-7"  => "99.999958900"
  "1.73e-11" => "99.999999998"
  "1.65e-10" => "99.999999983"
  "1.00e0"   => "0.000000000"
  "9.99e-1"  => "0.100000000"
  "1.64e-10" => "99.999999983"
  "1.60e-10" => "99.999999984"
  "1.50e-11" => "99.999999998"
  "1.49e-11" => "99.999999998"
  "1.01e-11" => "99.999999998"
  "1.00e-11" => "99.999999999"
  "5.00e-12" => "99.999999999"
}

test "the smallest odds still show eleven nines" {
  expect percent(each("4.99e-12", "1e-12", "1e-30", "1e-4000", "1e-9223372036854775808"))
    == "99.999999999"
}

// This writes out 1 - high as one would by hand, and drops the digits that don't fit.
fn by_hand(high: Odds) -> Text {
  places = "{"9".repeat(-high.exponent - 1)}{(1000 - high.digits).zero_pad(3)}".pad_end(20, '0')
  kept = places[..11].to_int() else panic("these are digits")
  "{kept / 1_000_000_000}.{(kept % 1_000_000_000).zero_pad(9)}"
}

test "every upper end from 1.00e-18 to 9.99e-1 gets what's worked out by hand" {
  for exponent in -18..0 {
    for digits in 100..=999 {
      high = Odds { digits, exponent }
      expect durability(high).text() == by_hand(high)
    }
  }
}
