fn order(left: [F64], right: [F64]) -> Text {
  if product(left).is_above(product(right)) { return "above" }
  if product(right).is_above(product(left)) { "below" } else { "equal" }
}

test order {
  [1.15, 86_400.0], [99_360.0]                    => "equal"
  [0.1, 3.0], [0.3]                               => "equal"
  [0.1, 3.0], [0.30000000000000004]               => "below"
  [1.0000000000000002, 0.9999999999999998], [1.0] => "below"
  [1e30, 1e-30], [1.0]                            => "equal"
  [1e30, 1e30, 256.0], [1e-30, 1e-30]             => "above"
}

test "products are ordered as whole numbers are" (a: u16, b: u16, c: u32) {
  expect product([F64.from_decimal(a, -7), F64.from_decimal(b, 4)])
      .is_above(product([F64.from_decimal(c, -3)]))
    == (Int(a) * b > c)
}
