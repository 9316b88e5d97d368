// Products of the user's figures, with no rounding. In floats, two that are equal can come out
// unequal, as 1.15 * 86,400 and 99,360 do, and so fall on the wrong side of a rule's limit.
import big { Integer }

// Its value is digits * 10^exponent.
pub type Product { digits: Integer, exponent: Int }

// Each factor counts as the decimal number that it prints as.
pub fn product(factors: [F64]) -> Product {
  var total = Product { digits: Integer.from_int(1), exponent: 0 }
  for factor in factors {
    (digits, exponent) = factor.decimal_digits() else panic("a factor is finite")
    total = Product { digits: total.digits.mul_int(digits), exponent: total.exponent + exponent }
  }

  total
}

pub fn Product.is_above(self, other: Product) -> Bool {
  unit = min(@exponent, other.exponent)
  @in_units(unit).compare(other.in_units(unit)) > 0
}

// The value as a whole number of 10^unit.
fn Product.in_units(self, unit: Int) -> Integer {
  require unit <= @exponent

  @digits.mul(Integer.from_int(10).pow(@exponent - unit))
}
