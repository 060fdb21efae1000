// An exact fraction, for chances.

import big { Integer }
import ./integers

pub data Fraction { numerator: Integer, denominator: Integer }

// Returns the fraction in lowest terms. The denominator has to be above 0.
pub fn reduced(numerator: Integer, denominator: Integer) -> Fraction {
  common = integers.gcd(numerator, denominator)
  Fraction {
    numerator: integers.divide(numerator, common).0,
    denominator: integers.divide(denominator, common).0,
  }
}

pub Fraction is Shown {
  fn text(self) -> Text { "{@numerator}/{@denominator}" }
}

expect "{reduced(Integer.from_int(6), Integer.from_int(27))}" == "2/9"
expect "{reduced(Integer.from_int(8), Integer.from_int(8))}" == "1/1"
