// Arithmetic that the prelude has for an Int but not for an i128. Sums and differences of a
// caller's numbers can outgrow an Int, so the package works in i128 throughout.

// Returns the greatest common divisor. If one number is 0, that's the other.
pub fn gcd(a: i128, b: i128) -> i128 {
  require a >= 0, b >= 0

  var larger = a, smaller = b
  while smaller > 0 {
    decreases smaller

    (larger, smaller) = (smaller, larger % smaller)
  }

  larger
}

// Returns the x from 0 to `modulus - 1` for which `number * x` is 1 more than a multiple of
// `modulus`. The two have to have no common factor.
pub fn inverse(number: i128, modulus: i128) -> i128 {
  require number >= 1, modulus >= 1

  // Modulo `modulus`, each remainder is `number` times its factor.
  var remainder = modulus
  var factor: i128 = 0
  var next_remainder = number % modulus
  var next_factor: i128 = 1
  while next_remainder > 0 {
    decreases next_remainder

    quotient = remainder / next_remainder
    (remainder, next_remainder) = (next_remainder, remainder % next_remainder)
    (factor, next_factor) = (next_factor, factor - quotient * next_factor)
  }

  factor.floor_mod(modulus)
}

expect inverse(3, 7) == 5 and inverse(10, 7) == 5 and inverse(4, 1) == 0
expect gcd(12, 18) == 6 and gcd(0, 7) == 7 and gcd(7, 0) == 7
