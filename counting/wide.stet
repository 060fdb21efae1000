// Arithmetic that the prelude has for an Int but not for an i128. Sums and differences of a
// caller's numbers can outgrow an Int, so the package works in i128 throughout.

// Returns the greatest common divisor. If one number is 0, that's the other.
pub fn gcd(a: i128, b: i128) -> i128 {
  require a >= 0, b >= 0

  var larger = a, smaller = b
  while smaller > 0 {
    decreases smaller

    (larger, smaller) = (smaller, larger % smaller)
  }

  larger
}

expect gcd(12, 18) == 6 and gcd(0, 7) == 7 and gcd(7, 0) == 7
