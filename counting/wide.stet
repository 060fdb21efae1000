// Arithmetic that the prelude has for an Int but not for an i128. Sums and differences of a
// caller's numbers can outgrow an Int, so the package works in i128 throughout.

// Returns the greatest common divisor. If one number is 0, that's the other.
pub fn gcd(a: i128, b: i128) -> i128 {
  require a >= 0, b >= 0

  var larger = a, smaller = b
  while smaller > 0 {
    decreases smaller

    (larger, smaller) = (smaller, larger % smaller)
  }

  larger
}

// Returns the x from 0 to `modulus - 1` for which `number * x` is 1 more than a multiple of
// `modulus`. The two have to have no common factor.
pub fn inverse(number: i128, modulus: i128) -> i128 {
  require number >= 1, modulus >= 1

  // Modulo `modulus`, each remainder is `number` times its factor.
  var remainder = modulus
  var factor: i128 = 0
  var next_remainder = number % modulus
  var next_factor: i128 = 1
  while next_remainder > 0 {
    decreases next_remainder

    quotient = remainder / next_remainder
    (remainder, next_remainder) = (next_remainder, remainder % next_remainder)
    (factor, next_factor) = (next_factor, factor - quotient * next_factor)
  }

  factor.floor_mod(modulus)
}

// Returns the sum of (start + i * slope) / divisor, rounded down, for each i below `count`. That
// counts the grid points under a line, and swapping the axes shrinks it as in Euclid's algorithm.
pub fn sum_of_quotients(count: i128, start: i128, slope: i128, divisor: i128) -> i128 {
  require count >= 0, start >= 0, slope >= 0, divisor >= 1

  var sum: i128 = 0
  var columns = count, offset = start, rise = slope, run = divisor
  loop {
    sum += offset / run * columns + rise / run * (columns * (columns - 1) / 2)
    end = offset % run + rise % run * columns
    if end < run { return sum }
    (columns, offset, rise, run) = (end / run, end % run, run, rise % run)
  }
}

expect sum_of_quotients(4, 3, 6, 10) == 0 + 0 + 1 + 2 and sum_of_quotients(0, 9, 9, 2) == 0
expect inverse(3, 7) == 5 and inverse(10, 7) == 5 and inverse(4, 1) == 0
expect gcd(12, 18) == 6 and gcd(0, 7) == 7 and gcd(7, 0) == 7
