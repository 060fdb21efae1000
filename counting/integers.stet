// A few things that `big` leaves out.

import big { Integer }

pub fn factorial(n: Size) -> Integer {
  var product = Integer.from_int(1)
  for factor in 2..=n { product = product.mul_int(factor) }
  product
}

// Returns the product of the `count` numbers just above `below`.
pub fn rising(below: i128, count: Size) -> Integer {
  require below >= 0

  // As many factors as fit are multiplied as an i128 first.
  per_word = 126 / Integer.from_i128(below + count + 1).magnitude.bit_length()
  var product = Integer.from_int(1)
  for start in 0..count by per_word {
    var word: i128 = 1
    for nth in start..min(start + per_word, count) { word *= below + nth + 1 }
    product = product.mul(Integer.from_i128(word))
  }

  product
}

// Returns the quotient and the remainder.
pub fn divide(number: Integer, divisor: Integer) -> (Integer, Integer) {
  division = number.div_rem_floor(divisor) else panic("divided by 0")
  (division.quotient, division.remainder)
}

pub fn gcd(a: Integer, b: Integer) -> Integer { a.magnitude.gcd(b.magnitude).to_integer() }

pub fn lcm(a: Integer, b: Integer) -> Integer { a.mul(divide(b, gcd(a, b)).0) }

pub fn sum(numbers: [Integer]) -> Integer {
  var total = Integer.from_int(0)
  for number in numbers { total = total.add(number) }
  total
}

// Lays ranges of these sizes end to end from 0. Returns which of them holds `number`, and how far
// into that range it is.
pub fn locate(number: Integer, sizes: [Integer]) -> (Int, Integer) {
  var rest = copy number
  for at, size in sizes {
    if rest.compare(size) < 0 { return (at, rest) }
    rest = rest.sub(size)
  }

  panic("the number is past the last range")
}

// A Fisher-Yates shuffle, whose choices are the digits of `order`, which is below size factorial.
pub fn rearrange(edit values: [i128], order: Integer) {
  var rest = copy order
  for last in 1..values.size {
    (quotient, digit) = divide(rest, Integer.from_int(last + 1))
    values.swap(last, digit.to_int() else panic("a digit is small"))
    rest = quotient
  }
}

expect factorial(0).to_int() == 1 and factorial(5).to_int() == 120
expect rising(4, 3).to_int() == 5 * 6 * 7 and rising(0, 100) == factorial(100)
