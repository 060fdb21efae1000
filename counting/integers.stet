// A few things that `big` leaves out.

import big { Integer }

pub fn factorial(n: Size) -> Integer {
  var product = Integer.from_int(1)
  for factor in 2..=n { product = product.mul_int(factor) }
  product
}

// Returns the quotient and the remainder.
pub fn divide(number: Integer, divisor: Integer) -> (Integer, Integer) {
  division = number.div_rem_floor(divisor) else panic("divided by 0")
  (division.quotient, division.remainder)
}

pub fn sum(numbers: [Integer]) -> Integer {
  var total = Integer.from_int(0)
  for number in numbers { total = total.add(number) }
  total
}

expect factorial(0).to_int() == 1 and factorial(5).to_int() == 120
