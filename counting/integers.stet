// A few things that `big` leaves out.

import big { Integer }

pub fn factorial(n: Size) -> Integer {
  var product = Integer.from_int(1)
  for factor in 2..=n { product = product.mul_int(factor) }
  product
}

// Returns the product of the `count` numbers just above `below`.
pub fn rising(below: i128, count: Size) -> Integer {
  require below >= 0

  // As many factors as fit are multiplied as an i128 first.
  per_word = 126 / Integer.from_i128(below + count + 1).magnitude.bit_length()
  var product = Integer.from_int(1)
  for start in 0..count by per_word {
    var word: i128 = 1
    for nth in start..min(start + per_word, count) { word *= below + nth + 1 }
    product = product.mul(Integer.from_i128(word))
  }

  product
}

// Returns the quotient and the remainder.
pub fn divide(number: Integer, divisor: Integer) -> (Integer, Integer) {
  division = number.div_rem_floor(divisor) else panic("divided by 0")
  (division.quotient, division.remainder)
}

pub fn gcd(a: Integer, b: Integer) -> Integer { a.magnitude.gcd(b.magnitude).to_integer() }

pub fn lcm(a: Integer, b: Integer) -> Integer { a.mul(divide(b, gcd(a, b)).0) }

pub fn sum(numbers: [Integer]) -> Integer {
  var total = Integer.from_int(0)
  for number in numbers { total = total.add(number) }
  total
}

// Adds to a key's count, which starts at 0.
pub fn add_to<K: Key + Copy + Owned>(edit counts: Map<K, Integer>, key: K, ways: Integer) {
  edit count = counts.get_or_insert(key, Integer.from_int(0))
  count = count.add(ways)
}

// Lays ranges of these sizes end to end from 0. Returns which of them holds `number`, and how far
// into that range it is.
pub fn locate(number: Integer, sizes: [Integer]) -> (Int, Integer) {
  var rest = copy number
  for at, size in sizes {
    if rest.compare(size) < 0 { return (at, rest) }
    rest = rest.sub(size)
  }

  panic("the number is past the last range")
}

// The same as `locate`, for a range for each value from `low` to `high`, when those are too many to
// list. `ways_from` gives the size of a value's range and all the later ones, plus any number
// that's the same for every value. So this finds the highest value that skips no more than `rank`.
pub fn locate_value(
  low: i128,
  high: i128,
  rank: Integer,
  ways_from: fn(i128) -> Integer,
) -> (i128, Integer) {
  var found = low, highest = high, remaining = ways_from(low)
  threshold = remaining.sub(rank)
  while found < highest {
    decreases highest - found

    middle = highest - (highest - found) / 2
    ways = ways_from(middle)
    if ways.compare(threshold) >= 0 {
      (found, remaining) = (middle, ways)
    } else {
      highest = middle - 1
    }
  }

  (found, remaining.sub(threshold))
}

// A Fisher-Yates shuffle, whose choices are the digits of `order`, which is below size factorial.
pub fn rearrange(edit values: [i128], order: Integer) {
  var rest = copy order
  for last in 1..values.size {
    (quotient, digit) = divide(rest, Integer.from_int(last + 1))
    values.swap(last, digit.to_int() else panic("a digit is small"))
    rest = quotient
  }
}

expect factorial(0).to_int() == 1 and factorial(5).to_int() == 120
expect rising(4, 3).to_int() == 5 * 6 * 7 and rising(0, 100) == factorial(100)

test "locate_value agrees with locate, even past empty ranges" (listed: List<u8>, pick: u16) {
  sizes = listed.map(size => Integer.from_int(size % 4)) + [Integer.from_int(1)]
  rank = divide(Integer.from_int(pick), sum(sizes)).1
  (at, rest) = locate(rank, sizes)
  found = locate_value(0, sizes.size - 1, rank, value => sum(sizes[Int(value)..]).sub_int(7))
  expect found == (i128(at), rest)
}
