// A power series that's a sum of polynomials, each divided by some factors 1 - x^gap.
//
// Counts that have the same factors below are added up first, and then take one Series between
// them.

import big { Integer }
import ./polynomial { Polynomial }
import ./progression { Progression }
import ./series { Series }
import ./wide

// The key is the gaps below, in ascending order.
pub type Quotients { numerators: Map<List<i128>, Polynomial> = Map() }

pub fn Quotients.zero() -> Quotients { Quotients {} }

pub fn Quotients.of(take numerator: Polynomial, below: [i128]) -> Quotients {
  var quotients = Quotients {}
  quotients.put(below.sorted(), numerator)
  quotients
}

fn Quotients.put(edit self, take below: List<i128>, take numerator: Polynomial) {
  sum = if @numerators.swap_remove(below) is some(own) { own.plus(numerator) } else { numerator }
  if not sum.powers.is_empty() { @numerators[below] = sum }
}

pub fn Quotients.add(edit self, take other: Quotients) {
  for (below, numerator) in other.numerators.into_list() { @put(below, numerator) }
}

// Returns the sum of `term(from)` to `term(end - 1)`. Adding by halves spares the long sums from
// being copied for each short term.
pub fn sum_of(from: Int, end: Int, term: fn(Int) -> Quotients) -> Quotients {
  claim terminates
  decreases max(end - from, 0)

  if end <= from { return Quotients {} }
  if end == from + 1 { return term(from) }
  middle = from + (end - from) / 2

  // allow(deep-input): the range halves at each level.
  var sum = sum_of(from, middle, term)
  sum.add(sum_of(middle, end, term))
  sum
}

// Returns the product with `factor`, without the powers above `last`.
pub fn Quotients.scaled(self, factor: Integer, last: i128) -> Quotients {
  var product = Quotients {}
  for below, numerator in @numerators { product.put(below, numerator.scaled(factor, 0, last)) }
  product
}

// Returns the product with the series for one more part, without the powers above `last`.
pub fn Quotients.with_part(self, part: Progression, last: i128) -> Quotients {
  var product = Quotients {}
  for below, numerator in @numerators {
    raised = numerator.scaled(Integer.from_int(1), part.first, last)
    if part.size() == 1 {
      product.put(below, raised)
    } else {
      capped = raised.times_binomial(:minus, part.size() * part.step, last)
      product.put((below + [part.step]).sorted(), capped)
    }
  }

  product
}

pub fn Quotients.terms(self) -> Int { @numerators.map((_, own) => own.powers.size).sum() }

// Returns the series up to `last` as one polynomial, with nothing below.
pub fn Quotients.expanded(take self, last: i128) -> Quotients {
  // Taking the longest lists of gaps first lets those that start alike share their divisions.
  longest = @numerators.map((below, _) => below.size).max() else 0
  for size in reverse 1..=longest {
    for below in @numerators.keys().filter(gaps => gaps.size == size) {
      numerator = @numerators.swap_remove(below) else panic("it's a key")
      @put(below[..size - 1], numerator.divided(below[size - 1], last))
    }
  }

  @scaled(Integer.from_int(1), last)
}

// Returns the coefficient of each of these powers, after dividing by 1 - x^gap for `more` gaps.
pub fn Quotients.at(self, powers: [i128], more: [i128]) -> List<Integer> {
  var sums = List.filled(powers.size, Integer.from_int(0))
  highest = powers.max() else return sums
  for below, numerator in @numerators {
    lowest = numerator.powers[0]
    if lowest > highest { continue }
    gaps = below + more
    unit = unit_of(numerator, gaps)
    own_gaps = gaps.map(gap => gap / unit)
    series = Series.of(numerator.in_units(unit), own_gaps, (highest - lowest) / unit, powers.size)
    for at, power in powers {
      if power < lowest or (unit > 1 and (power - lowest) % unit != 0) { continue }
      sums[at] = sums[at].add(series.at((power - lowest) / unit))
    }
  }

  sums
}

// Returns a number that divides the gaps, and the difference between any two powers.
fn unit_of(numerator: Polynomial, gaps: [i128]) -> i128 {
  var unit: i128 = 0
  for gap in gaps { unit = wide.gcd(unit, gap) }
  for power in numerator.powers {
    if unit == 1 { break }
    unit = wide.gcd(unit, power - numerator.powers[0])
  }

  max(unit, 1)
}
