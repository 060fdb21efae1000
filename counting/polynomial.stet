// A polynomial in x that stores only its nonzero terms, so its powers can be enormous.

import big { Integer }

pub data Term { power: i128, coefficient: Integer }

// The terms are in ascending order of power.
pub type Polynomial { pub readonly terms: List<Term> }

pub type Sign = plus | minus

pub fn Polynomial.one() -> Polynomial {
  Polynomial { terms: [Term { power: 0, coefficient: Integer.from_int(1) }] }
}

// Returns the coefficient of x^power.
pub fn Polynomial.at(self, power: i128) -> Integer {
  @terms.first_where(term => term.power == power)?.coefficient else Integer.from_int(0)
}

// How much memory the powers and the coefficients take.
pub fn Polynomial.bytes(self) -> Int {
  @terms.sum(term => 16 + 8 * term.coefficient.magnitude.limbs.size)
}

// Returns the product with 1 + x^gap or 1 - x^gap, without the powers above `last`.
pub fn Polynomial.times(self, sign: Sign, gap: i128, last: i128) -> Polynomial {
  require gap >= 1

  var terms = List<Term>(), next = 0
  for term in @terms {
    power = term.power + gap
    if power > last { break }
    while next < @terms.size and @terms[next].power < power {
      terms.push(@terms[next])
      next += 1
    }

    var coefficient = if sign is :plus { term.coefficient } else { term.coefficient.neg() }
    if next < @terms.size and @terms[next].power == power {
      coefficient = coefficient.add(@terms[next].coefficient)
      next += 1
    }

    if not coefficient.is_zero() { terms.push(Term { power, coefficient }) }
  }

  for term in @terms[next..] {
    if term.power <= last { terms.push(term) }
  }

  Polynomial { terms }
}

// Keeps the even powers if `parity` is 0, or the odd ones if it's 1, and halves them.
pub fn Polynomial.halved(take self, parity: i128) -> Polynomial {
  var terms = take @terms
  terms.retain(term => term.power % 2 == parity)
  for edit term in terms { term.power /= 2 }
  Polynomial { terms }
}
