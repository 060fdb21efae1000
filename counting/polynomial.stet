// A polynomial in x that stores only its nonzero terms, so its powers can be enormous.
//
// As in a Table, the coefficients lie side by side in two's complement, with `width` limbs each.

import big { Integer }
import ./table { Table, extension, to_integer }

// The powers are in ascending order, and may be negative.
pub type Polynomial { pub readonly powers: List<i128> = [], limbs: List<u64> = [], width: Size = 1 }
  where width >= 1

pub type Sign = plus | minus

pub fn Polynomial.zero() -> Polynomial { Polynomial {} }

pub fn Polynomial.one() -> Polynomial { Polynomial { powers: [0], limbs: [1] } }

// Returns the coefficient of the term at this position of `powers`.
pub fn Polynomial.coefficient(self, term: Int) -> Integer { to_integer(@cell(term)) }

fn Polynomial.cell(self, term: Int) -> [u64] { @limbs[term * @width..(term + 1) * @width] }

// Returns the coefficient of x^power.
pub fn Polynomial.at(self, power: i128) -> Integer {
  if @powers.find(power) is some(term) { @coefficient(term) } else { Integer.from_int(0) }
}

// How much memory the powers and the coefficients take.
pub fn Polynomial.bytes(self) -> Int { 16 * @powers.size + 8 * @limbs.size }

// Returns the product with 1 + x^gap or 1 - x^gap, without the powers above `last`.
pub fn Polynomial.times_binomial(self, sign: Sign, gap: i128, last: i128) -> Polynomial {
  require gap >= 1

  @merged(self, sign, gap, last)
}

// Returns the sum.
pub fn Polynomial.plus(self, other: Polynomial) -> Polynomial {
  last = (@powers.last_items(1) + other.powers.last_items(1)).max() else 0
  @merged(other, :plus, 0, last)
}

// Adds or subtracts `other` times x^shift, and leaves out the powers above `last`.
fn Polynomial.merged(self, other: Polynomial, sign: Sign, shift: i128, last: i128) -> Polynomial {
  (own_end, other_end) = (@terms_up_to(last), other.terms_up_to(last - shift))
  var sum = Polynomial { width: (max(@bits(), other.bits()) + 1).ceil_div(64) }
  var own = 0, next = 0
  while own < own_end or next < other_end {
    power = if own < own_end { @powers[own] } else { last + 1 }
    other_power = if next < other_end { other.powers[next] + shift } else { last + 1 }
    (own_after, next_after) = (own + Int(power <= other_power), next + Int(other_power <= power))
    sum.push_sum(
      min(power, other_power),
      @limbs[own * @width..own_after * @width],
      sign,
      other.limbs[next * other.width..next_after * other.width],
    )
    (own, next) = (own_after, next_after)
  }

  sum
}

// Returns the series that's this divided by 1 - x^gap, without the powers above `last`. Unless the
// division is exact, that has terms all the way to `last`.
pub fn Polynomial.divided(self, gap: i128, last: i128) -> Polynomial {
  require gap >= 1

  // Each coefficient is a sum of some of these, and comes from the one that's `gap` before it.
  var quotient = Polynomial { width: (@bits() + @powers.size.bit_width()).ceil_div(64) }
  var own = 0, next = 0, carried = List<u64>()
  loop {
    power = @powers.get(own) else (last + 1)
    echo = if next < quotient.powers.size { quotient.powers[next] + gap } else { last + 1 }
    if min(power, echo) > last { return quotient }
    (own_after, next_after) = (own + Int(power <= echo), next + Int(echo <= power))
    carried.clear()
    carried.extend(quotient.limbs[next * quotient.width..next_after * quotient.width])
    quotient.push_sum(min(power, echo), @limbs[own * @width..own_after * @width], :plus, carried)
    (own, next) = (own_after, next_after)
  }
}

// Adds a last term, unless its coefficient is 0. An empty cell stands for 0.
inline fn Polynomial.push_sum(edit self, power: i128, a: [u64], sign: Sign, b: [u64]) {
  (past_a, past_b) = (extension(a), extension(b))
  flip = if sign is :minus { ~u64(0) } else { 0 }
  var carry = flip & 1, any_bits = u64(0)
  for limb in 0..@width {
    sum = i128(a.get(limb) else past_a) + ((b.get(limb) else past_b) ^ flip) + carry
    @limbs.push(u64.wrap(sum))
    any_bits |= u64.wrap(sum)
    carry = u64.wrap(sum >> 64)
  }

  if any_bits == 0 { @limbs.truncate(@powers.size * @width) } else { @powers.push(power) }
}

// Returns the product with `factor` and x^shift, without the powers above `last`.
pub fn Polynomial.scaled(self, factor: Integer, shift: i128, last: i128) -> Polynomial {
  require not factor.is_zero()

  terms = @terms_up_to(last - shift)
  width = (@bits() + factor.magnitude.bit_length()).ceil_div(64)
  digits = factor.magnitude.limbs

  // To multiply by a negative factor, this flips each coefficient's bits and adds 1.
  flip = if factor.negative { ~u64(0) } else { 0 }
  var limbs = List.filled(terms * width, u64(0))
  for term in 0..terms {
    cell = @cell(term)
    past = extension(cell)
    for place, digit in digits {
      var carry = digit & flip
      for limb in 0..width - place {
        own = (cell.get(limb) else past) ^ flip
        sum = i128(own *% digit) + limbs[term * width + place + limb] + carry
        limbs[term * width + place + limb] = u64.wrap(sum)
        carry = own.mul_high(digit) + u64.wrap(sum >> 64)
      }
    }
  }

  Polynomial { powers: @powers[..terms].map(power => power + shift), limbs, width }
}

fn Polynomial.terms_up_to(self, last: i128) -> Int {
  @powers.partition_point(power => power <= last)
}

// How many bits it takes to hold every coefficient, with its sign.
fn Polynomial.bits(self) -> Int {
  for limb in reverse 0..@width {
    var used = u64(0)
    for start in 0..@limbs.size by @width {
      used |= @limbs[start + limb] ^ extension(@limbs[start..start + @width])
    }

    if used != 0 { return 64 * limb + used.bit_width() + 1 }
  }

  1
}

// Keeps the even powers if `parity` is 0, or the odd ones if it's 1, and halves them.
pub fn Polynomial.halved(self, parity: i128) -> Polynomial {
  var kept = Polynomial { width: @width }
  for term, power in @powers {
    if power % 2 != parity { continue }
    kept.powers.push(power / 2)
    kept.limbs.extend(@cell(term))
  }

  kept
}

// Counts each power in units, from the first. The unit has to divide their differences.
pub fn Polynomial.in_units(self, unit: i128) -> Polynomial {
  Polynomial { ..self, powers: @powers.map(power => (power - @powers[0]) / unit) }
}

// Returns the coefficients from x^0 to x^last. No power may be negative.
pub fn Polynomial.tabulate(self, last: Int) -> Table {
  var limbs = List.filled((last + 1) * @width, u64(0))
  for term in 0..@terms_up_to(last) {
    start = Int(@powers[term]) * @width
    limbs[start..start + @width].copy_from(@cell(term))
  }

  Table.of(limbs, @width)
}
