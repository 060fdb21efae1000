// The first coefficients of a power series in x, as whole numbers of any size.
//
// They lie side by side in one list, in two's complement, so that a pass over them allocates
// nothing. All have the same number of 64-bit limbs, which grows when it has to.

import big { Integer, Nat }

pub type Table { limbs: List<u64>, width: Size } where width >= 1

// Returns the series 1, with room for the powers of x from 0 to `last`.
pub fn Table.one(last: Int) -> Table {
  require last >= 0

  var limbs = List.filled(last + 1, u64(0))
  limbs[0] = 1
  Table { limbs, width: 1 }
}

// Takes the coefficients from x^0 on, with `width` limbs each.
pub fn Table.of(take limbs: List<u64>, width: Size) -> Table { Table { limbs, width } }

// The highest power of x that the table holds.
pub fn Table.last(self) -> Int { @limbs.size / @width - 1 }

// How much memory the coefficients take.
pub fn Table.bytes(self) -> Int { 8 * @limbs.size }

// Returns the coefficient of x^power, which is 0 for a negative power.
pub fn Table.at(self, power: Int) -> Integer {
  require power <= @last()

  if power < 0 { return Integer.from_int(0) }
  to_integer(@limbs[power * @width..(power + 1) * @width])
}

// Reads one coefficient's limbs.
pub fn to_integer(cell: [u64]) -> Integer {
  if extension(cell) == 0 { return Nat.from_limbs(cell).to_integer() }
  Nat.from_limbs(cell.map(limb => ~limb)).to_integer().add_int(1).neg()
}

// Forgets the powers above `last`.
pub fn Table.truncate(edit self, last: Int) { @limbs.truncate((last + 1) * @width) }

// Multiplies the series by 1 - x^gap.
pub fn Table.multiply(edit self, gap: Int) { @take_differences(gap, gap) }

// Subtracts from each coefficient, starting at `first`, the one that was `gap` before it.
pub fn Table.take_differences(edit self, gap: Int, first: Int) {
  require 1 <= gap <= first

  if first > @last() { return }
  @make_room(1)
  width = @width
  for power in reverse first..@last() + 1 {
    to = power * width
    from = to - gap * width
    var borrow: i128 = 0
    for limb in 0..width {
      difference = i128(@limbs[to + limb]) - @limbs[from + limb] + borrow
      @limbs[to + limb] = u64.wrap(difference)
      borrow = difference >> 64
    }
  }
}

// Divides the series by 1 - x^gap, which replaces the coefficients with running sums.
pub fn Table.divide(edit self, gap: Int) {
  require gap >= 1

  if gap > @last() { return }
  @make_room((@last() / gap + 1).bit_width())
  width = @width
  for power in gap..@last() + 1 {
    to = power * width
    from = to - gap * width
    var carry: i128 = 0
    for limb in 0..width {
      sum = i128(@limbs[to + limb]) + @limbs[from + limb] + carry
      @limbs[to + limb] = u64.wrap(sum)
      carry = sum >> 64
    }
  }
}

// Makes sure that every coefficient could grow by this many bits.
fn Table.make_room(edit self, bits: Int) {
  require 1 <= bits <= 62

  if @has_room(bits) { return }
  var wider = List<u64>()
  wider.reserve((@last() + 1) * (@width + 1))
  for cell in @limbs.chunks(@width) {
    wider.extend(cell)
    wider.push(extension(cell))
  }

  self = Table { limbs: wider, width: @width + 1 }
}

fn Table.has_room(self, bits: Int) -> Bool {
  require 1 <= bits <= 62

  for at in @width - 1..@limbs.size by @width {
    top = @limbs[at]
    magnitude = if is_negative(top) { ~top } else { top }
    if (magnitude >> (63 - bits)) != 0 { return false }
  }

  true
}

// The limb that would come next if a coefficient were wider.
pub fn extension(cell: [u64]) -> u64 {
  if cell.last() is some(top) and is_negative(top) { ~u64(0) } else { 0 }
}

fn is_negative(top_limb: u64) -> Bool { (top_limb >> 63) == 1 }
