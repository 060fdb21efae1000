// Counts the ways for `size` numbers from 0 to `height` to add up to each sum. With a height of 1,
// that's a row of Pascal's triangle. A row is worked out directly, without the rows before it.

import big { Integer }
import ./integers

const zero = Integer.from_int(0)

// The counts read the same from either end, so `counts` goes no further than the middle. It leaves
// out the sums that are less than `shallowest` from an end.
pub type Row { pub readonly size: Size, height: i128, shallowest: i128 = 0, counts: List<Integer> }

// Prepares to count the sums that are from `shallowest` to `depth` from either end.
//
// The row's series is f = ((1 - x^k) / (1 - x))^n, where n is the size and k is the height plus 1.
// So (1 - x) (1 - x^k) f' = n (1 - k x^(k - 1) + (k - 1) x^k) f, and comparing the coefficients of
// x^(sum - 1) gives each count from three earlier ones.
pub fn Row.new(size: Size, height: i128, depth: i128, shallowest: i128 = 0) -> Row {
  require height >= 0, depth >= 0

  last = Int(min(depth, height * size / 2))
  needed = if height < last { Int(height) + 2 } else { 1 }
  var counts: List<Integer> = [Integer.from_int(1)], dropped = 0
  for sum in 1..=last {
    at = sum - dropped
    var scaled = counts[at - 1].mul_int(size + sum - 1)
    if sum > height {
      k = Int(height) + 1
      scaled = scaled.add(counts[at - k].mul_int(sum - k - size * k))
      if sum > k {
        scaled = scaled.add(counts[at - k - 1].mul_int(size * (k - 1) + k + 1 - sum))
      }
    }

    counts.push(integers.divide(scaled, Integer.from_int(sum)).0)

    // Dropping counts moves the rest, so it's done in bulk.
    spare = Int(min(shallowest, sum + 1 - needed)) - dropped
    if spare > needed / 8 {
      counts.remove_range(0, spare)
      dropped += spare
    }
  }

  Row { size, height, shallowest: dropped, counts }
}

// Prepares to count just the sums from `from` to `to`, which the numbers can all make.
pub fn Row.between(size: Size, height: i128, from: i128, to: i128) -> Row {
  (shallowest, depth) = depths_of(size, height, from, to)
  if cost_between(size, height, from, to) >= cost(size, height, depth) {
    return Row(size, height, depth, shallowest)
  }

  counts = List.filled_by(Int(depth - shallowest + 1), at => {
    by_formula(size, height, shallowest + at, size - 1)
  })

  Row { size, height, shallowest, counts }
}

// Returns how near to an end those sums get, and how far from one.
fn depths_of(size: Size, height: i128, from: i128, to: i128) -> (i128, i128) {
  (min(from, height * size - to), min(min(to, height * size - from), height * size / 2))
}

// Returns the ways to make any sum up to this one. That's as if one more number, with no maximum,
// made up the rest.
pub fn ways_up_to(size: Size, height: i128, sum: i128) -> Integer {
  by_formula(size, height, sum, size)
}

// Counts the ways for `bars + 1` numbers to make the sum, where `size` of them are at most
// `height`. With no maximums that's (sum + bars) choose bars. The rest is inclusion and exclusion
// over how many of them are too high.
fn by_formula(size: Size, height: i128, sum: i128, bars: Size) -> Integer {
  var scaled = Integer.from_int(0), choices = Integer.from_int(1)
  for over in 0..=size {
    rest = sum - over * (height + 1)
    if rest < 0 { break }
    scaled = scaled.add(integers.rising(rest, bars).mul(choices))
    choices = integers.divide(choices.mul_int(over - size), Integer.from_int(over + 1)).0
  }

  integers.divide(scaled, integers.rising(0, bars)).0
}

// Returns the row for one more number, to at most this row's depth. This only adds and subtracts,
// so it's several times quicker than starting again.
pub fn Row.next(self, depth: i128) -> Row {
  require @shallowest == 0

  var counts: List<Integer> = [Integer.from_int(1)]
  for sum in 1..=Int(min(depth, @height * (@size + 1) / 2)) {
    uncapped = counts[sum - 1].add(@ways(sum))
    counts.push(if sum > @height { uncapped.sub(@ways(sum - @height - 1)) } else { uncapped })
  }

  Row { size: @size + 1, height: @height, counts }
}

// The sum has to be one that the row was prepared for, or beyond an end.
pub fn Row.ways(self, sum: i128) -> read Integer {
  depth = depth_of(@size, @height, sum)
  if depth < 0 { zero } else { @counts[Int(depth - @shallowest)] }
}

// How far a sum is from the nearer end of its row.
pub fn depth_of(size: Size, height: i128, sum: i128) -> i128 { min(sum, height * size - sum) }

// At most about how much memory a row takes.
pub fn most_bytes(size: Size, height: i128, depth: i128) -> F64 {
  F64(depth + 1) * most_bits(size, height, depth) / 8.0
}

// No count is above (height + 1)^size, or above what numbers with no maximum would have, which is
// less than (3 + 3 depth / size)^size.
fn most_bits(size: Size, height: i128, depth: i128) -> F64 {
  F64(size) * min(F64(height + 1), 3.0 + 3.0 * F64(depth) / F64(max(size, 1))).log2()
}

// About how many nanoseconds `Row.new` takes.
pub fn cost(size: Size, height: i128, depth: i128) -> F64 {
  F64(depth) * (150.0 + most_bits(size, height, depth) / 6.0)
}

// The same for `Row.between`.
pub fn cost_between(size: Size, height: i128, from: i128, to: i128) -> F64 {
  (shallowest, depth) = depths_of(size, height, from, to)
  min(F64(depth - shallowest + 1) * formula_cost(size, height, depth), cost(size, height, depth))
}

// The same for one count by the formula, which doesn't grow with the sum if the height does too.
pub fn formula_cost(size: Size, height: i128, sum: i128) -> F64 {
  limbs = F64(size) * F64(sum + size + 1).log2() / 64.0
  F64(sum / (height + 1) + 2) * (200.0 + limbs * (30.0 + limbs / 2.0))
}
