// Counts the ways for `size` numbers from 0 to `height` to add up to each sum. With a height of 1,
// that's a row of Pascal's triangle. A row is worked out directly, without the rows before it.

import big { Integer }
import ./integers

const zero = Integer.from_int(0)

// The counts read the same from either end, so `counts` goes no further than the middle.
pub type Row { pub readonly size: Size, height: i128, counts: List<Integer> }

// Prepares to count the sums that are at most `depth` from either end.
//
// The row's series is f = ((1 - x^k) / (1 - x))^n, where n is the size and k is the height plus 1.
// So (1 - x) (1 - x^k) f' = n (1 - k x^(k - 1) + (k - 1) x^k) f, and comparing the coefficients of
// x^(sum - 1) gives each count from three earlier ones.
pub fn Row.new(size: Size, height: i128, depth: i128) -> Row {
  require height >= 0, depth >= 0

  var counts: List<Integer> = [Integer.from_int(1)]
  for sum in 1..=Int(min(depth, height * size / 2)) {
    var scaled = counts[sum - 1].mul_int(size + sum - 1)
    if sum > height {
      k = Int(height) + 1
      scaled = scaled.add(counts[sum - k].mul_int(sum - k - size * k))
      if sum > k {
        scaled = scaled.add(counts[sum - k - 1].mul_int(size * (k - 1) + k + 1 - sum))
      }
    }

    counts.push(integers.divide(scaled, Integer.from_int(sum)).0)
  }

  Row { size, height, counts }
}

// Returns the row for one more number, to at most this row's depth. This only adds and subtracts,
// so it's several times quicker than starting again.
pub fn Row.next(self, depth: i128) -> Row {
  var counts: List<Integer> = [Integer.from_int(1)]
  for sum in 1..=Int(min(depth, @height * (@size + 1) / 2)) {
    uncapped = counts[sum - 1].add(@ways(sum))
    counts.push(if sum > @height { uncapped.sub(@ways(sum - @height - 1)) } else { uncapped })
  }

  Row { size: @size + 1, height: @height, counts }
}

// The sum has to be within the row's depth of an end, or beyond that end.
pub fn Row.ways(self, sum: i128) -> read Integer {
  depth = depth_of(@size, @height, sum)
  if depth < 0 { zero } else { @counts[Int(depth)] }
}

// How far a sum is from the nearer end of its row.
pub fn depth_of(size: Size, height: i128, sum: i128) -> i128 { min(sum, height * size - sum) }

// At most about how much memory a row takes. No count is above (height + 1)^size, or above what
// numbers with no maximum would have, which is less than (3 + 3 depth / size)^size.
pub fn most_bytes(size: Size, height: i128, depth: i128) -> F64 {
  choices = min(F64(height + 1), 3.0 + 3.0 * F64(depth) / F64(size))
  F64(depth + 1) * F64(size) * choices.log2() / 8.0
}
