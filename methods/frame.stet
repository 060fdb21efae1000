// Ascending lists of `size` numbers from 0 to `height` that add up to `sum`. These are the
// partitions that fit in a frame, and every split into alike, interchangeable parts is one of them,
// scaled and shifted.

import big { Integer }
import ../counting/group { Group, triangle }
import ../counting/progression { Progression }
import ../counting/series { Series }
import ../counting/sums { Sums }
import ../counting/table { Table }

pub data Frame { size: Size, height: i128, sum: i128 } where height >= 0 and sum >= 0

// Measuring each number down from the top pairs the lists up with those of another sum. This is
// the smaller of the two sums, which is the cheaper to work with.
pub fn Frame.nearer_sum(self) -> i128 { min(@sum, @height * @size - @sum) }

// Returns the list that has this rank. It takes a table with `nearer_sum()` entries.
pub fn Frame.nth(self, rank: Integer) -> List<i128> {
  numbers = Frame { ..self, sum: @nearer_sum() }.walk(rank)
  if @nearer_sum() == @sum { numbers } else { numbers.reversed().map(number => @height - number) }
}

// Either the smallest number is at the floor, or the floor can be raised by 1. Each choice leaves a
// smaller frame, whose counts are a Gaussian binomial that's two passes away from this frame's.
fn Frame.walk(self, rank: Integer) -> List<i128> {
  var size = @size, sum = Int(@sum), height = Int(min(@height, @sum))
  var counts = Table.one(sum)
  for gap in 1..=min(size, height) {
    counts.divide(gap)
    counts.multiply(max(size, height) + gap)
  }

  var numbers = List<i128>(), floor: i128 = 0, rank_left = copy rank
  while sum > 0 {
    counts.divide(size + height)
    at_floor = counts.at(sum).sub(counts.at(sum - size))
    if rank_left.compare(at_floor) < 0 {
      numbers.push(floor)
      counts.multiply(size)
      size -= 1
    } else {
      rank_left = rank_left.sub(at_floor)
      sum -= size
      counts.truncate(sum)
      counts.multiply(height)
      height -= 1
      floor += 1
    }
  }

  numbers.grow_to(@size, floor)
  numbers
}

// Returns a range that holds every number that some list has at this position.
pub fn Frame.candidates(self, position: Int) -> Progression? {
  later = @size - position - 1
  least = -(@height * later - @sum).floor_div(position + 1)
  Progression(0, @height, 1).between(least, @sum / (later + 1))
}

// For each of `numbers`, which are among the candidates, counts the lists that have it at
// `position`.
pub fn Frame.ways_at(self, position: Int, numbers: Progression) -> List<Integer> {
  later = @size - position - 1
  if numbers.size() <= (position + 1) * (later + 1) {
    return numbers.values().map(number => @ways_for_one(position, number))
  }

  if @nearer_sum() == @sum { return @ways_for_many(position, numbers) }
  flipped = Progression(@height - numbers.last, @height - numbers.first, 1)
  Frame { ..self, sum: @nearer_sum() }.ways_for_many(later, flipped).reversed()
}

// The earlier numbers are at most this one, and the later ones at least.
fn Frame.ways_for_one(self, position: Int, number: i128) -> Integer {
  earlier = Group { values: Progression(0, number, 1), size: position }
  later = Group { values: Progression(number, @height, 1), size: @size - position - 1 }
  Sums([earlier, later], @sum - number, @sum - number, 1).ways(@sum - number)
}

// This counts the same as `ways_for_one`, with both groups' numerators multiplied out by the
// q-binomial theorem. Then a term's series is the same for every number, and only its power moves.
fn Frame.ways_for_many(self, position: Int, numbers: Progression) -> List<Integer> {
  later = @size - position - 1
  var ways = List.filled(Int(numbers.size()), Integer.from_int(0))
  for i in 0..=position {
    for j in 0..=later {
      start = @sum - triangle(i) - triangle(j) - @height * j
      slope = later + 1 + i - j
      highest_power = start - numbers.first * slope
      if highest_power < 0 { break }

      var series = Series.one(highest_power, ways.size)
      gaps = [i, position - i, j, later - j].flat_map(n => List.filled_by(n, at => i128(at + 1)))
      series.multiply([], gaps)
      for at in 0..ways.size {
        term = series.at(start - numbers.at(at) * slope)
        ways[at] = if (i + j) % 2 == 0 { ways[at].add(term) } else { ways[at].sub(term) }
      }
    }
  }

  ways
}
