import big { Nat }
import random
import ../model
import ../splits { Part }
import ./lengths { Lengths }
import ./ordered { Ordered }

type Several = Int where 5 <= it <= 40

// `tails` is the model's, for at least `size` parts.
fn ways(tails: [Map<Int, Integer>], size: Int, total: Int) -> Integer {
  tails[tails.size - 1 - size].get(total) else Integer.from_int(0)
}

// Returns how many splits of the same length and total come before this one.
fn rank_of(split: [Int], tails: [Map<Int, Integer>]) -> Integer {
  claim terminates

  if split.size <= 1 { return Integer.from_int(0) }
  (left, right) = (split[..split.size / 2], split[split.size / 2..])
  var rank =
    rank_of(left, tails).mul(ways(tails, right.size, right.sum())).add(rank_of(right, tails))
  for lower, left_ways in tails[tails.size - 1 - left.size] {
    if lower < left.sum() {
      rank = rank.add(left_ways.mul(ways(tails, right.size, split.sum() - lower)))
    }
  }

  rank
}

// If a rank can be read back from its split, no split has two ranks.
test "the rank of a split of many parts can be read back" (seed: u64, size: Several) {
  var rng = random.new(seed)
  height = 1 + rng.below(9)
  total = rng.below(size * height + 1)
  tails = model.count_tails(List.filled(size, Part { min: 0, max: height }))
  count = ways(tails, size, total)
  method = Long(Progression(0, height, 1), [size], total)
  expect method.lengths() == [Share { value: size, ways: count }]

  var ranks: List<Integer> = [Integer.from_int(0), count.sub_int(1)]
  for _ in 0..5 {
    ranks.push(integers.divide(Nat.from_bytes(rng.bytes(32)).to_integer(), count).1)
  }

  for rank in ranks {
    split = method.nth(rank).map(value => Int(value))
    expect split.size == size and split.sum() == total and split.all(value => 0 <= value <= height)
    expect rank_of(split, tails) == rank
  }
}

test "many lengths have the same counts and distributions as in an Ordered" (
  seed: u64,
  most: Several,
) {
  var rng = random.new(seed)
  (low, step, height) = (rng.below(21) - 10, 1 + rng.below(5), rng.below(12))
  values = Progression(low, low + step * height, step)
  total = most * low + step * rng.below(most * height + 1)
  fewest = rng.below(most + 1)
  rarity = each(1, 2, 12)
  sizes = Lengths { fewest, most }.list().filter(size => size == most or rng.below(rarity) == 0)
  method = Long(values, sizes, total)
  expected = Ordered(List.filled(most, values), sizes, total)
  expect method.lengths() == expected.lengths()

  (position, from, to) = (rng.below(most), low - 5 + rng.below(10), low + rng.below(60))
  expect method.distribution(position, from, to, Scales {})
    == expected.distribution(position, from, to, Scales {})
}
