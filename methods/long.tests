import big { Nat }
import random
import ../model
import ../splits { Part }
import ./lengths { Lengths }
import ./ordered { Ordered }

type Several = Int where 5 <= it <= 40

// `tails` is the model's, for at least `size` parts.
fn ways(tails: [Map<Int, Integer>], size: Int, total: Int) -> Integer {
  tails[tails.size - 1 - size].get(total) else Integer.from_int(0)
}

// Returns how many splits of the same length and total come before this one.
fn rank_of(split: [Int], height: Int, tails: [Map<Int, Integer>]) -> Integer {
  claim terminates

  if split.size <= 1 { return Integer.from_int(0) }
  if is_quicker_one_by_one(split.size, height, split.sum()) {
    return place_in_dictionary(split, height, tails)
  }

  (left, right) = (split[..split.size / 2], split[split.size / 2..])
  var rank = rank_of(left, height, tails)
    .mul(ways(tails, right.size, right.sum()))
    .add(rank_of(right, height, tails))
  left_sums = bands(split.size, height, split.sum()).flat_map(band => band.values())
  for earlier in left_sums[..left_sums.find(left.sum()) else panic("a band has it")] {
    rest = split.sum() - Int(earlier)
    rank = rank.add(ways(tails, left.size, Int(earlier)).mul(ways(tails, right.size, rest)))
  }

  rank
}

fn place_in_dictionary(split: [Int], height: Int, tails: [Map<Int, Integer>]) -> Integer {
  is_high = 2 * split.sum() > height * split.size
  numbers = split.map(number => if is_high { height - number } else { number })
  var rank = Integer.from_int(0)
  for at, number in numbers {
    for lower in 0..number {
      rank = rank.add(ways(tails, numbers.size - at - 1, numbers[at..].sum() - lower))
    }
  }

  rank
}

test "the bands have each sum of the left half once" (seed: u64) {
  var rng = random.new(seed)
  (size, height) = (2 + rng.below(300), 1 + rng.below(20))
  sum = rng.below(size * height + 1)
  all = Progression(0, height * (size / 2), 1).between(sum - height * (size - size / 2), sum)
  expect bands(size, height, sum).flat_map(band => band.values()).sorted() == all?.values()
}

// If a rank can be read back from its split, no split has two ranks.
test "the rank of a split of many parts can be read back" (seed: u64, size: Several) {
  var rng = random.new(seed)
  height = 1 + rng.below(9)
  total = rng.below(size * height + 1)
  tails = model.count_tails(List.filled(size, Part { min: 0, max: height }))
  count = ways(tails, size, total)
  method = Long(Progression(0, height, 1), [size], total)
  expect method.lengths() == [Share { value: size, ways: count }]

  var ranks: List<Integer> = [Integer.from_int(0), count.sub_int(1)]
  for _ in 0..5 {
    ranks.push(integers.divide(Nat.from_bytes(rng.bytes(32)).to_integer(), count).1)
  }

  for rank in ranks {
    split = method.nth(rank).map(value => Int(value))
    expect split.size == size and split.sum() == total and split.all(value => 0 <= value <= height)
    expect rank_of(split, height, tails) == rank

    listed = one_by_one(size, height, total, rank).map(value => Int(value))
    expect listed.sum() == total and listed.all(value => 0 <= value <= height)
    expect place_in_dictionary(listed, height, tails) == rank
  }
}

test "many lengths have the same counts and distributions as in an Ordered" (
  seed: u64,
  most: Several,
) {
  var rng = random.new(seed)
  (low, step, height) = (rng.below(21) - 10, 1 + rng.below(5), rng.below(12))
  values = Progression(low, low + step * height, step)
  total = most * low + step * rng.below(most * height + 1)
  fewest = rng.below(most + 1)
  rarity = each(1, 2, 12)
  lengths = Lengths { fewest, most }.list().filter(size => size == most or rng.below(rarity) == 0)
  method = Long(values, lengths, total)
  expected = Ordered(List.filled(most, values), lengths, total)
  expect method.lengths() == expected.lengths()

  (position, from, to) = (rng.below(most), low - 5 + rng.below(10), low + rng.below(60))
  expect method.distribution(position, from, to, Scales {})
    == expected.distribution(position, from, to, Scales {})
}

type Few = Int where 1 <= it <= 9
type Doublings = Int where 0 <= it <= 55

// Near the bottom both number the splits in dictionary order.
test "wide parts are drawn one by one, just as in an Ordered" (
  seed: u64,
  size: Few,
  doublings: Doublings,
) {
  var rng = random.new(seed)
  height = 1 + rng.below(1 << doublings)
  total = rng.below(size * height / 2 + 1)
  expected = Ordered(List.filled(size, Progression(0, height, 1)), [size], total)
  expect Long(Progression(0, height, 1), [size], total).lengths() == expected.lengths()

  rank = integers.divide(Nat.from_bytes(rng.bytes(300)).to_integer(), expected.lengths()[0].ways).1
  expect one_by_one(size, height, total, rank) == expected.nth(rank)
}
