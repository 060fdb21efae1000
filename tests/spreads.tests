// Worked examples of the spreads, and of exact chances.

import ../splits { Chance, Options, OutOfBits, Part, Share, Splits }

const die = Part { min: 1, max: 6 }
const around_zero = Part { min: -2, max: 2, step: 2 }

fn ways(shares: [Share]) -> Text { shares.map(line => "{line.value}: {line.ways}").join(", ") }

fn shown(chances: [Chance]) -> Text {
  chances.map(line => "{line.value}: {line.probability}").join(", ")
}

test "by splits, a chance is the ways over the count" {
  splits = Splits.any_number(4, die)
  expect shown(splits.chances(0)) == "1: 1/2, 2: 1/4, 3: 1/8, 4: 1/8"
  expect shown(splits.length_chances()) == "1: 1/8, 2: 3/8, 3: 3/8, 4: 1/8"
  expect shown(Splits(10, [die, die, die]).length_chances()) == "3: 1/1"
}

test "dice that make 4, evenly" {
  splits = Splits.any_number(4, die, spread: :evenly)
  expect "{splits.count}" == "8" and ways(splits.lengths()) == "1: 1, 2: 3, 3: 3, 4: 1"
  expect shown(splits.length_chances()) == "1: 1/4, 2: 1/4, 3: 1/4, 4: 1/4"
  expect ways(splits.distribution(0)) == "1: 4, 2: 2, 3: 1, 4: 1"
  expect shown(splits.chances(0)) == "1: 1/2, 2: 1/6, 3: 1/12, 4: 1/4"
  expect shown(splits.chances(0, 2, 3)) == "2: 1/6, 3: 1/12"
  expect shown(splits.chances(2)) == "1: 5/12, 2: 1/12"
  expect splits.chances(4).is_empty() and splits.chances(0, 3, 2).is_empty()
}

// The first byte picks a length. Lengths 2 and 3 then lose a try if its low bits are both set.
test "a losing try keeps its length, and running out favors no split of that length" {
  splits = Splits.any_number(4, die, spread: :evenly)
  var times = Map<List<Int>, Int>()
  for pattern in 0..64 {
    bytes = [u8(pattern / 16), u8(pattern / 4 % 4), u8(pattern % 4)]
    times.increment(splits.draw_from(bytes) catch OutOfBits {} { continue })
  }

  expect times.size == 8
  expect times.all((split, seen) => seen == if split.size is 1 | 4 { 16 } else { 5 })
}

test "a losing pick is made again with new bits" {
  splits = Splits.any_number(3, die, spread: :evenly)
  bytes: List<u8> = [3, 255, 1, 1]
  expect splits.draw_from(bytes) == [2, 1]
  expect splits.draw_from(bytes.first_items(each(0..4))) fails OutOfBits {}

  var words: List<u64> = [1, 1, 255, 3]
  expect splits.draw(() => words.pop() else fail OutOfBits {}) == [2, 1]
  expect words.is_empty()
}

test "dice that make 10, evenly, with each of the options" {
  both = Options { is_interchangeable: true, is_distinct: true }
  sets = Splits.any_number(10, die, both, spread: :evenly)
  expect "{sets.count}" == "5" and ways(sets.lengths()) == "2: 1, 3: 3, 4: 1"
  expect shown(sets.length_chances()) == "2: 1/3, 3: 1/3, 4: 1/3"
  expect shown(sets.chances(0)) == "1: 5/9, 2: 1/9, 4: 1/3"

  distinct = Splits.any_number(10, die, Options { is_distinct: true }, spread: :evenly)
  expect "{distinct.count}" == "44" and shown(distinct.chances(0, to: 1)) == "1: 17/108"

  sorted =
    Splits.any_number(10, die, Options { is_interchangeable: true }, most: 4, spread: :evenly)
  expect "{sorted.count}" == "16" and shown(sorted.chances(0, to: 1)) == "1: 13/36"
}

test "evenly, parts that can add up to 0 need a most" {
  expect Splits.any_number(0, around_zero, fewest: each(0, 1), spread: :evenly) fails :needs_most
}
