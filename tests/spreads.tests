// Drawing evenly or by weight, and exact chances. Worked examples come first, and then the model.

import random
import tasks
import ../model
import ../splits { Nearest, Options, OutOfBits, Part, Refusal, Splits, Spread, Weight }
import ../support/against_model { as_long, check_total, totals_around }
import ../support/examples { all_different, both, die, interchangeable, shown, ways, weighted }
import ../support/limits { at_most }
import ../support/shapes { Length, Shape }

const around_zero = Part { min: -2, max: 2, step: 2 }

test "by splits, a chance is the ways over the count" {
  splits = Splits.any_number(4, die)
  expect shown(splits.chances(0)) == "1: 1/2, 2: 1/4, 3: 1/8, 4: 1/8"
  expect shown(splits.length_chances()) == "1: 1/8, 2: 3/8, 3: 3/8, 4: 1/8"
  expect shown(Splits(10, [die, die, die]).length_chances()) == "3: 1/1"
}

test "dice that make 4, evenly" {
  splits = Splits.any_number(4, die, spread: :evenly)
  expect "{splits.count}" == "8" and ways(splits.lengths()) == "1: 1, 2: 3, 3: 3, 4: 1"
  expect shown(splits.length_chances()) == "1: 1/4, 2: 1/4, 3: 1/4, 4: 1/4"
  expect ways(splits.distribution(0)) == "1: 4, 2: 2, 3: 1, 4: 1"
  expect shown(splits.chances(0)) == "1: 1/2, 2: 1/6, 3: 1/12, 4: 1/4"
  expect shown(splits.chances(0, 2, 3)) == "2: 1/6, 3: 1/12"
  expect shown(splits.chances(2)) == "1: 5/12, 2: 1/12"
  expect splits.chances(4).is_empty() and splits.chances(0, 3, 2).is_empty()
}

// The first byte picks a length. Lengths 2 and 3 then lose a try if its low bits are both set.
test "a losing try keeps its length, and running out favors no split of that length" {
  splits = Splits.any_number(4, die, spread: :evenly)
  var times = Map<List<Int>, Int>()
  for pattern in 0..64 {
    bytes = [u8(pattern / 16), u8(pattern / 4 % 4), u8(pattern % 4)]
    times.increment(splits.draw_from(bytes) catch OutOfBits {} { continue })
  }

  expect times.size == 8
  expect times.all((split, seen) => seen == if split.size is 1 | 4 { 16 } else { 5 })
}

test "a losing pick is made again with new bits" {
  splits = Splits.any_number(3, die, spread: :evenly)
  bytes: List<u8> = [3, 255, 1, 1]
  expect splits.draw_from(bytes) == [2, 1]
  expect splits.draw_from(bytes.first_items(each(0..4))) fails OutOfBits {}

  var words: List<u64> = [1, 1, 255, 3]
  expect splits.draw(() => words.pop() else fail OutOfBits {}) == [2, 1]
  expect words.is_empty()
}

test "dice that make 10, evenly, with each of the options" {
  sets = Splits.any_number(10, die, both, spread: :evenly)
  expect "{sets.count}" == "5" and ways(sets.lengths()) == "2: 1, 3: 3, 4: 1"
  expect shown(sets.length_chances()) == "2: 1/3, 3: 1/3, 4: 1/3"
  expect shown(sets.chances(0)) == "1: 5/9, 2: 1/9, 4: 1/3"

  distinct = Splits.any_number(10, die, Options { is_distinct: true }, spread: :evenly)
  expect "{distinct.count}" == "44" and shown(distinct.chances(0, to: 1)) == "1: 17/108"

  sorted =
    Splits.any_number(10, die, Options { is_interchangeable: true }, most: 4, spread: :evenly)
  expect "{sorted.count}" == "16" and shown(sorted.chances(0, to: 1)) == "1: 13/36"
}

test "800 to 802 parts that make 100,000, evenly" {
  part = Part { min: 1, max: 100_000 }
  splits = Splits.any_number(100_000, part, fewest: 800, most: 802, spread: :evenly)
  expect shown(splits.length_chances()) == "800: 1/3, 801: 1/3, 802: 1/3"
  expect shown(splits.chances(0, 1, 1)) == "1: 800/99999"
}

test "evenly, parts that can add up to 0 need a most" {
  expect Splits.any_number(0, around_zero, fewest: each(0, 1), spread: :evenly) fails :needs_most
}

test "dice that make 10, by weight" {
  spread = weighted([(4, 1), (1, 5), (3, 0), (2, 3)])
  splits = Splits.any_number(10, die, spread: spread)
  expect "{splits.count}" == "83" and ways(splits.lengths()) == "2: 3, 4: 80"
  expect shown(splits.length_chances()) == "2: 3/4, 4: 1/4"
  expect ways(splits.distribution(0)) == "1: 25, 2: 21, 3: 15, 4: 11, 5: 7, 6: 4"
  expect shown(splits.chances(0)) == "1: 5/64, 2: 21/320, 3: 3/64, 4: 9/32, 5: 43/160, 6: 83/320"

  short = Splits.any_number(10, die, most: 3, spread: spread)
  expect "{short.count}" == "3" and shown(short.length_chances()) == "2: 1/1"
}

test "a length that can't reach the total is passed over at once" {
  part = Part { min: 10, max: 12 }
  pairs: List<(Int, Int)> = [(2, 1), (5, 1), (each(1_000_000_000_000, Size.largest()), 1)]
  expect tasks.isolated(limits: at_most(1s, megabytes: 4), () => {
    Splits.any_number(33, part, spread: weighted(pairs)).count
  }) fails Refusal.unreachable(Nearest { below: 24, above: 50 })

  splits = tasks.isolated(limits: at_most(1s, megabytes: 4), () => {
    Splits.any_number(33, part, spread: weighted(pairs + [(3, 1)]))
  })

  expect "{splits.count}" == "7"
  var rng = random.new(1)
  for _ in 0..50 { expect splits.draw(() => rng.next()).size == 3 }
}

test "the nearest total may be that of a length too long to hold" {
  trillion = 1_000_000_000_000
  nearby = Nearest { below: 12, above: trillion }
  spread = weighted([(trillion, 1), (2, 1), (3, 0)])
  expect Splits.any_number(13, die, spread: spread) fails :unreachable(nearby)
}

test "by weight, parts that can add up to 0 need no most, and may be none at all" {
  spread = weighted([(0, 1), (2, 1), (3, 2)])
  splits = Splits.any_number(0, around_zero, fewest: 0, spread: spread)
  expect "{splits.count}" == "11" and shown(splits.length_chances()) == "0: 1/4, 2: 1/4, 3: 1/2"
  expect shown(splits.chances(0)) == "-2: 19/84, 0: 25/84, 2: 19/84"

  nonempty = Splits.any_number(0, around_zero, spread: spread)
  expect "{nonempty.count}" == "10" and shown(nonempty.length_chances()) == "2: 1/3, 3: 2/3"
}

test "weights may add up to more than an Int" {
  top = Int.max_value()
  splits = Splits.any_number(4, die, spread: weighted([(1, top), (2, top)]))
  expect shown(splits.length_chances()) == "1: 1/2, 2: 1/2"
  expect shown(splits.chances(0)) == "1: 1/6, 2: 1/6, 3: 1/6, 4: 1/2"
}

// Each length has 2^63 - 1 of the numbers that 65 bits spell. These are the first and last of each.
test "a pick that needs two words gives each length exactly its weight" {
  top = Int.max_value()
  splits =
    Splits.any_number(0, Part { min: 0, max: 0 }, spread: weighted([(1, top), (2, top), (3, top)]))
  length = each(1..=4)
  number = i128(top) * (length - 1) + each(0, top - 1)
  (high, low) = (u64(number >> 64), u64.wrap(number))
  bytes = concat([[u8(high)], low.be_bytes()])
  var words: List<u64> = [high, low]
  if length <= 3 {
    expect splits.draw_from(bytes).size == length
    expect splits.draw(() => words.pop() else fail OutOfBits {}).size == length
  } else {
    expect splits.draw_from(bytes) fails OutOfBits {}
    expect splits.draw(() => words.pop() else fail OutOfBits {}) fails OutOfBits {}
  }
}

fn four(pairs: [(Int, Int)], most: Size? = none) -> Splits {
  Splits.any_number(4, die, most: most, spread: weighted(pairs))
}

test "bad weights are refused, with what's wrong" {
  expect four([(1, 1), (2, -1)]) fails :bad_weights(:negative(2))
  expect four([(2, 1), (2, 0)]) fails :bad_weights(:repeated(2))
  expect four([]) fails :bad_weights(:none_allowed)
  expect four([(1, 0), (2, 0)]) fails :bad_weights(:none_allowed)
  expect four([(3, 1)], most: 2) fails :bad_weights(:none_allowed)
  expect four([(0, 1)]) fails :bad_weights(:none_allowed)
  expect four([(5, 1)]) fails :unreachable(Nearest { below: none, above: 5 })
}

test "a bad weight is refused even if its length isn't allowed, and a negative one comes first" {
  expect four([(1, 1), (3, -1)], most: 2) fails :bad_weights(:negative(3))
  expect four([(1, 1), (3, 0), (3, 0), (1, 1)], most: 2) fails :bad_weights(:repeated(3))
  expect four([(1, 1), (1, 1), (3, -1), (2, -1)]) fails :bad_weights(:negative(3))
}

test "a bad part comes first, then bad lengths, then bad weights, and last the total" {
  bad = weighted([(3, 1), (2, -1)])
  expect Splits.any_number(
    99,
    Part { min: 2, max: 1 },
    fewest: 3,
    most: 2,
    spread: bad,
  ) fails :bad_part(0)
  expect Splits.any_number(99, die, fewest: 3, most: 2, spread: bad) fails :bad_lengths
  expect Splits.any_number(99, die, spread: bad) fails :bad_weights(:negative(2))
}

test "lengths that are far apart cost no more together than each does alone" {
  options = Options { is_interchangeable: each(false, true) }
  spread = weighted([(1, 1), (2, 1), (10_000, 2)])
  (lengths, least, drawn) = tasks.isolated(limits: at_most(10s, megabytes: 50), () => {
    part = Part { min: 100, max: 1_000_000 }
    splits = Splits.any_number(1_000_000, part, options, spread: spread)
    var rng = random.new(1)
    sizes = List.filled_by(20, _ => splits.draw(() => rng.next()).size)
    (splits.length_chances(), splits.chances(2), Set.of(sizes))
  })

  expect shown(lengths) == "1: 1/4, 2: 1/4, 10000: 1/2" and shown(least) == "100: 1/2"
  expect drawn.keys().sorted() == [1, 2, 10_000]
}

// Checks each total, and if the parts are ordered and may be equal, the method for long splits too.
fn check_spread(
  all: [List<Int>],
  part: Part,
  options: Options,
  make: fn(Int) -> Splits fails Refusal,
) {
  for total in totals_around(all) {
    check_total(total, all, () => make(total))
    if options == (Options {}) { check_total(total, all, () => as_long(make(total), part)) }
  }
}

test "an even spread agrees with the model" (shape: Shape, a: Length, b: Length) {
  (part, fewest, most) = (shape.part(), min(a, b), max(a, b))
  for options in [Options {}, all_different, interchangeable, both] {
    all = model.all_lengths(part, options, fewest, most)
    check_spread(all, part, options, total => {
      Splits.any_number(total, part, options, fewest, most, :evenly)
    })
  }
}

type Weights = List<(Length, Length)> where it.size <= 5

test "a spread by weight agrees with the model" (shape: Shape, pairs: Weights, seed: u64) {
  var rng = random.new(seed)
  (part, fewest) = (shape.part(), rng.below(3))
  most: Size? = if rng.below(2) == 0 { none } else { 2 + rng.below(3) }

  // At least one length is allowed, and none is repeated.
  var listed = Map.of_pairs(pairs)
  listed[fewest + rng.below((most else 4) - fewest + 1)] = 1 + rng.below(4)
  spread = Spread.by_weight(listed.map((length, weight) => Weight { length, weight }))
  for options in [Options {}, all_different, interchangeable, both] {
    all = model.all_lengths(part, options, fewest, most else 4)
      .filter(split => model.weight_of(split.size, spread) > 0)
    check_spread(all, part, options, total => {
      Splits.any_number(total, part, options, fewest, most, spread)
    })
  }
}

// Here the batches have several lengths, and different numbers of tickets for a split.
test "weights for lengths that are far apart agree with the model" {
  weights = [(7, 1), (1, 2), (6, 3), (2, 1)].map(((length, weight)) => Weight { length, weight })
  spread = Spread.by_weight(weights)
  (part, options) = (Part { min: -1, max: 2 }, each(Options {}, interchangeable))
  all = weights.flat_map(line => model.all_lengths(part, options, line.length, line.length))
  check_spread(all, part, options, total => Splits.any_number(total, part, options, spread: spread))
}
