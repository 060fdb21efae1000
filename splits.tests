import random
import tasks
import ./counting/integers
import ./methods/crowded
import ./methods/distinct { Distinct }
import ./methods/overlapping { Overlapping }
import ./model
import ./support/against_model { as_long, check_splits, check_total, exact_sum, totals_around }
import ./support/examples { all_different, any_int, both, die, interchangeable }
import ./support/limits { at_most }
import ./support/shapes { FarShape, FarShapes, Length, Shape, Shapes }

// Other tests can't see what's private to splits.stet, so they use these.

pub fn progression_of(part: Part) -> Progression { part.values() }

pub fn pools_of(splits: Splits) -> read Pools { splits.pools }

pub fn method_of(splits: Splits) -> read Method { splits.method.value }

// For a request that has just one pool.
pub fn bits_per_try(splits: Splits) -> Int { splits.pools.all[0].bits_per_try() }

// Returns the same request, counted and drawn by another method.
pub fn with_method(splits: Splits, chosen: Method) -> Splits {
  pools = Pools(chosen, splits.spread)
  Splits { ..splits, count: chosen.count(), pools, method: Frozen.of(chosen) }
}

test "an even spread agrees with the model" (shape: Shape, a: Length, b: Length) {
  (part, fewest, most) = (shape.part(), min(a, b), max(a, b))
  for options in [Options {}, all_different, interchangeable, both] {
    all = model.all_lengths(part, options, fewest, most)
    check_spread(all, part, options, total => {
      Splits.any_number(total, part, options, fewest, most, :evenly)
    })
  }
}

type Weights = List<(Length, Length)> where it.size <= 5

test "a spread by weight agrees with the model" (shape: Shape, pairs: Weights, seed: u64) {
  var rng = random.new(seed)
  (part, fewest) = (shape.part(), rng.below(3))
  most: Size? = if rng.below(2) == 0 { none } else { 2 + rng.below(3) }

  // At least one length is allowed, and none is repeated.
  var listed = Map.of_pairs(pairs)
  listed[fewest + rng.below((most else 4) - fewest + 1)] = 1 + rng.below(4)
  spread = Spread.by_weight(listed.map((length, weight) => Weight { length, weight }))
  for options in [Options {}, all_different, interchangeable, both] {
    all = model.all_lengths(part, options, fewest, most else 4)
      .filter(split => model.weight_of(split.size, spread) > 0)
    check_spread(all, part, options, total => {
      Splits.any_number(total, part, options, fewest, most, spread)
    })
  }
}

// Here the batches have several lengths, and different numbers of tickets for a split.
test "weights for lengths that are far apart agree with the model" {
  weights = [(7, 1), (1, 2), (6, 3), (2, 1)].map(((length, weight)) => Weight { length, weight })
  spread = Spread.by_weight(weights)
  (part, options) = (Part { min: -1, max: 2 }, each(Options {}, interchangeable))
  all = weights.flat_map(line => model.all_lengths(part, options, line.length, line.length))
  check_spread(all, part, options, total => Splits.any_number(total, part, options, spread: spread))
}

// Checks each total, and if the parts are ordered and may be equal, the method for long splits too.
fn check_spread(
  all: [List<Int>],
  part: Part,
  options: Options,
  make: fn(Int) -> Splits fails Refusal,
) {
  for total in totals_around(all) {
    check_total(total, all, () => make(total))
    if options == (Options {}) { check_total(total, all, () => as_long(make(total), part)) }
  }
}

test "three heads among 20,000 coins take little memory" {
  coins = List.filled(20_000, Part { min: 0, max: 1 })
  count = tasks.isolated(limits: at_most(10s, megabytes: 200), () => Splits(3, coins).count)
  expect count.to_int() == 20_000 * 19_999 * 19_998 / 6
}

// Anything that grew with the square of this size would be far over the limits.
test "very many parts with little to share out take little time and memory" {
  size = 50_000
  options = each(Options {}, interchangeable)
  part = Part { min: 100_000, max: 100_001 }
  total = size * part.min + each(3, size - 3)
  is_free = each(false, true)
  split = tasks.isolated(limits: at_most(10s, megabytes: 200), () => {
    splits = if is_free {
      Splits.any_number(total, part, options)
    } else {
      Splits(total, List.filled(size, part), options)
    }

    var rng = random.new(8)
    splits.draw(() => rng.next())
  })

  expect split.size == size and split.sum() == total
}

test "parts may span every Int" {
  expect "{Splits(-1, [any_int, any_int]).count}" == "18446744073709551616"
  expect "{Splits(Int.max_value(), [any_int, any_int]).count}" == "9223372036854775808"
}

test "the last check rejects a wrong sum, bound, step or length" {
  splits = Splits(8, [die, Part { min: 0, max: 8, step: 2 }])
  expect splits.passes_check([2, 6])
  expect not splits.passes_check([2, 4]) and not splits.passes_check([0, 8])
  expect not splits.passes_check([3, 5]) and not splits.passes_check([2, 6, 0])
}

test "the last check rejects a length that has no weight" {
  weights = [(1, 1), (2, 0), (4, 1)].map(((length, weight)) => Weight { length, weight })
  splits = Splits.any_number(4, die, spread: :by_weight(weights))
  expect splits.passes_check([4]) and splits.passes_check([1, 1, 1, 1])
  expect not splits.passes_check([2, 2]) and not splits.passes_check([1, 1, 2])
}

test "the last check rejects equal parts that should be distinct" {
  splits = Splits(8, [die, die], all_different)
  expect splits.passes_check([5, 3]) and not splits.passes_check([4, 4])
}

test "interchangeable values are recognized just if they ascend and can be dealt to the parts" {
  splits = Splits(7, [Part { min: 5, max: 6 }, die], interchangeable)
  expect splits.recognizes([1, 6]) and not splits.recognizes([6, 1])
  expect not splits.recognizes([3, 4]) and not splits.recognizes([2, 6])
  expect not splits.recognizes([]) and not splits.recognizes([1, 1, 5])
}

test "alike parts can have any total" {
  parts = List.filled(3, Part { min: 1, max: Int.max_value() })
  total = 6_000_000_000_000_000_000

  // The partitions of n into three parts number n^2 / 12, rounded.
  splits = Splits(total, parts, interchangeable)
  expect "{splits.count}" == "3" + "0".repeat(36)
  expect splits.distribution(0, to: 1).map(line => "{line.ways}") == ["{(total - 1) / 2}"]

  var rng = random.new(2)
  split = splits.draw_from(rng.bytes(splits.enough_bytes()))
  expect split.sum() == total and split.is_sorted()
}

test "many interchangeable parts can crowd against either bound" {
  parts = List.filled(60, Part { min: 0, max: 1_000_000_000 })
  splits = Splits(each(60, 60_000_000_000 - 60), parts, interchangeable)
  expect "{splits.count}" == "966467"  // These are all the partitions of 60.

  var rng = random.new(3)
  expect splits.draw(() => rng.next()).sum() == splits.total
}

test "distinct parts with individual bounds can have any total" {
  trillion = 1_000_000_000_000
  parts = [Part { min: 0, max: trillion }, Part { min: 0, max: trillion, step: 2 }]

  // The second part has half a trillion and one values, and one of those ties with the first.
  splits = Splits(trillion, parts, all_different)
  expect splits.count.to_int() == trillion / 2
  expect splits.distribution(1, trillion / 2 - 2, trillion / 2 + 2).map(line => line.value)
    == [trillion / 2 - 2, trillion / 2 + 2]

  nearby = Nearest { below: 2 * trillion - 1, above: none }
  expect Splits(2 * trillion, parts, all_different) fails :unreachable(nearby)
}

test "interchangeable parts with individual bounds can have any total" {
  trillion = 1_000_000_000_000
  parts = [Part { min: 0, max: trillion }, Part { min: 0, max: trillion, step: 3 }]

  // Each multiple of 3 is in a pair of its own, since the other value is never one too.
  splits = Splits(trillion, parts, interchangeable)
  expect splits.count.to_int() == trillion / 3 + 1
  expect splits.distribution(0, to: 5).map(line => line.value) == [0, 1, 3, 4]

  var rng = random.new(4)
  expect splits.draw(() => rng.next()).any(value => value % 3 == 0)
}

// Checks the totals that `all` reaches, their neighbors, and the ends of the Ints.
fn check_far_totals(all: [List<Int>], make: fn(Int) -> Splits fails Refusal) {
  reached = Set.of(all.map(exact_sum)).keys()
  nearby = reached.flat_map(sum => [sum - 1, sum, sum + 1].filter_map(total => Int.of(total)))
  for total in nearby + [Int.min_value(), 0, Int.max_value()] {
    check_total(total, all, () => make(total))
  }
}

test "enormous bounds and steps agree with the model" (shapes: FarShapes) {
  parts = shapes.map(shape => shape.part())
  for options in [Options {}, all_different, interchangeable, both] {
    check_far_totals(model.all_splits(parts, options), total => Splits(total, parts, options))
  }
}

test "a free number of enormous parts agrees with the model" (shape: FarShape) {
  for options in [Options {}, all_different, interchangeable, both] {
    all = model.all_lengths(shape.part(), options, 0, 3)
    check_far_totals(all, total => Splits.any_number(total, shape.part(), options, 0, 3))
  }
}

test "the spreads agree with the model on enormous parts" (shape: FarShape) {
  weights = [(3, 2), (0, 1), (1, 3)].map(((length, weight)) => Weight { length, weight })
  spread = each(Spread.evenly, Spread.by_weight(weights))
  for options in [Options {}, all_different, interchangeable, both] {
    all = model.all_lengths(shape.part(), options, 0, 3)
      .filter(split => model.weight_of(split.size, spread) > 0)
    check_far_totals(all, total => Splits.any_number(total, shape.part(), options, 0, 3, spread))
  }
}

test "the method for long splits agrees with the model on enormous parts" (shape: FarShape) {
  part = shape.part()
  check_far_totals(model.all_lengths(part, Options {}, 0, 3), total => {
    as_long(Splits.any_number(total, part, Options {}, 0, 3), part)
  })
}

test "the method for long splits works near either end of parts that span every Int" {
  total = each(Int.min_value() + 2, Int.max_value() - 2)
  check_splits(as_long(Splits(total, [any_int]), any_int), [[total]])

  negative = Part { min: Int.min_value(), max: 0 }
  near_top = model.all_splits(List.filled(5, Part { min: -3, max: 0 }), Options {})
  splits = as_long(Splits(-3, List.filled(5, negative)), negative)
  check_splits(splits, near_top.filter(split => split.sum() == -3))
}

// This generated case once built many tables of millions of entries, for its 18 splits.
test "the nearest totals of a few widely spaced values are found quickly" {
  parts = [
    Part { min: 8, max: 1_160_197_672_014_728_962, step: 1_160_197_672_014_728_954 },
    Part { min: 18, max: 2_018, step: 1_000 },
    Part { min: -13, max: 16_777_203, step: 8_388_608 },
  ]

  options = each(Options {}, all_different, interchangeable, both)
  check_far_totals(model.all_splits(parts, options), total => Splits(total, parts, options))
}

test "six small parts with steps in the millions are refused quickly" {
  millions = Part { min: -3, max: 7_000_000, step: 2_000_000 }
  parts = List.filled(3, millions) + List.filled(3, Part { min: -2, max: 36, step: 6 })
  expect tasks.isolated(
    limits: at_most(5s, megabytes: 4),
    () => Splits(4_000_105, parts).count,
  ) fails Refusal.unreachable(Nearest { below: 4_000_093, above: 5_999_985 })
}

type Kinds = List<Shape> where 2 <= it.size <= 3

// Each kind of part has small steps or ones in the millions, and there are two of it.
test "parts with few values take little memory, however far apart those are" (
  kinds: Kinds,
  seed: u64,
) {
  var rng = random.new(seed)
  parts = kinds.flat_map(shape => {
    step = shape.step * if rng.below(2) == 0 { 1 } else { 1_000_000 }
    List.filled(2, Part { min: shape.low, max: shape.low + (1 + shape.width) * step, step })
  })

  reached = model.count_tails(parts)[0]
  total = reached.keys()[rng.below(reached.size)]
  (count, shares) = tasks.isolated(limits: at_most(5s, megabytes: 4), () => {
    splits = Splits(total, parts)
    (splits.count, splits.distribution(0))
  })

  expect count == reached.get(total)
  expect integers.sum(shares.map(line => line.ways)) == count
}

// Returns some of these splits, and entries that are nearly splits. Some are listed twice.
fn some_entries(edit rng: random.Rng, valid: [List<Int>]) -> List<List<Int>> {
  var entries = List<List<Int>>()
  for _ in 0..rng.below(2 * min(valid.size, 30) + 1) {
    var entry = copy valid[rng.below(valid.size)]
    if entry.size >= 2 {
      match rng.below(8) {
        0 => rng.shuffle(edit entry)
        1 => entry = [entry[0] +% entry[1]] + entry[2..]
        2 => entry = [entry[0] -% 1, entry[1] +% 1] + entry[2..]
        3 => entry[0] = entry[0] +% 1
        4 => entry.push(0)
        else => {}
      }
    }

    entries.push(entry)
  }

  entries
}

// Leaves two lists out in turn, and checks all that's said of each request against the model.
fn check_without(edit rng: random.Rng, splits: Splits, valid: [List<Int>]) {
  var rest = copy splits, left = copy valid, all_used = List<List<Int>>()
  for _ in 0..2 {
    used = some_entries(edit rng, valid)
    fewer = model.without(left, used, splits.options)
    if fewer.is_empty() {
      expect rest.without(used) fails :none_left
      continue
    }

    (rest, left) = (rest.without(used), fewer)
    all_used.append(used)
    check_splits(rest, left)
  }

  // Neither the order nor the number of calls changes the split for given bits, and nor does a list
  // that leaves nothing out.
  rng.shuffle(edit all_used)
  bytes = rng.bytes(rest.enough_bytes())
  expect splits.without(all_used).draw_from(bytes) == rest.draw_from(bytes)
  if left.size == valid.size { expect splits.draw_from(bytes) == rest.draw_from(bytes) }

  expect rest.without(left) fails :none_left
  check_splits(splits, valid)
}

// Returns the total of one of these splits and all that make it, or none if there isn't one.
fn some_total(edit rng: random.Rng, all: [List<Int>]) -> (Int, List<List<Int>>)? {
  total = try Int.of(exact_sum(try rng.choice(all)))
  (total, all.filter(split => exact_sum(split) == total))
}

test "leaving splits out agrees with the model, by every method" (shapes: Shapes, seed: u64) {
  var rng = random.new(seed)
  parts = shapes.map(shape => shape.part())
  values = parts.map(progression_of)
  for options in [Options {}, all_different, interchangeable, both] {
    (total, valid) = some_total(edit rng, model.all_splits(parts, options)) else continue
    splits = Splits(total, parts, options)
    check_without(edit rng, splits, valid)
    if options == (Options {}) { continue }

    for_large: Method = if options.is_interchangeable {
      :overlapping(Overlapping(values, options.is_distinct, total))
    } else {
      :distinct(Distinct(values, total))
    }

    numbered = crowded.prepare(values, options, total, F64.infinity()) else panic("no limit")
    check_without(edit rng, with_method(splits, for_large), valid)
    check_without(edit rng, with_method(splits, :crowded(for_large, numbered)), valid)
  }
}

test "leaving splits out agrees with the model, under every spread" (shape: Shape, seed: u64) {
  var rng = random.new(seed)
  (part, fewest, most) = (shape.part(), rng.below(3), 2 + rng.below(3))
  weights = List.filled_by(5, length => Weight { length, weight: rng.below(2) * rng.below(4) })
  by_weight = Spread.by_weight(weights.map(line => if line.length == most {
    Weight { ..line, weight: 2 }
  } else {
    line
  }))

  for options in [Options {}, all_different, interchangeable, both] {
    for spread in [Spread.by_splits, Spread.evenly, by_weight] {
      all = model.all_lengths(part, options, fewest, most)
        .filter(split => model.weight_of(split.size, spread) > 0)
      (total, valid) = some_total(edit rng, all) else continue
      splits = Splits.any_number(total, part, options, fewest, most, spread)
      check_without(edit rng, splits, valid)
      if options == (Options {}) { check_without(edit rng, as_long(splits, part), valid) }
    }
  }
}

test "leaving out splits of enormous parts agrees with the model" (shapes: FarShapes, seed: u64) {
  var rng = random.new(seed)
  parts = shapes.map(shape => shape.part())
  for options in [Options {}, all_different, interchangeable, both] {
    (total, valid) = some_total(edit rng, model.all_splits(parts, options)) else continue
    check_without(edit rng, Splits(total, parts, options), valid)
  }
}

test "leaving out each split of far-apart lengths, one by one, agrees with the model" {
  weights = [(7, 1), (0, 5), (1, 2), (6, 3)].map(((length, weight)) => Weight { length, weight })
  part = Part { min: -1, max: 2 }
  var left = weights
    .flat_map(line => model.all_lengths(part, interchangeable, line.length, line.length))
    .filter(split => split.sum() == 0)
  var rest = Splits.any_number(0, part, interchangeable, 0, spread: :by_weight(weights))
  var rng = random.new(each(1, 2, 3))
  while left.size > 1 {
    split = rest.draw(() => rng.next())
    (rest, left) = (rest.without([split]), model.without(left, [split], interchangeable))
    check_splits(rest, left)
  }

  expect rest.without(left) fails :none_left
}
