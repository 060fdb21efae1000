import random
import sim
import tasks
import ./counting/integers
import ./methods/crowded
import ./methods/distinct { Distinct }
import ./methods/overlapping { Overlapping }
import ./model
import ./support/against_model {
  as_long, check_distributions, check_splits, check_total, exact_sum, tally, totals_around,
}
import ./support/examples { all_different, any_int, both, die, interchangeable }
import ./support/limits { at_most }
import ./support/shapes { FarShape, FarShapes, Length, Shape, Shapes }

// Other tests can't see what's private to splits.stet, so they use these.

pub fn progression_of(part: Part) -> Progression { part.values() }

pub fn pools_of(splits: Splits) -> read Pools { splits.pools }

pub fn method_of(splits: Splits) -> read Method { splits.method.value }

// For a request that has just one pool.
pub fn bits_per_try(splits: Splits) -> Int { splits.pools.all[0].bits_per_try() }

// Returns the same request, counted and drawn by another method.
pub fn with_method(splits: Splits, chosen: Method) -> Splits {
  pools = Pools(chosen, splits.spread)
  Splits { ..splits, count: chosen.count(), pools, method: Frozen.of(chosen) }
}

test "an even spread agrees with the model" (shape: Shape, a: Length, b: Length) {
  (part, fewest, most) = (shape.part(), min(a, b), max(a, b))
  for options in [Options {}, all_different, interchangeable, both] {
    all = model.all_lengths(part, options, fewest, most)
    check_spread(all, part, options, total => {
      Splits.any_number(total, part, options, fewest, most, :evenly)
    })
  }
}

type Weights = List<(Length, Length)> where it.size <= 5

test "a spread by weight agrees with the model" (shape: Shape, pairs: Weights, seed: u64) {
  var rng = random.new(seed)
  (part, fewest) = (shape.part(), rng.below(3))
  most: Size? = if rng.below(2) == 0 { none } else { 2 + rng.below(3) }

  // At least one length is allowed, and none is repeated.
  var listed = Map.of_pairs(pairs)
  listed[fewest + rng.below((most else 4) - fewest + 1)] = 1 + rng.below(4)
  spread = Spread.by_weight(listed.map((length, weight) => Weight { length, weight }))
  for options in [Options {}, all_different, interchangeable, both] {
    all = model.all_lengths(part, options, fewest, most else 4)
      .filter(split => model.weight_of(split.size, spread) > 0)
    check_spread(all, part, options, total => {
      Splits.any_number(total, part, options, fewest, most, spread)
    })
  }
}

// Here the batches have several lengths, and different numbers of tickets for a split.
test "weights for lengths that are far apart agree with the model" {
  weights = [(7, 1), (1, 2), (6, 3), (2, 1)].map(((length, weight)) => Weight { length, weight })
  spread = Spread.by_weight(weights)
  (part, options) = (Part { min: -1, max: 2 }, each(Options {}, interchangeable))
  all = weights.flat_map(line => model.all_lengths(part, options, line.length, line.length))
  check_spread(all, part, options, total => Splits.any_number(total, part, options, spread: spread))
}

// Checks each total, and if the parts are ordered and may be equal, the method for long splits too.
fn check_spread(
  all: [List<Int>],
  part: Part,
  options: Options,
  make: fn(Int) -> Splits fails Refusal,
) {
  for total in totals_around(all) {
    check_total(total, all, () => make(total))
    if options == (Options {}) { check_total(total, all, () => as_long(make(total), part)) }
  }
}

test "three heads among 20,000 coins take little memory" {
  coins = List.filled(20_000, Part { min: 0, max: 1 })
  count = tasks.isolated(limits: at_most(10s, megabytes: 200), () => Splits(3, coins).count)
  expect count.to_int() == 20_000 * 19_999 * 19_998 / 6
}

// Anything that grew with the square of this size would be far over the limits.
test "very many parts with little to share out take little time and memory" {
  size = 50_000
  options = each(Options {}, interchangeable)
  part = Part { min: 100_000, max: 100_001 }
  total = size * part.min + each(3, size - 3)
  is_free = each(false, true)
  split = tasks.isolated(limits: at_most(10s, megabytes: 200), () => {
    splits = if is_free {
      Splits.any_number(total, part, options)
    } else {
      Splits(total, List.filled(size, part), options)
    }

    var rng = random.new(8)
    splits.draw(() => rng.next())
  })

  expect split.size == size and split.sum() == total
}

test "parts may span every Int" {
  expect "{Splits(-1, [any_int, any_int]).count}" == "18446744073709551616"
  expect "{Splits(Int.max_value(), [any_int, any_int]).count}" == "9223372036854775808"
}

test "every pair of bytes, taken together, gives each split equally often" {
  splits = Splits(10, [die, die, die])
  var times = Map<List<Int>, Int>(), failures = 0
  for pair in 0..65_536 {
    times.increment(splits.draw_from(u16(pair).be_bytes()) catch _ {
      failures += 1
      continue
    })
  }

  // 40 of a byte's 256 values are thrown away, and then the second byte is tried.
  expect failures == 40 * 40
  expect times.size == 27 and times.all((_, seen) => seen == 8 * 256 + 40 * 8)
}

test "the bits are the split's place in dictionary order" {
  splits = Splits(10, [die, die, die])
  expect splits.draw_from([0]) == [1, 3, 6]
  expect splits.draw_from([31, 26]) == [6, 3, 1]
  expect splits.draw(() => 1) == [1, 4, 5]
  expect splits.draw_from([]) fails OutOfBits {}
  expect splits.enough_bytes() == 54
}

// These have too many patterns of bits to try them all, so the losses are sampled.
test "enough_bytes allows for the losing tickets of a large request" {
  wide = Part { min: 0, max: 1 << 40 }
  splits = match each(0..4) {
    0 => Splits(1 << 41, List.filled(4, wide), interchangeable)
    1 => Splits.any_number(1 << 40, Part { min: 1, max: 1 << 40 }, interchangeable, most: 4)
    2 => Splits(1 << 40, [die, die, die, die, wide, wide], all_different)
    else => Splits(1 << 40, [die, die, die, wide, wide], interchangeable)
  }

  var rng = random.new(5), words = 0
  for _ in 0..400 {
    _ = splits.draw(() => {
      words += 1
      rng.next()
    })
  }

  average_tries = F64(words / bits_per_try(splits).ceil_div(64)) / 400.0
  tries = F64(splits.enough_bytes() / bits_per_try(splits).ceil_div(8))

  // The average's standard error is under 5%.
  expect 0.85 < tries / (45.0 * average_tries) < 1.15
}

fn coins_and_wide_parts() -> Splits {
  coins = List.filled(50, Part { min: 1, max: 2 })
  Splits(1_000_000, coins + List.filled(2, Part { min: 1, max: 1_000_000 }), interchangeable)
}

test "fifty coins and two wide parts can be drawn" {
  splits = coins_and_wide_parts()
  var rng = random.new(6)
  expect splits.draw_from(rng.bytes(splits.enough_bytes())).sum() == 1_000_000
}

// If these are made to draw by tries, nearly every try has a tie among the coins.
test "enough_bytes stops rather than promise too few, if no Int is enough" {
  splits = coins_and_wide_parts()
  values = splits.parts.map(progression_of)
  chosen = Method.overlapping(Overlapping(values, false, splits.total))
  by_tries = with_method(splits, chosen)
  sim.allow_panics(1)
  expect tasks.isolated(() => by_tries.enough_bytes()) fails tasks.StopReport { .. }
}

type Crowd = Int where 1 <= it <= 12

test "a crowd of narrow parts needs at most a few thousand tries for a draw" (
  shape: Shape,
  crowd: Crowd,
  seed: u64,
) {
  var rng = random.new(seed)
  options = each(all_different, interchangeable, both)
  step = shape.step << (30 * rng.below(2))
  gaps = shape.width / 2 + if options.is_distinct { crowd - 1 } else { 0 }
  narrow = Part { min: shape.low, max: shape.low + gaps * step, step }
  wide = List.filled_by(2, _ => Part { min: rng.below(2), max: 1 << 40 })
  splits = Splits(1 << 40, List.filled(crowd, narrow) + wide, options)

  // `enough_bytes` allows for 45 times the tries of an average draw.
  expect splits.enough_bytes() <= 45 * 2_000 * bits_per_try(splits).ceil_div(8)
  expect splits.draw_from(rng.bytes(splits.enough_bytes())).sum() == 1 << 40
}

// Their regions have so many holes that numbering the splits would take gigabytes.
test "crowded parts beside many different steps are still drawn by tries" {
  stepped = [2, 3, 5, 7].map(step => Part { min: 0, max: 20_000, step })
  splits = Splits(50_000, List.filled(8, Part { min: 1, max: 8 }) + stepped, all_different)
  var rng = random.new(7)
  expect method_of(splits) is :distinct(_) and splits.draw(() => rng.next()).sum() == 50_000
}

test "a total with one split needs no bits" {
  expect Splits(12, [die, die]).draw_from([]) == [6, 6]
  expect Splits(0, []).draw(() => panic("asked for bits")).is_empty()
}

test "a source's failure ends the draw" {
  expect Splits(7, [die, die]).draw(() => fail OutOfBits {}) fails OutOfBits {}
}

test "the first and last of more than 2^64 splits can be drawn" {
  splits = Splits(0, [any_int, any_int, any_int])
  size = bits_per_try(splits).ceil_div(8)
  last = splits.count.sub_int(1).magnitude.padded_bytes(size) else panic("it fits")
  expect splits.draw_from(List.filled(size, u8(0))) == [Int.min_value(), 1, Int.max_value()]
  expect splits.draw_from(last) == [Int.max_value(), 1, Int.min_value()]
}

test "a draw that needs several words reaches both halves of every part's range" {
  splits = Splits(0, List.filled(4, any_int))
  var rng = random.new(1), positives = [0; 4]
  for _ in 0..200 {
    for at, value in splits.draw(() => rng.next()) {
      if value > 0 { positives[at] += 1 }
    }
  }

  expect positives.all(count => 70 <= count <= 130)
}

test "the last check rejects a wrong sum, bound, step or length" {
  splits = Splits(8, [die, Part { min: 0, max: 8, step: 2 }])
  expect splits.passes_check([2, 6])
  expect not splits.passes_check([2, 4]) and not splits.passes_check([0, 8])
  expect not splits.passes_check([3, 5]) and not splits.passes_check([2, 6, 0])
}

test "the last check rejects a length that has no weight" {
  weights = [(1, 1), (2, 0), (4, 1)].map(((length, weight)) => Weight { length, weight })
  splits = Splits.any_number(4, die, spread: :by_weight(weights))
  expect splits.passes_check([4]) and splits.passes_check([1, 1, 1, 1])
  expect not splits.passes_check([2, 2]) and not splits.passes_check([1, 1, 2])
}

test "part of an enormous distribution can be listed" {
  shares = Splits(0, [any_int, any_int, any_int]).distribution(1, from: 0, to: 1)
  expect shares.map(line => "{line.value}: {line.ways}")
    == ["0: 18446744073709551615", "1: 18446744073709551616"]
}

test "a wide part that has only a few values in any split can be listed" {
  trillion = 1_000_000_000_000
  parts = [Part { min: 0, max: trillion }, Part { min: 0, max: trillion, step: trillion / 5 }]
  splits = Splits(trillion, parts, each(Options {}, all_different))
  expect splits.distribution(0) == tally(model.values_of(parts[1]))
}

// With the last two parts both 0, the first could have any of a trillion values.
test "values that only a tie would allow aren't looked at" {
  trillion = 1_000_000_000_000
  wide = Part { min: 0, max: trillion }
  ends = Part { ..wide, step: trillion }
  splits = Splits(trillion + 3, [wide, wide, ends, ends], all_different)
  expect splits.distribution(0) == tally([1, 1, 2, 2])
}

test "the last check rejects equal parts that should be distinct" {
  splits = Splits(8, [die, die], all_different)
  expect splits.passes_check([5, 3]) and not splits.passes_check([4, 4])
}

test "interchangeable values are recognized just if they ascend and can be dealt to the parts" {
  splits = Splits(7, [Part { min: 5, max: 6 }, die], interchangeable)
  expect splits.recognizes([1, 6]) and not splits.recognizes([6, 1])
  expect not splits.recognizes([3, 4]) and not splits.recognizes([2, 6])
  expect not splits.recognizes([]) and not splits.recognizes([1, 1, 5])
}

test "alike parts can have any total" {
  parts = List.filled(3, Part { min: 1, max: Int.max_value() })
  total = 6_000_000_000_000_000_000

  // The partitions of n into three parts number n^2 / 12, rounded.
  splits = Splits(total, parts, interchangeable)
  expect "{splits.count}" == "3" + "0".repeat(36)
  expect splits.distribution(0, to: 1).map(line => "{line.ways}") == ["{(total - 1) / 2}"]

  var rng = random.new(2)
  split = splits.draw_from(rng.bytes(splits.enough_bytes()))
  expect split.sum() == total and split.is_sorted()
}

test "many interchangeable parts can crowd against either bound" {
  parts = List.filled(60, Part { min: 0, max: 1_000_000_000 })
  splits = Splits(each(60, 60_000_000_000 - 60), parts, interchangeable)
  expect "{splits.count}" == "966467"  // These are all the partitions of 60.

  var rng = random.new(3)
  expect splits.draw(() => rng.next()).sum() == splits.total
}

test "distinct parts with individual bounds can have any total" {
  trillion = 1_000_000_000_000
  parts = [Part { min: 0, max: trillion }, Part { min: 0, max: trillion, step: 2 }]

  // The second part has half a trillion and one values, and one of those ties with the first.
  splits = Splits(trillion, parts, all_different)
  expect splits.count.to_int() == trillion / 2
  expect splits.distribution(1, trillion / 2 - 2, trillion / 2 + 2).map(line => line.value)
    == [trillion / 2 - 2, trillion / 2 + 2]

  nearby = Nearest { below: 2 * trillion - 1, above: none }
  expect Splits(2 * trillion, parts, all_different) fails :unreachable(nearby)
}

test "interchangeable parts with individual bounds can have any total" {
  trillion = 1_000_000_000_000
  parts = [Part { min: 0, max: trillion }, Part { min: 0, max: trillion, step: 3 }]

  // Each multiple of 3 is in a pair of its own, since the other value is never one too.
  splits = Splits(trillion, parts, interchangeable)
  expect splits.count.to_int() == trillion / 3 + 1
  expect splits.distribution(0, to: 5).map(line => line.value) == [0, 1, 3, 4]

  var rng = random.new(4)
  expect splits.draw(() => rng.next()).any(value => value % 3 == 0)
}

// Checks the totals that `all` reaches, their neighbors, and the ends of the Ints.
fn check_far_totals(all: [List<Int>], make: fn(Int) -> Splits fails Refusal) {
  reached = Set.of(all.map(exact_sum)).keys()
  nearby = reached.flat_map(sum => [sum - 1, sum, sum + 1].filter_map(total => Int.of(total)))
  for total in nearby + [Int.min_value(), 0, Int.max_value()] {
    check_total(total, all, () => make(total))
  }
}

test "enormous bounds and steps agree with the model" (shapes: FarShapes) {
  parts = shapes.map(shape => shape.part())
  for options in [Options {}, all_different, interchangeable, both] {
    check_far_totals(model.all_splits(parts, options), total => Splits(total, parts, options))
  }
}

test "a free number of enormous parts agrees with the model" (shape: FarShape) {
  for options in [Options {}, all_different, interchangeable, both] {
    all = model.all_lengths(shape.part(), options, 0, 3)
    check_far_totals(all, total => Splits.any_number(total, shape.part(), options, 0, 3))
  }
}

test "the spreads agree with the model on enormous parts" (shape: FarShape) {
  weights = [(3, 2), (0, 1), (1, 3)].map(((length, weight)) => Weight { length, weight })
  spread = each(Spread.evenly, Spread.by_weight(weights))
  for options in [Options {}, all_different, interchangeable, both] {
    all = model.all_lengths(shape.part(), options, 0, 3)
      .filter(split => model.weight_of(split.size, spread) > 0)
    check_far_totals(all, total => Splits.any_number(total, shape.part(), options, 0, 3, spread))
  }
}

test "the method for long splits agrees with the model on enormous parts" (shape: FarShape) {
  part = shape.part()
  check_far_totals(model.all_lengths(part, Options {}, 0, 3), total => {
    as_long(Splits.any_number(total, part, Options {}, 0, 3), part)
  })
}

test "the method for long splits works near either end of parts that span every Int" {
  total = each(Int.min_value() + 2, Int.max_value() - 2)
  check_splits(as_long(Splits(total, [any_int]), any_int), [[total]])

  negative = Part { min: Int.min_value(), max: 0 }
  near_top = model.all_splits(List.filled(5, Part { min: -3, max: 0 }), Options {})
  splits = as_long(Splits(-3, List.filled(5, negative)), negative)
  check_splits(splits, near_top.filter(split => split.sum() == -3))
}

type TwoShapes = List<Shape> where 1 <= it.size <= 2

// The model tries the parts that have few values, and the wide part takes what's left.
test "distributions beside a very wide part agree with the model" (shapes: TwoShapes, seed: u64) {
  var rng = random.new(seed)
  few = shapes.map(shape => {
    scale = 1 << (36 * rng.below(2))
    Part {
      min: shape.low * scale,
      max: (shape.low + shape.width / 2) * scale,
      step: shape.step * scale,
    }
  })

  wide = Part { min: -(1 << 40), max: 1 << 40, step: 1 + rng.below(3) }
  (total, place) = (rng.below(7) << (36 * rng.below(2)), rng.below(few.size + 1))
  options = each(Options {}, all_different, interchangeable, both)
  var valid = Set<List<Int>>()
  for values in model.all_splits(few, Options {}) {
    last = Part { min: total - values.sum(), max: total - values.sum() }
    if (last.min - wide.min) % wide.step != 0 { continue }
    fixed = values.map(value => Part { min: value, max: value })
    valid.extend(model.all_splits(fixed[..place] + [last] + fixed[place..], options))
  }

  if valid.is_empty() { return }
  check_distributions(Splits(total, few[..place] + [wide] + few[place..], options), valid.keys())
}

// This generated case once built many tables of millions of entries, for its 18 splits.
test "the nearest totals of a few widely spaced values are found quickly" {
  parts = [
    Part { min: 8, max: 1_160_197_672_014_728_962, step: 1_160_197_672_014_728_954 },
    Part { min: 18, max: 2_018, step: 1_000 },
    Part { min: -13, max: 16_777_203, step: 8_388_608 },
  ]

  options = each(Options {}, all_different, interchangeable, both)
  check_far_totals(model.all_splits(parts, options), total => Splits(total, parts, options))
}

test "six small parts with steps in the millions are refused quickly" {
  millions = Part { min: -3, max: 7_000_000, step: 2_000_000 }
  parts = List.filled(3, millions) + List.filled(3, Part { min: -2, max: 36, step: 6 })
  expect tasks.isolated(
    limits: at_most(5s, megabytes: 4),
    () => Splits(4_000_105, parts).count,
  ) fails Refusal.unreachable(Nearest { below: 4_000_093, above: 5_999_985 })
}

type Kinds = List<Shape> where 2 <= it.size <= 3

// Each kind of part has small steps or ones in the millions, and there are two of it.
test "parts with few values take little memory, however far apart those are" (
  kinds: Kinds,
  seed: u64,
) {
  var rng = random.new(seed)
  parts = kinds.flat_map(shape => {
    step = shape.step * if rng.below(2) == 0 { 1 } else { 1_000_000 }
    List.filled(2, Part { min: shape.low, max: shape.low + (1 + shape.width) * step, step })
  })

  reached = model.count_tails(parts)[0]
  total = reached.keys()[rng.below(reached.size)]
  (count, shares) = tasks.isolated(limits: at_most(5s, megabytes: 4), () => {
    splits = Splits(total, parts)
    (splits.count, splits.distribution(0))
  })

  expect count == reached.get(total)
  expect integers.sum(shares.map(line => line.ways)) == count
}

// Returns some of these splits, and entries that are nearly splits. Some are listed twice.
fn some_entries(edit rng: random.Rng, valid: [List<Int>]) -> List<List<Int>> {
  var entries = List<List<Int>>()
  for _ in 0..rng.below(2 * min(valid.size, 30) + 1) {
    var entry = copy valid[rng.below(valid.size)]
    if entry.size >= 2 {
      match rng.below(8) {
        0 => rng.shuffle(edit entry)
        1 => entry = [entry[0] +% entry[1]] + entry[2..]
        2 => entry = [entry[0] -% 1, entry[1] +% 1] + entry[2..]
        3 => entry[0] = entry[0] +% 1
        4 => entry.push(0)
        else => {}
      }
    }

    entries.push(entry)
  }

  entries
}

// Leaves two lists out in turn, and checks all that's said of each request against the model.
fn check_without(edit rng: random.Rng, splits: Splits, valid: [List<Int>]) {
  var rest = copy splits, left = copy valid, all_used = List<List<Int>>()
  for _ in 0..2 {
    used = some_entries(edit rng, valid)
    fewer = model.without(left, used, splits.options)
    if fewer.is_empty() {
      expect rest.without(used) fails :none_left
      continue
    }

    (rest, left) = (rest.without(used), fewer)
    all_used.append(used)
    check_splits(rest, left)
  }

  // Neither the order nor the number of calls changes the split for given bits, and nor does a list
  // that leaves nothing out.
  rng.shuffle(edit all_used)
  bytes = rng.bytes(rest.enough_bytes())
  expect splits.without(all_used).draw_from(bytes) == rest.draw_from(bytes)
  if left.size == valid.size { expect splits.draw_from(bytes) == rest.draw_from(bytes) }

  expect rest.without(left) fails :none_left
  check_splits(splits, valid)
}

// Returns the total of one of these splits and all that make it, or none if there isn't one.
fn some_total(edit rng: random.Rng, all: [List<Int>]) -> (Int, List<List<Int>>)? {
  total = try Int.of(exact_sum(try rng.choice(all)))
  (total, all.filter(split => exact_sum(split) == total))
}

test "leaving splits out agrees with the model, by every method" (shapes: Shapes, seed: u64) {
  var rng = random.new(seed)
  parts = shapes.map(shape => shape.part())
  values = parts.map(progression_of)
  for options in [Options {}, all_different, interchangeable, both] {
    (total, valid) = some_total(edit rng, model.all_splits(parts, options)) else continue
    splits = Splits(total, parts, options)
    check_without(edit rng, splits, valid)
    if options == (Options {}) { continue }

    for_large: Method = if options.is_interchangeable {
      :overlapping(Overlapping(values, options.is_distinct, total))
    } else {
      :distinct(Distinct(values, total))
    }

    numbered = crowded.prepare(values, options, total, F64.infinity()) else panic("no limit")
    check_without(edit rng, with_method(splits, for_large), valid)
    check_without(edit rng, with_method(splits, :crowded(for_large, numbered)), valid)
  }
}

test "leaving splits out agrees with the model, under every spread" (shape: Shape, seed: u64) {
  var rng = random.new(seed)
  (part, fewest, most) = (shape.part(), rng.below(3), 2 + rng.below(3))
  weights = List.filled_by(5, length => Weight { length, weight: rng.below(2) * rng.below(4) })
  by_weight = Spread.by_weight(weights.map(line => if line.length == most {
    Weight { ..line, weight: 2 }
  } else {
    line
  }))

  for options in [Options {}, all_different, interchangeable, both] {
    for spread in [Spread.by_splits, Spread.evenly, by_weight] {
      all = model.all_lengths(part, options, fewest, most)
        .filter(split => model.weight_of(split.size, spread) > 0)
      (total, valid) = some_total(edit rng, all) else continue
      splits = Splits.any_number(total, part, options, fewest, most, spread)
      check_without(edit rng, splits, valid)
      if options == (Options {}) { check_without(edit rng, as_long(splits, part), valid) }
    }
  }
}

test "leaving out splits of enormous parts agrees with the model" (shapes: FarShapes, seed: u64) {
  var rng = random.new(seed)
  parts = shapes.map(shape => shape.part())
  for options in [Options {}, all_different, interchangeable, both] {
    (total, valid) = some_total(edit rng, model.all_splits(parts, options)) else continue
    check_without(edit rng, Splits(total, parts, options), valid)
  }
}

test "leaving out each split of far-apart lengths, one by one, agrees with the model" {
  weights = [(7, 1), (0, 5), (1, 2), (6, 3)].map(((length, weight)) => Weight { length, weight })
  part = Part { min: -1, max: 2 }
  var left = weights
    .flat_map(line => model.all_lengths(part, interchangeable, line.length, line.length))
    .filter(split => split.sum() == 0)
  var rest = Splits.any_number(0, part, interchangeable, 0, spread: :by_weight(weights))
  var rng = random.new(each(1, 2, 3))
  while left.size > 1 {
    split = rest.draw(() => rng.next())
    (rest, left) = (rest.without([split]), model.without(left, [split], interchangeable))
    check_splits(rest, left)
  }

  expect rest.without(left) fails :none_left
}
