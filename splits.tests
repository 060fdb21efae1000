import random
import ./methods/crowded
import ./methods/distinct { Distinct }
import ./methods/overlapping { Overlapping }
import ./model
import ./support/against_model { as_long, check_splits, check_total, exact_sum, totals_around }
import ./support/examples { all_different, both, die, interchangeable }
import ./support/shapes { FarShapes, Length, Shape, Shapes }

// Other tests can't see what's private to splits.stet, so they use these.

pub fn progression_of(part: Part) -> Progression { part.values() }

pub fn pools_of(splits: Splits) -> read Pools { splits.pools }

pub fn method_of(splits: Splits) -> read Method { splits.method.value }

// For a request that has just one pool.
pub fn bits_per_try(splits: Splits) -> Int { splits.pools.all[0].bits_per_try() }

// Returns the same request, counted and drawn by another method.
pub fn with_method(splits: Splits, chosen: Method) -> Splits {
  pools = Pools(chosen, splits.spread)
  Splits { ..splits, count: chosen.count(), pools, method: Frozen.of(chosen) }
}

test "an even spread agrees with the model" (shape: Shape, a: Length, b: Length) {
  (part, fewest, most) = (shape.part(), min(a, b), max(a, b))
  for options in [Options {}, all_different, interchangeable, both] {
    all = model.all_lengths(part, options, fewest, most)
    check_spread(all, part, options, total => {
      Splits.any_number(total, part, options, fewest, most, :evenly)
    })
  }
}

type Weights = List<(Length, Length)> where it.size <= 5

test "a spread by weight agrees with the model" (shape: Shape, pairs: Weights, seed: u64) {
  var rng = random.new(seed)
  (part, fewest) = (shape.part(), rng.below(3))
  most: Size? = if rng.below(2) == 0 { none } else { 2 + rng.below(3) }

  // At least one length is allowed, and none is repeated.
  var listed = Map.of_pairs(pairs)
  listed[fewest + rng.below((most else 4) - fewest + 1)] = 1 + rng.below(4)
  spread = Spread.by_weight(listed.map((length, weight) => Weight { length, weight }))
  for options in [Options {}, all_different, interchangeable, both] {
    all = model.all_lengths(part, options, fewest, most else 4)
      .filter(split => model.weight_of(split.size, spread) > 0)
    check_spread(all, part, options, total => {
      Splits.any_number(total, part, options, fewest, most, spread)
    })
  }
}

// Here the batches have several lengths, and different numbers of tickets for a split.
test "weights for lengths that are far apart agree with the model" {
  weights = [(7, 1), (1, 2), (6, 3), (2, 1)].map(((length, weight)) => Weight { length, weight })
  spread = Spread.by_weight(weights)
  (part, options) = (Part { min: -1, max: 2 }, each(Options {}, interchangeable))
  all = weights.flat_map(line => model.all_lengths(part, options, line.length, line.length))
  check_spread(all, part, options, total => Splits.any_number(total, part, options, spread: spread))
}

// Checks each total, and if the parts are ordered and may be equal, the method for long splits too.
fn check_spread(
  all: [List<Int>],
  part: Part,
  options: Options,
  make: fn(Int) -> Splits fails Refusal,
) {
  for total in totals_around(all) {
    check_total(total, all, () => make(total))
    if options == (Options {}) { check_total(total, all, () => as_long(make(total), part)) }
  }
}

test "the last check rejects a wrong sum, bound, step or length" {
  splits = Splits(8, [die, Part { min: 0, max: 8, step: 2 }])
  expect splits.passes_check([2, 6])
  expect not splits.passes_check([2, 4]) and not splits.passes_check([0, 8])
  expect not splits.passes_check([3, 5]) and not splits.passes_check([2, 6, 0])
}

test "the last check rejects a length that has no weight" {
  weights = [(1, 1), (2, 0), (4, 1)].map(((length, weight)) => Weight { length, weight })
  splits = Splits.any_number(4, die, spread: :by_weight(weights))
  expect splits.passes_check([4]) and splits.passes_check([1, 1, 1, 1])
  expect not splits.passes_check([2, 2]) and not splits.passes_check([1, 1, 2])
}

test "the last check rejects equal parts that should be distinct" {
  splits = Splits(8, [die, die], all_different)
  expect splits.passes_check([5, 3]) and not splits.passes_check([4, 4])
}

test "interchangeable values are recognized just if they ascend and can be dealt to the parts" {
  splits = Splits(7, [Part { min: 5, max: 6 }, die], interchangeable)
  expect splits.recognizes([1, 6]) and not splits.recognizes([6, 1])
  expect not splits.recognizes([3, 4]) and not splits.recognizes([2, 6])
  expect not splits.recognizes([]) and not splits.recognizes([1, 1, 5])
}

// Returns some of these splits, and entries that are nearly splits. Some are listed twice.
fn some_entries(edit rng: random.Rng, valid: [List<Int>]) -> List<List<Int>> {
  var entries = List<List<Int>>()
  for _ in 0..rng.below(2 * min(valid.size, 30) + 1) {
    var entry = copy valid[rng.below(valid.size)]
    if entry.size >= 2 {
      match rng.below(8) {
        0 => rng.shuffle(edit entry)
        1 => entry = [entry[0] +% entry[1]] + entry[2..]
        2 => entry = [entry[0] -% 1, entry[1] +% 1] + entry[2..]
        3 => entry[0] = entry[0] +% 1
        4 => entry.push(0)
        else => {}
      }
    }

    entries.push(entry)
  }

  entries
}

// Leaves two lists out in turn, and checks all that's said of each request against the model.
fn check_without(edit rng: random.Rng, splits: Splits, valid: [List<Int>]) {
  var rest = copy splits, left = copy valid, all_used = List<List<Int>>()
  for _ in 0..2 {
    used = some_entries(edit rng, valid)
    fewer = model.without(left, used, splits.options)
    if fewer.is_empty() {
      expect rest.without(used) fails :none_left
      continue
    }

    (rest, left) = (rest.without(used), fewer)
    all_used.append(used)
    check_splits(rest, left)
  }

  // Neither the order nor the number of calls changes the split for given bits, and nor does a list
  // that leaves nothing out.
  rng.shuffle(edit all_used)
  bytes = rng.bytes(rest.enough_bytes())
  expect splits.without(all_used).draw_from(bytes) == rest.draw_from(bytes)
  if left.size == valid.size { expect splits.draw_from(bytes) == rest.draw_from(bytes) }

  expect rest.without(left) fails :none_left
  check_splits(splits, valid)
}

// Returns the total of one of these splits and all that make it, or none if there isn't one.
fn some_total(edit rng: random.Rng, all: [List<Int>]) -> (Int, List<List<Int>>)? {
  total = try Int.of(exact_sum(try rng.choice(all)))
  (total, all.filter(split => exact_sum(split) == total))
}

test "leaving splits out agrees with the model, by every method" (shapes: Shapes, seed: u64) {
  var rng = random.new(seed)
  parts = shapes.map(shape => shape.part())
  values = parts.map(progression_of)
  for options in [Options {}, all_different, interchangeable, both] {
    (total, valid) = some_total(edit rng, model.all_splits(parts, options)) else continue
    splits = Splits(total, parts, options)
    check_without(edit rng, splits, valid)
    if options == (Options {}) { continue }

    for_large: Method = if options.is_interchangeable {
      :overlapping(Overlapping(values, options.is_distinct, total))
    } else {
      :distinct(Distinct(values, total))
    }

    numbered = crowded.prepare(values, options, total, F64.infinity()) else panic("no limit")
    check_without(edit rng, with_method(splits, for_large), valid)
    check_without(edit rng, with_method(splits, :crowded(for_large, numbered)), valid)
  }
}

test "leaving splits out agrees with the model, under every spread" (shape: Shape, seed: u64) {
  var rng = random.new(seed)
  (part, fewest, most) = (shape.part(), rng.below(3), 2 + rng.below(3))
  weights = List.filled_by(5, length => Weight { length, weight: rng.below(2) * rng.below(4) })
  by_weight = Spread.by_weight(weights.map(line => if line.length == most {
    Weight { ..line, weight: 2 }
  } else {
    line
  }))

  for options in [Options {}, all_different, interchangeable, both] {
    for spread in [Spread.by_splits, Spread.evenly, by_weight] {
      all = model.all_lengths(part, options, fewest, most)
        .filter(split => model.weight_of(split.size, spread) > 0)
      (total, valid) = some_total(edit rng, all) else continue
      splits = Splits.any_number(total, part, options, fewest, most, spread)
      check_without(edit rng, splits, valid)
      if options == (Options {}) { check_without(edit rng, as_long(splits, part), valid) }
    }
  }
}

test "leaving out splits of enormous parts agrees with the model" (shapes: FarShapes, seed: u64) {
  var rng = random.new(seed)
  parts = shapes.map(shape => shape.part())
  for options in [Options {}, all_different, interchangeable, both] {
    (total, valid) = some_total(edit rng, model.all_splits(parts, options)) else continue
    check_without(edit rng, Splits(total, parts, options), valid)
  }
}

test "leaving out each split of far-apart lengths, one by one, agrees with the model" {
  weights = [(7, 1), (0, 5), (1, 2), (6, 3)].map(((length, weight)) => Weight { length, weight })
  part = Part { min: -1, max: 2 }
  var left = weights
    .flat_map(line => model.all_lengths(part, interchangeable, line.length, line.length))
    .filter(split => split.sum() == 0)
  var rest = Splits.any_number(0, part, interchangeable, 0, spread: :by_weight(weights))
  var rng = random.new(each(1, 2, 3))
  while left.size > 1 {
    split = rest.draw(() => rng.next())
    (rest, left) = (rest.without([split]), model.without(left, [split], interchangeable))
    check_splits(rest, left)
  }

  expect rest.without(left) fails :none_left
}
