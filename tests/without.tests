// Leaving splits out. Worked examples come first, and then the model.

import random
import tasks
import ../counting/work
import ../methods/crowded { Crowded }
import ../methods/distinct { Distinct }
import ../methods/method { Method }
import ../methods/overlapping { Overlapping }
import ../model
import ../splits { Options, Part, Splits, Spread, Weight, progression_of, with_method }
import ../support/against_model { as_long, check_splits, exact_sum }
import ../support/examples { all_different, both, die, interchangeable, shown, ways, weighted }
import ../support/shapes { FarShapes, Shape, Shapes }

// The splits that a seed gives, by each of the two draws in turn.
fn draws(splits: Splits) -> List<List<Int>> {
  var rng = random.new(1), drawn = List<List<Int>>()
  for _ in 0..100 {
    drawn.push(splits.draw(() => rng.next()))
    drawn.push(splits.draw_from(rng.bytes(splits.enough_bytes())) catch _ { panic("ran out") })
  }

  drawn
}

fn outcomes(splits: Splits) -> List<List<Int>> { Set.of(draws(splits)).keys().sorted() }

test "two dice that make 7, without two of their splits" {
  all = Splits(7, [die, die])
  rest = all.without([[1, 6], [3, 4]])
  expect "{rest.count}" == "4" and outcomes(rest) == [[2, 5], [4, 3], [5, 2], [6, 1]]
  expect ways(rest.distribution(0)) == "2: 1, 4: 1, 5: 1, 6: 1"
  expect ways(rest.distribution(1)) == "1: 1, 2: 1, 3: 1, 5: 1"
  expect shown(rest.chances(0)) == "2: 1/4, 4: 1/4, 5: 1/4, 6: 1/4"
  expect shown(rest.chances(1)) == "1: 1/4, 2: 1/4, 3: 1/4, 5: 1/4"
  expect "{all.count}" == "6" and outcomes(all).has([1, 6])
}

test "interchangeable values may be listed in any order, and are left out once" {
  rest = Splits(6, [die, die, die], interchangeable).without([[3, 1, 2], [2, 3, 1]])
  expect "{rest.count}" == "2" and outcomes(rest) == [[1, 1, 4], [2, 2, 2]]
  expect ways(rest.distribution(2)) == "2: 1, 4: 1"
}

test "interchangeable values needn't fit the parts in the order that they're listed" {
  rest = Splits(7, [Part { min: 5, max: 6 }, die], interchangeable).without([[1, 6]])
  expect "{rest.count}" == "1" and outcomes(rest) == [[2, 5]]
}

test "entries that aren't splits are ignored" {
  all = Splits(8, [die, die], Options { is_distinct: true })
  others: List<List<Int>> = [[4, 4], [1, 7], [2, 5], [8], [], [Int.max_value(), Int.max_value()]]
  rest = all.without(others.first_items(each(others.size, 0)))
  expect "{rest.count}" == "4" and draws(rest) == draws(all)
}

test "a split of ten distinct parts is left out once, and an entry with equal parts is ignored" {
  parts = List.filled_by(10, at => Part { min: 1, max: 300 + 10 * at })
  used: List<Int> = [45, 46, 47, 48, 49, 50, 51, 52, 53, 59]
  rest = Splits(500, parts, all_different).without([used, used, List.filled(10, 50)])
  expect "{rest.count}" == "3217083983292009599"
  expect ways(rest.distribution(0, 45, 46)) == "45: 27895272991528319, 46: 27420331163984640"
}

test "any number of dice that make 4, without the only split of one length" {
  rest = Splits.any_number(4, die).without([[4], [1, 3]])
  expect "{rest.count}" == "6" and ways(rest.lengths()) == "2: 2, 3: 3, 4: 1"
  expect shown(rest.length_chances()) == "2: 1/3, 3: 1/2, 4: 1/6"
  expect ways(rest.distribution(0)) == "1: 3, 2: 2, 3: 1"
}

test "the last split can't be left out" {
  rest = Splits(3, [die, die]).without([[1, 2]])
  expect "{rest.count}" == "1" and outcomes(rest) == [[2, 1]]

  again = rest.without([[1, 2]])
  expect "{again.count}" == "1" and draws(again) == draws(rest)
  expect rest.without([[2, 1]]) fails :none_left
  expect outcomes(rest) == [[2, 1]]
}

test "evenly, a length with no split left is passed over, and the others keep equal chances" {
  rest = Splits.any_number(4, die, spread: :evenly).without([[4], [1, 3]])
  expect shown(rest.length_chances()) == "2: 1/3, 3: 1/3, 4: 1/3"
  expect shown(rest.chances(0)) == "1: 5/9, 2: 5/18, 3: 1/6"
  expect outcomes(rest) == [[1, 1, 1, 1], [1, 1, 2], [1, 2, 1], [2, 1, 1], [2, 2], [3, 1]]
}

test "by weight, the lengths that are left share the chance, and one with no weight is ignored" {
  all = Splits.any_number(4, die, spread: weighted([(1, 5), (2, 3), (3, 0), (4, 1)]))
  rest = all.without([[4], [2, 2], [1, 1, 2]])
  expect "{rest.count}" == "3" and shown(rest.length_chances()) == "2: 3/4, 4: 1/4"
  expect shown(rest.chances(0)) == "1: 5/8, 3: 3/8"

  pairs = rest.without([[1, 1, 1, 1]])
  expect shown(pairs.length_chances()) == "2: 1/1" and pairs.chances(2).is_empty()
  expect outcomes(pairs) == [[1, 3], [3, 1]]
}

// Only the last value is out of bounds, so a search for a deal would first place all the others.
test "a long entry that isn't a split is ignored quickly" {
  size = 50_000
  count = tasks.isolated(limits: tasks.Limits { cpu: :total(5s) }, () => {
    all = Splits(10 * size + 3, List.filled(size, Part { min: 10, max: 11 }), interchangeable)
    all.without([List.filled(size - 1, 10) + [13]]).count
  })

  expect "{count}" == "1"
}

// Returns some of these splits, and entries that are nearly splits. Some are listed twice.
fn some_entries(edit rng: random.Rng, valid: [List<Int>]) -> List<List<Int>> {
  var entries = List<List<Int>>()
  for _ in 0..rng.below(2 * min(valid.size, 30) + 1) {
    var entry = copy valid[rng.below(valid.size)]
    if entry.size >= 2 {
      match rng.below(8) {
        0 => rng.shuffle(edit entry)
        1 => entry = [entry[0] +% entry[1]] + entry[2..]
        2 => entry = [entry[0] -% 1, entry[1] +% 1] + entry[2..]
        3 => entry[0] = entry[0] +% 1
        4 => entry.push(0)
        else => {}
      }
    }

    entries.push(entry)
  }

  entries
}

// Leaves two lists out in turn, and checks all that's said of each request against the model.
fn check_without(edit rng: random.Rng, splits: Splits, valid: [List<Int>]) {
  var rest = copy splits, left = copy valid, all_used = List<List<Int>>()
  for _ in 0..2 {
    used = some_entries(edit rng, valid)
    fewer = model.without(left, used, splits.options)
    if fewer.is_empty() {
      expect rest.without(used) fails :none_left
      continue
    }

    (rest, left) = (rest.without(used), fewer)
    all_used.append(used)
    check_splits(rest, left)
  }

  // Neither the order nor the number of calls changes the split for given bits, and nor does a list
  // that leaves nothing out.
  rng.shuffle(edit all_used)
  bytes = rng.bytes(rest.enough_bytes())
  expect splits.without(all_used).draw_from(bytes) == rest.draw_from(bytes)
  if left.size == valid.size { expect splits.draw_from(bytes) == rest.draw_from(bytes) }

  expect rest.without(left) fails :none_left
  check_splits(splits, valid)
}

// Returns the total of one of these splits and all that make it, or none if there isn't one.
fn some_total(edit rng: random.Rng, all: [List<Int>]) -> (Int, List<List<Int>>)? {
  total = try Int.of(exact_sum(try rng.choice(all)))
  (total, all.filter(split => exact_sum(split) == total))
}

test "leaving splits out agrees with the model, by every method" (shapes: Shapes, seed: u64) {
  var rng = random.new(seed)
  parts = shapes.map(shape => shape.part())
  values = parts.map(progression_of)
  for options in [Options {}, all_different, interchangeable, both] {
    (total, valid) = some_total(edit rng, model.all_splits(parts, options)) else continue
    splits = Splits(total, parts, options)
    check_without(edit rng, splits, valid)
    if options == (Options {}) { continue }

    for_large: Method = if options.is_interchangeable {
      :overlapping(Overlapping(values, options.is_distinct, total))
    } else {
      :distinct(Distinct(values, total))
    }

    numbered = Crowded(values, options, total, work.unlimited)
    check_without(edit rng, with_method(splits, for_large), valid)
    check_without(edit rng, with_method(splits, :crowded(for_large, numbered)), valid)
  }
}

test "leaving splits out agrees with the model, under every spread" (shape: Shape, seed: u64) {
  var rng = random.new(seed)
  (part, fewest, most) = (shape.part(), rng.below(3), 2 + rng.below(3))
  weights = List.filled_by(5, length => Weight { length, weight: rng.below(2) * rng.below(4) })
  by_weight = Spread.by_weight(weights.map(line => if line.length == most {
    Weight { ..line, weight: 2 }
  } else {
    line
  }))

  for options in [Options {}, all_different, interchangeable, both] {
    for spread in [Spread.by_splits, Spread.evenly, by_weight] {
      all = model.all_lengths(part, options, fewest, most)
        .filter(split => model.weight_of(split.size, spread) > 0)
      (total, valid) = some_total(edit rng, all) else continue
      splits = Splits.any_number(total, part, options, fewest, most, spread)
      check_without(edit rng, splits, valid)
      if options == (Options {}) { check_without(edit rng, as_long(splits, part), valid) }
    }
  }
}

test "leaving out splits of enormous parts agrees with the model" (shapes: FarShapes, seed: u64) {
  var rng = random.new(seed)
  parts = shapes.map(shape => shape.part())
  for options in [Options {}, all_different, interchangeable, both] {
    (total, valid) = some_total(edit rng, model.all_splits(parts, options)) else continue
    check_without(edit rng, Splits(total, parts, options), valid)
  }
}

test "leaving out each split of far-apart lengths, one by one, agrees with the model" {
  weights = [(7, 1), (0, 5), (1, 2), (6, 3)].map(((length, weight)) => Weight { length, weight })
  part = Part { min: -1, max: 2 }
  var left = weights
    .flat_map(line => model.all_lengths(part, interchangeable, line.length, line.length))
    .filter(split => split.sum() == 0)
  var rest = Splits.any_number(0, part, interchangeable, 0, spread: :by_weight(weights))
  var rng = random.new(each(1, 2, 3))
  while left.size > 1 {
    split = rest.draw(() => rng.next())
    (rest, left) = (rest.without([split]), model.without(left, [split], interchangeable))
    check_splits(rest, left)
  }

  expect rest.without(left) fails :none_left
}
