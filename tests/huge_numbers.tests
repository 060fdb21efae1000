// Totals, bounds and steps that may be anywhere among the Ints.

import random
import ../model
import ../splits { Nearest, Options, Part, Refusal, Splits, Spread, Weight }
import ../support/against_model { as_long, check_splits, check_total, exact_sum }
import ../support/examples { all_different, any_int, both, interchangeable }
import ../support/shapes { FarShape, FarShapes }

test "parts may span every Int" {
  expect "{Splits(-1, [any_int, any_int]).count}" == "18446744073709551616"
  expect "{Splits(Int.max_value(), [any_int, any_int]).count}" == "9223372036854775808"
}

test "alike parts can have any total" {
  parts = List.filled(3, Part { min: 1, max: Int.max_value() })
  total = 6_000_000_000_000_000_000

  // The partitions of n into three parts number n^2 / 12, rounded.
  splits = Splits(total, parts, interchangeable)
  expect "{splits.count}" == "3" + "0".repeat(36)
  expect splits.distribution(0, to: 1).map(line => "{line.ways}") == ["{(total - 1) / 2}"]

  var rng = random.new(2)
  split = splits.draw_from(rng.bytes(splits.enough_bytes()))
  expect split.sum() == total and split.is_sorted()
}

test "many interchangeable parts can crowd against either bound" {
  parts = List.filled(60, Part { min: 0, max: 1_000_000_000 })
  splits = Splits(each(60, 60_000_000_000 - 60), parts, interchangeable)
  expect "{splits.count}" == "966467"  // These are all the partitions of 60.

  var rng = random.new(3)
  expect splits.draw(() => rng.next()).sum() == splits.total
}

test "distinct parts with individual bounds can have any total" {
  trillion = 1_000_000_000_000
  parts = [Part { min: 0, max: trillion }, Part { min: 0, max: trillion, step: 2 }]

  // The second part has half a trillion and one values, and one of those ties with the first.
  splits = Splits(trillion, parts, all_different)
  expect splits.count.to_int() == trillion / 2
  expect splits.distribution(1, trillion / 2 - 2, trillion / 2 + 2).map(line => line.value)
    == [trillion / 2 - 2, trillion / 2 + 2]

  nearby = Nearest { below: 2 * trillion - 1, above: none }
  expect Splits(2 * trillion, parts, all_different) fails :unreachable(nearby)
}

test "interchangeable parts with individual bounds can have any total" {
  trillion = 1_000_000_000_000
  parts = [Part { min: 0, max: trillion }, Part { min: 0, max: trillion, step: 3 }]

  // Each multiple of 3 is in a pair of its own, since the other value is never one too.
  splits = Splits(trillion, parts, interchangeable)
  expect splits.count.to_int() == trillion / 3 + 1
  expect splits.distribution(0, to: 5).map(line => line.value) == [0, 1, 3, 4]

  var rng = random.new(4)
  expect splits.draw(() => rng.next()).any(value => value % 3 == 0)
}

// Checks the totals that `all` reaches, their neighbors, and the ends of the Ints.
fn check_far_totals(all: [List<Int>], make: fn(Int) -> Splits fails Refusal) {
  reached = Set.of(all.map(exact_sum)).keys()
  nearby = reached.flat_map(sum => [sum - 1, sum, sum + 1].filter_map(total => Int.of(total)))
  for total in nearby + [Int.min_value(), 0, Int.max_value()] {
    check_total(total, all, () => make(total))
  }
}

test "enormous bounds and steps agree with the model" (shapes: FarShapes) {
  parts = shapes.map(shape => shape.part())
  for options in [Options {}, all_different, interchangeable, both] {
    check_far_totals(model.all_splits(parts, options), total => Splits(total, parts, options))
  }
}

test "a free number of enormous parts agrees with the model" (shape: FarShape) {
  for options in [Options {}, all_different, interchangeable, both] {
    all = model.all_lengths(shape.part(), options, 0, 3)
    check_far_totals(all, total => Splits.any_number(total, shape.part(), options, 0, 3))
  }
}

test "the spreads agree with the model on enormous parts" (shape: FarShape) {
  weights = [(3, 2), (0, 1), (1, 3)].map(((length, weight)) => Weight { length, weight })
  spread = each(Spread.evenly, Spread.by_weight(weights))
  for options in [Options {}, all_different, interchangeable, both] {
    all = model.all_lengths(shape.part(), options, 0, 3)
      .filter(split => model.weight_of(split.size, spread) > 0)
    check_far_totals(all, total => Splits.any_number(total, shape.part(), options, 0, 3, spread))
  }
}

test "the method for long splits agrees with the model on enormous parts" (shape: FarShape) {
  part = shape.part()
  check_far_totals(model.all_lengths(part, Options {}, 0, 3), total => {
    as_long(Splits.any_number(total, part, Options {}, 0, 3), part)
  })
}

test "the method for long splits works near either end of parts that span every Int" {
  total = each(Int.min_value() + 2, Int.max_value() - 2)
  check_splits(as_long(Splits(total, [any_int]), any_int), [[total]])

  negative = Part { min: Int.min_value(), max: 0 }
  near_top = model.all_splits(List.filled(5, Part { min: -3, max: 0 }), Options {})
  splits = as_long(Splits(-3, List.filled(5, negative)), negative)
  check_splits(splits, near_top.filter(split => split.sum() == -3))
}

// This generated case once built many tables of millions of entries, for its 18 splits.
test "the nearest totals of a few widely spaced values are found quickly" {
  parts = [
    Part { min: 8, max: 1_160_197_672_014_728_962, step: 1_160_197_672_014_728_954 },
    Part { min: 18, max: 2_018, step: 1_000 },
    Part { min: -13, max: 16_777_203, step: 8_388_608 },
  ]

  options = each(Options {}, all_different, interchangeable, both)
  check_far_totals(model.all_splits(parts, options), total => Splits(total, parts, options))
}
