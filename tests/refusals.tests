// Which requests are refused, with which nearest totals, and in what words.

import random
import ../methods/totals
import ../model
import ../splits { Nearest, Options, OutOfBits, Part, Refusal, Splits, progression_of }
import ../support/against_model { exact_sum }
import ../support/checks { draw_both_ways }
import ../support/examples { all_different, both, die, interchangeable }
import ../support/shapes { Shape }

test "a part that makes no sense is refused" {
  bad = each(Part { min: 2, max: 1 }, Part { min: 1, max: 2, step: each(0, -1) })
  expect Splits(2, [Part { min: 1, max: 1 }, bad]) fails :bad_part(1)
}

test "a free number of parts needs limits that make sense" {
  expect Splits.any_number(5, Part { min: each(0, -1), max: 5 }) fails :needs_most
  expect Splits.any_number(-5, Part { min: -5, max: each(0, 1) }) fails :needs_most
  expect Splits.any_number(5, die, fewest: 3, most: 2) fails :bad_lengths
  expect Splits.any_number(5, Part { min: 2, max: 1 }) fails :bad_part(0)
}

test "seven dice can't be distinct at any total" {
  nothing = Nearest { below: none, above: none }
  expect Splits(25, List.filled(7, die), each(all_different, both)) fails :unreachable(nothing)
}

test "distinct parts are refused off their common step, and past either end of their totals" {
  parts = List.filled_by(10, at => Part { min: 100, max: 20_000 + 1_000 * at, step: 100 })
  (total, nearby) = each(
    (100_050, Nearest { below: 100_000, above: 100_100 }),
    (5_400, Nearest { below: none, above: 5_500 }),
    (245_001, Nearest { below: 245_000, above: none }),
  )

  expect Splits(total, parts, all_different) fails :unreachable(nearby)

  highest = Splits(245_000, parts, all_different)
  expect "{highest.count}" == "1"
  expect draw_both_ways(highest, 1).all(split => split == parts.map(part => part.max))
}

type SixShapes = List<Shape> where it.size <= 6

test "the lowest and highest totals of distinct parts agree with the model" (shapes: SixShapes) {
  parts = shapes.map(shape => Shape { ..shape, low: shape.low / 2, width: shape.width % 6 }.part())
  reached = model.all_splits(parts, all_different).map(exact_sum)
  found = totals.extremes(parts.map(progression_of), true)
  expect found.map(ends => ends.0) == reached.min() and found.map(ends => ends.1) == reached.max()
}

test "the highest total of many different parts can be used, as a refusal suggests" {
  parts = List.filled_by(40, at => Part { min: 0, max: 1_000_000_000 + (1 << at) })
  highest = parts.sum(part => part.max)
  expect Splits(highest + 1, parts) fails :unreachable(Nearest { below: highest, above: none })
  expect Splits(highest, parts).draw_from([]) == parts.map(part => part.max)
}

test "the nearest totals can be far away" {
  parts = [Part { min: 0, max: 1_000_000 }, Part { min: 0, max: 1 << 62, step: 1 << 40 }]
  around_the_gap = Nearest { below: 1_000_000, above: 1 << 40 }
  expect Splits(1 << 39, parts) fails :unreachable(around_the_gap)
  expect Splits(Int.min_value(), parts) fails :unreachable(Nearest { below: none, above: 0 })
}

test "a total that doesn't fit in an Int isn't offered" {
  parts = List.filled(2, Part { min: Int.max_value() - 1, max: Int.max_value() })
  expect Splits(0, parts) fails :unreachable(Nearest { below: none, above: none })

  negative = List.filled(2, Part { min: Int.min_value(), max: Int.min_value() + 1 })
  expect Splits(0, negative) fails :unreachable(Nearest { below: none, above: none })
}

test "the fewest parts may be any size" {
  nearby = Nearest { below: none, above: 5 * Size.largest() }
  fives = Part { min: 5, max: 5 }
  expect Splits.any_number(6, fives, fewest: Size.largest()) fails :unreachable(nearby)
}

test "a refusal is quick even if a split would have too many parts to hold" {
  fives = Part { min: 5, max: 5 }
  nearby = Nearest { below: 1_000_000_000_000, above: 1_000_000_000_005 }
  expect Splits.any_number(1_000_000_000_001, fives) fails :unreachable(nearby)
}

test "a refusal is quick however many numbers of parts there are to rule out" {
  trillion = 1_000_000_000_000
  evens = Part { min: 2, max: trillion, step: 2 }
  nearby = Nearest { below: trillion, above: trillion + 2 }
  expect Splits.any_number(trillion + 1, evens) fails :unreachable(nearby)

  with_zero = Part { min: 0, max: 10, step: 2 }
  expect Splits.any_number(5, with_zero, most: trillion) fails :unreachable(Nearest {
    below: 4,
    above: 6,
  })
}

type Height = Int where 0 <= it <= 40

// Every total is a multiple of 3, so the ones next to a total that's reached have it as nearest.
test "a refusal names the nearest total, however many parts that takes" (
  shape: Shape,
  height: Height,
  seed: u64,
) {
  var rng = random.new(seed)
  options = each(Options {}, all_different, interchangeable, both)
  size = 1 + rng.below(1 << if options.is_distinct { height / 2 + 7 } else { height })
  (sign, low, step) = (each(1, -1), 3 * shape.low, 3 * shape.step)
  high = low + step * (shape.width + if options.is_distinct { size } else { 0 })
  part = Part { min: min(low * sign, high * sign), max: max(low * sign, high * sign), step }

  stairs = if options.is_distinct { size * (size - 1) / 2 } else { 0 }
  reached = sign * (size * low + step * (stairs + rng.below(size * shape.width + 1)))
  (fewest, most) = (rng.below(size + 1), size + rng.below(1 << 50))
  expect Splits.any_number(reached + 1, part, options, fewest, most) fails :unreachable(Nearest {
    below: some(found),
    ..,
  }) and found == reached

  expect Splits.any_number(reached - 1, part, options, fewest, most) fails :unreachable(Nearest {
    above: some(found),
    ..,
  }) and found == reached
}

fn message(below: Int?, above: Int?) -> Text { "{Refusal.unreachable(Nearest { below, above })}" }

test message {
  5, 10      => "no split has that total: the nearest are 5 and 10"
  5, none    => "no split has that total: the nearest is 5"
  none, 10   => "no split has that total: the nearest is 10"
  none, none => "no split has that total, or any other"
}

test "the other failures say what to change" {
  expect "{Refusal.bad_part(2)}" == "part 2 needs min <= max and step >= 1"
  expect "{Refusal.bad_lengths}" == "the number of parts needs fewest <= most"
  expect "{Refusal.needs_most}" == "these parts can add up to 0, so their number needs a `most`"
  expect "{Refusal.bad_weights(:negative(2))}" == "length 2 has a negative weight"
  expect "{Refusal.bad_weights(:repeated(3))}" == "length 3 is listed twice"
  expect "{Refusal.bad_weights(:none_allowed)}"
    == "no length from `fewest` to `most` has a weight above 0"
  expect "{Refusal.none_left}" == "no split would remain if those were left out"
  expect "{OutOfBits {}}" == "the random bytes ran out before a split was drawn"
}
