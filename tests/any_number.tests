// Requests for a free number of alike parts, with every split equally likely.

import big { Integer }
import ../model
import ../splits { Nearest, Options, Part, Splits }
import ../support/against_model { check_total, totals_around }
import ../support/examples { all_different, both, interchangeable, ways }
import ../support/shapes { Length, Shape }

test "a free number of parts agrees with the model" (shape: Shape, a: Length, b: Length) {
  (fewest, most) = (min(a, b), max(a, b))
  for options in [Options {}, all_different, interchangeable, both] {
    all = model.all_lengths(shape.part(), options, fewest, most)
    for total in totals_around(all) {
      check_total(total, all, () => Splits.any_number(total, shape.part(), options, fewest, most))
    }
  }
}

test "with no most, parts of one sign agree with the model" {
  options = each(Options {}, all_different, interchangeable, both)
  sign = each(1, -1)
  (low, high, step) = each((2, 2, 1), (2, 5, 1), (3, 4, 1), (2, 8, 3), (5, 6, 1))
  part = Part { min: min(low * sign, high * sign), max: max(low * sign, high * sign), step }

  // Six parts are already past all these totals, so longer splits aren't needed.
  all = model.all_lengths(part, options, 1, 6)
  for size in -2..=11 {
    check_total(size * sign, all, () => Splits.any_number(size * sign, part, options))
  }
}

test "distinct parts need no most, whatever their signs" (shape: Shape) {
  part = Part { ..shape.part(), max: min(shape.part().max, shape.low + 4 * shape.step) }
  all = model.all_lengths(part, both, 1, 5)
  for total in totals_around(all) {
    check_total(total, all, () => Splits.any_number(total, part, both))
  }
}

test "distinct parts from -2 to 2 that make 0, with no most" {
  part = Part { min: -2, max: 2 }
  (options, count, lengths) = each(
    (all_different, "161", "1: 1, 2: 4, 3: 12, 4: 24, 5: 120"),
    (both, "7", "1: 1, 2: 2, 3: 2, 4: 1, 5: 1"),
  )

  splits = Splits.any_number(0, part, options)
  expect "{splits.count}" == count and ways(splits.lengths()) == lengths
  expect Splits.any_number(4, part, options) fails :unreachable(Nearest { below: 3, above: none })
}

test "a maximum that's off the step doesn't make a part span 0" {
  expect "{Splits.any_number(-5, Part { min: -5, max: 1, step: 4 }).count}" == "2"
}

test "the compositions and partitions of 100" {
  positive = Part { min: 1, max: Int.max_value() }
  expect Splits.any_number(100, positive).count == Integer.from_int(2).pow(99)
  expect "{Splits.any_number(100, positive, interchangeable).count}" == "190569292"

  // Euler showed that as many have distinct parts as have odd ones.
  expect "{Splits.any_number(100, positive, both).count}" == "444793"
  odd = Part { ..positive, step: 2 }
  expect "{Splits.any_number(100, odd, interchangeable).count}" == "444793"
}

// If these went on to lengths that are past the total, they would never finish.
test "the compositions and partitions of -100" {
  negative = Part { min: Int.min_value(), max: -1 }
  expect Splits.any_number(-100, negative).count == Integer.from_int(2).pow(99)
  expect "{Splits.any_number(-100, negative, interchangeable).count}" == "190569292"
  expect "{Splits.any_number(-100, negative, both).count}" == "444793"
}
