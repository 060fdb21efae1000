// Distributions of requests that have far too many splits to list.

import random
import ../model
import ../splits { Options, Part, Splits }
import ../support/against_model { check_distributions, tally }
import ../support/examples { all_different, any_int, both, interchangeable, ways }
import ../support/shapes { Shape }

test "ten distinct, negative parts near the top of their totals" {
  parts = List.filled_by(10, at => Part { min: -(300 + 10 * at), max: -1 })
  splits = Splits(-500, parts, all_different)
  expect "{splits.count}" == "3217083983292009600"

  shares = splits.distribution(0)
  expect shares.size == 300
  expect ways([shares[0], shares[299]]) == "-300: 23925328318080, -1: 56389363174569600"
}

test "the last of 365 parts, near either end of their totals" {
  (total, expected) =
    each((36_502, "100: 66430, 101: 364, 102: 1"), (1_999_833, "5477: 1, 5478: 364, 5479: 66430"))

  splits = Splits(total, List.filled(365, Part { min: 100, max: 5_479 }))
  expect "{splits.count}" == "66795"
  expect ways(splits.distribution(364)) == expected and splits.distribution(365).is_empty()
}

test "part of an enormous distribution can be listed" {
  shares = Splits(0, [any_int, any_int, any_int]).distribution(1, from: 0, to: 1)
  expect shares.map(line => "{line.value}: {line.ways}")
    == ["0: 18446744073709551615", "1: 18446744073709551616"]
}

test "a wide part that has only a few values in any split can be listed" {
  trillion = 1_000_000_000_000
  parts = [Part { min: 0, max: trillion }, Part { min: 0, max: trillion, step: trillion / 5 }]
  splits = Splits(trillion, parts, each(Options {}, all_different))
  expect splits.distribution(0) == tally(model.values_of(parts[1]))
}

// With the last two parts both 0, the first could have any of a trillion values.
test "values that only a tie would allow aren't looked at" {
  trillion = 1_000_000_000_000
  wide = Part { min: 0, max: trillion }
  ends = Part { ..wide, step: trillion }
  splits = Splits(trillion + 3, [wide, wide, ends, ends], all_different)
  expect splits.distribution(0) == tally([1, 1, 2, 2])
}

type TwoShapes = List<Shape> where 1 <= it.size <= 2

// The model tries the parts that have few values, and the wide part takes what's left.
test "distributions beside a very wide part agree with the model" (shapes: TwoShapes, seed: u64) {
  var rng = random.new(seed)
  few = shapes.map(shape => {
    scale = 1 << (36 * rng.below(2))
    Part {
      min: shape.low * scale,
      max: (shape.low + shape.width / 2) * scale,
      step: shape.step * scale,
    }
  })

  wide = Part { min: -(1 << 40), max: 1 << 40, step: 1 + rng.below(3) }
  (total, place) = (rng.below(7) << (36 * rng.below(2)), rng.below(few.size + 1))
  options = each(Options {}, all_different, interchangeable, both)
  var valid = Set<List<Int>>()
  for values in model.all_splits(few, Options {}) {
    last = Part { min: total - values.sum(), max: total - values.sum() }
    if (last.min - wide.min) % wide.step != 0 { continue }
    fixed = values.map(value => Part { min: value, max: value })
    valid.extend(model.all_splits(fixed[..place] + [last] + fixed[place..], options))
  }

  if valid.is_empty() { return }
  check_distributions(Splits(total, few[..place] + [wide] + few[place..], options), valid.keys())
}
