// Requests that have little to count, and so have to take little time and memory.

import random
import tasks
import ../counting/integers
import ../model
import ../splits { Nearest, Options, Part, Refusal, Splits }
import ../support/examples { interchangeable }
import ../support/limits { at_most }
import ../support/shapes { Shape }

test "three heads among 20,000 coins take little memory" {
  coins = List.filled(20_000, Part { min: 0, max: 1 })
  count = tasks.isolated(limits: at_most(10s, megabytes: 200), () => Splits(3, coins).count)
  expect count.to_int() == 20_000 * 19_999 * 19_998 / 6
}

// Anything that grew with the square of this size would be far over the limits.
test "very many parts with little to share out take little time and memory" {
  size = 50_000
  options = each(Options {}, interchangeable)
  part = Part { min: 100_000, max: 100_001 }
  total = size * part.min + each(3, size - 3)
  is_free = each(false, true)
  split = tasks.isolated(limits: at_most(10s, megabytes: 200), () => {
    splits = if is_free {
      Splits.any_number(total, part, options)
    } else {
      Splits(total, List.filled(size, part), options)
    }

    var rng = random.new(8)
    splits.draw(() => rng.next())
  })

  expect split.size == size and split.sum() == total
}

test "six small parts with steps in the millions are refused quickly" {
  millions = Part { min: -3, max: 7_000_000, step: 2_000_000 }
  parts = List.filled(3, millions) + List.filled(3, Part { min: -2, max: 36, step: 6 })
  expect tasks.isolated(
    limits: at_most(5s, megabytes: 4),
    () => Splits(4_000_105, parts).count,
  ) fails Refusal.unreachable(Nearest { below: 4_000_093, above: 5_999_985 })
}

type Kinds = List<Shape> where 2 <= it.size <= 3

// Each kind of part has small steps or ones in the millions, and there are two of it.
test "parts with few values take little memory, however far apart those are" (
  kinds: Kinds,
  seed: u64,
) {
  var rng = random.new(seed)
  parts = kinds.flat_map(shape => {
    step = shape.step * if rng.below(2) == 0 { 1 } else { 1_000_000 }
    List.filled(2, Part { min: shape.low, max: shape.low + (1 + shape.width) * step, step })
  })

  reached = model.count_tails(parts)[0]
  total = reached.keys()[rng.below(reached.size)]
  (count, shares) = tasks.isolated(limits: at_most(5s, megabytes: 4), () => {
    splits = Splits(total, parts)
    (splits.count, splits.distribution(0))
  })

  expect count == reached.get(total)
  expect integers.sum(shares.map(line => line.ways)) == count
}
