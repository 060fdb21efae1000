// Requests with thousands of ordered, alike parts.

import tasks
import ../counting/integers
import ../splits { Nearest, Part, Refusal, Splits }
import ../support/checks { draw_both_ways, is_split_of }
import ../support/limits { at_most }

const stepped = Part { min: -7, max: 8, step: 5 }

test "thousands of parts are counted and drawn in little memory" {
  (size, part, total, digits, start, end) = each(
    (5_000, Part { min: 1, max: 5 }, 21_000, 2_637, "438094151396", "875059556270"),
    (3_000, Part { min: 1, max: 6 }, 10_500, 2_333, "121236735469", "652637176376"),
    (10_000, Part { min: 0, max: 1 }, 5_000, 3_009, "159179026353", "440553649120"),
    (4_000, stepped, 3_000, 2_405, "179512832585", "882899333200"),
    // These are too wide for tables. The count is 19,999 choose 2,999.
    (3_000, Part { min: 1, max: 20_000 }, 20_000, 3_669, "476655426437", "940626014560"),
  )

  (count, drawn) = tasks.isolated(limits: at_most(60s, megabytes: 200), () => {
    splits = Splits(total, List.filled(size, part))
    ("{splits.count}", draw_both_ways(splits, 1))
  })

  expect count.size == digits and count.starts_with(start) and count.ends_with(end)
  for split in drawn { expect is_split_of(split, total, List.filled(size, part)) }
}

test "the distribution of one of 5,000 ratings that average 4.2" {
  (count, shares) = tasks.isolated(limits: at_most(60s, megabytes: 200), () => {
    splits = Splits(21_000, List.filled(5_000, Part { min: 1, max: 5 }))
    (splits.count, splits.distribution(0))
  })

  millionths = shares.filter_map(line => {
    line.ways.mul_int(1_000_000).div_rounded(count, :floor)?.to_int()
  })

  expect shares.map(line => line.value) == [1, 2, 3, 4, 5]
  expect millionths == [28_946, 59_911, 123_980, 256_517, 530_643]
}

test "a total that's off the step of 4,000 parts is refused at once" {
  parts = List.filled(4_000, stepped)
  nearby = Nearest { below: 3_000, above: 3_005 }
  expect tasks.isolated(limits: at_most(1s, megabytes: 4), () => {
    Splits(3_001, parts).count
  }) fails Refusal.unreachable(nearby)
}

type Thousands = Int where 6_000 <= it <= 9_000
type Low = Int where -3 <= it <= 3
type Step = Int where 1 <= it <= 3
type Doublings = Int where 0 <= it <= 12
type Spare = Int where 0 <= it <= 4

// The total is thousands of steps from either end. With no `spare`, the number of parts is fixed.
test "every call on a long request takes little memory, whatever its parts" (
  size: Thousands,
  spare: Spare,
  low: Low,
  step: Step,
  doublings: Doublings,
  is_mirrored: Bool,
) {
  sign = if is_mirrored { -1 } else { 1 }
  high = low + (step << doublings)
  part = Part { min: min(low * sign, high * sign), max: max(low * sign, high * sign), step }
  total = sign * (size * low + 2_000 * step)
  (count, lengths, shares, drawn) = tasks.isolated(limits: at_most(60s, megabytes: 200), () => {
    splits = if spare == 0 {
      Splits(total, List.filled(size, part))
    } else {
      Splits.any_number(total, part, fewest: size - spare, most: size + spare)
    }

    (splits.count, splits.lengths(), splits.distribution(0), draw_both_ways(splits, u64(size)))
  })

  expect integers.sum(lengths.map(line => line.ways)) == count
  expect integers.sum(shares.map(line => line.ways)) == count
  for split in drawn {
    expect size - spare <= split.size <= size + spare
    expect is_split_of(split, total, List.filled(split.size, part))
  }
}

test "the same bits give the same long split, whatever was drawn before" {
  coins = List.filled(9_000, Part { min: 0, max: 1 })
  splits = Splits(2_000, coins)
  first = draw_both_ways(splits, 1)
  second = draw_both_ways(splits, 2)
  expect first != second and draw_both_ways(splits, 1) == first
  expect draw_both_ways(Splits(2_000, coins), 2) == second
}

// A hundred separate copies of these would be far over the limit.
test "copies of a request share what was prepared" {
  counts = tasks.isolated(limits: at_most(60s, megabytes: 200), () => {
    splits = Splits(1_400, List.filled(400, Part { min: 1, max: 6 }))
    List.filled(100, splits).map(each => each.count)
  })

  expect counts.size == 100 and counts.all(count => count == counts[0])
}
