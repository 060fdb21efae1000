// Worked examples of the two draws, and of `enough_bytes`. bits.tests follows each bit through
// them.

import random
import sim
import tasks
import ../methods/method { Method }
import ../methods/overlapping { Overlapping }
import ../splits { OutOfBits, Part, Splits, bits_per_try, method_of, progression_of, with_method }
import ../support/examples { all_different, any_int, both, die, interchangeable }
import ../support/shapes { Shape }

test "the bits are the split's place in dictionary order" {
  splits = Splits(10, [die, die, die])
  expect splits.draw_from([0]) == [1, 3, 6]
  expect splits.draw_from([31, 26]) == [6, 3, 1]
  expect splits.draw(() => 1) == [1, 4, 5]
  expect splits.draw_from([]) fails OutOfBits {}
  expect splits.enough_bytes() == 54
}

test "every pair of bytes, taken together, gives each split equally often" {
  splits = Splits(10, [die, die, die])
  var times = Map<List<Int>, Int>(), failures = 0
  for pair in 0..65_536 {
    times.increment(splits.draw_from(u16(pair).be_bytes()) catch _ {
      failures += 1
      continue
    })
  }

  // 40 of a byte's 256 values are thrown away, and then the second byte is tried.
  expect failures == 40 * 40
  expect times.size == 27 and times.all((_, seen) => seen == 8 * 256 + 40 * 8)
}

test "a total with one split needs no bits" {
  expect Splits(12, [die, die]).draw_from([]) == [6, 6]
  expect Splits(0, []).draw(() => panic("asked for bits")).is_empty()
}

test "a source's failure ends the draw" {
  expect Splits(7, [die, die]).draw(() => fail OutOfBits {}) fails OutOfBits {}
}

test "the first and last of more than 2^64 splits can be drawn" {
  splits = Splits(0, [any_int, any_int, any_int])
  size = bits_per_try(splits).ceil_div(8)
  last = splits.count.sub_int(1).magnitude.padded_bytes(size) else panic("it fits")
  expect splits.draw_from(List.filled(size, u8(0))) == [Int.min_value(), 1, Int.max_value()]
  expect splits.draw_from(last) == [Int.max_value(), 1, Int.min_value()]
}

test "a draw that needs several words reaches both halves of every part's range" {
  splits = Splits(0, List.filled(4, any_int))
  var rng = random.new(1), positives = [0; 4]
  for _ in 0..200 {
    for at, value in splits.draw(() => rng.next()) {
      if value > 0 { positives[at] += 1 }
    }
  }

  expect positives.all(count => 70 <= count <= 130)
}

// These have too many patterns of bits to try them all, so the losses are sampled.
test "enough_bytes allows for the losing tickets of a large request" {
  wide = Part { min: 0, max: 1 << 40 }
  splits = match each(0..4) {
    0 => Splits(1 << 41, List.filled(4, wide), interchangeable)
    1 => Splits.any_number(1 << 40, Part { min: 1, max: 1 << 40 }, interchangeable, most: 4)
    2 => Splits(1 << 40, [die, die, die, die, wide, wide], all_different)
    else => Splits(1 << 40, [die, die, die, wide, wide], interchangeable)
  }

  var rng = random.new(5), words = 0
  for _ in 0..400 {
    _ = splits.draw(() => {
      words += 1
      rng.next()
    })
  }

  average_tries = F64(words / bits_per_try(splits).ceil_div(64)) / 400.0
  tries = F64(splits.enough_bytes() / bits_per_try(splits).ceil_div(8))

  // The average's standard error is under 5%.
  expect 0.85 < tries / (45.0 * average_tries) < 1.15
}

fn coins_and_wide_parts() -> Splits {
  coins = List.filled(50, Part { min: 1, max: 2 })
  Splits(1_000_000, coins + List.filled(2, Part { min: 1, max: 1_000_000 }), interchangeable)
}

test "fifty coins and two wide parts can be drawn" {
  splits = coins_and_wide_parts()
  var rng = random.new(6)
  expect splits.draw_from(rng.bytes(splits.enough_bytes())).sum() == 1_000_000
}

// If these are made to draw by tries, nearly every try has a tie among the coins.
test "enough_bytes stops rather than promise too few, if no Int is enough" {
  splits = coins_and_wide_parts()
  values = splits.parts.map(progression_of)
  chosen = Method.overlapping(Overlapping(values, false, splits.total))
  by_tries = with_method(splits, chosen)
  sim.allow_panics(1)
  expect tasks.isolated(() => by_tries.enough_bytes()) fails tasks.StopReport { .. }
}

type Crowd = Int where 1 <= it <= 12

test "a crowd of narrow parts needs at most a few thousand tries for a draw" (
  shape: Shape,
  crowd: Crowd,
  seed: u64,
) {
  var rng = random.new(seed)
  options = each(all_different, interchangeable, both)
  step = shape.step << (30 * rng.below(2))
  gaps = shape.width / 2 + if options.is_distinct { crowd - 1 } else { 0 }
  narrow = Part { min: shape.low, max: shape.low + gaps * step, step }
  wide = List.filled_by(2, _ => Part { min: rng.below(2), max: 1 << 40 })
  splits = Splits(1 << 40, List.filled(crowd, narrow) + wide, options)

  // `enough_bytes` allows for 45 times the tries of an average draw.
  expect splits.enough_bytes() <= 45 * 2_000 * bits_per_try(splits).ceil_div(8)
  expect splits.draw_from(rng.bytes(splits.enough_bytes())).sum() == 1 << 40
}

// Their regions have so many holes that numbering the splits would take gigabytes.
test "crowded parts beside many different steps are still drawn by tries" {
  stepped = [2, 3, 5, 7].map(step => Part { min: 0, max: 20_000, step })
  splits = Splits(50_000, List.filled(8, Part { min: 1, max: 8 }) + stepped, all_different)
  var rng = random.new(7)
  expect method_of(splits) is :distinct(_) and splits.draw(() => rng.next()).sum() == 50_000
}
