// Exact checks of requests that have more parts, and more splits, than could ever be listed.

import big { Integer, Nat }
import random
import ../model
import ../splits { Options, Part, Share, Splits }

fn any_part(edit rng: random.Rng) -> Part {
  low = rng.below(21) - 10
  step = 1 + rng.below(5)
  Part { min: low, max: low + rng.below(16 * step), step }
}

// Returns a total that the parts reach, which may be near either end of their range.
fn any_total(edit rng: random.Rng, parts: [Part]) -> Int {
  lean = rng.below(3)
  var total = 0
  for part in parts {
    values = model.values_of(part)
    picks = List.filled_by(3, _ => values[rng.below(values.size)]).sorted()
    total += picks[lean]
  }

  total
}

fn ways(counts: Map<Int, Integer>, total: Int) -> Integer {
  counts.get(total) else Integer.from_int(0)
}

// Returns how many splits of the same total come before this one in dictionary order.
fn rank_of(split: [Int], parts: [Part], tails: [Map<Int, Integer>]) -> Integer {
  var rank = Integer.from_int(0)
  for at, part in parts {
    for lower in model.values_of(part).filter(value => value < split[at]) {
      rank = rank.add(ways(tails[at + 1], split[at..].sum() - lower))
    }
  }

  rank
}

type Several = Int where 5 <= it <= 32

// If each ticket is its split's place in the dictionary, no split has two tickets or none.
test "many ordered parts have the model's count, ranks and distribution" (
  seed: u64,
  size: Several,
) {
  var rng = random.new(seed)
  parts = List.filled_by(size, _ => any_part(edit rng))
  total = any_total(edit rng, parts)
  tails = model.count_tails(parts)
  splits = Splits(total, parts)
  expect splits.count == ways(tails[0], total)

  last = splits.count.sub_int(1).magnitude
  var tickets: List<Nat> = [Nat.zero(), last]
  for _ in 0..10 {
    tickets.push(try Nat.from_bytes(rng.bytes(32)).div_rem(splits.count.magnitude)?.remainder)
  }

  for ticket in tickets {
    split = splits.draw_from(try ticket.padded_bytes(last.bytes().size))
    expect rank_of(split, parts, tails).magnitude == ticket
  }

  position = rng.below(size)
  others = model.count_tails(parts[..position] + parts[position + 1..])[0]
  expected = model.values_of(parts[position])
    .map(value => Share { value, ways: ways(others, total - value) })

  expect splits.distribution(position) == expected.filter(share => not share.ways.is_zero())
}

test "many interchangeable parts have the model's count" (seed: u64, size: Several) {
  var rng = random.new(seed)
  is_distinct = each(false, true)
  grid = any_part(edit rng)
  part = Part { ..grid, max: grid.max + if is_distinct { size * grid.step } else { 0 } }

  // Taking different values makes a total that distinct parts reach too.
  var values = model.values_of(part)
  rng.shuffle(edit values)
  total = List.filled_by(size, at => values[at % values.size]).sum()
  splits = Splits(total, List.filled(size, part), Options { is_interchangeable: true, is_distinct })
  expect splits.count == model.count_ascending(total, part, size, is_distinct)
}

type Distance = Int where 0 <= it <= 8

// No part can be further from its end than the total is, so the model needs only those values.
test "many wide parts agree with the model near either end of their totals" (
  seed: u64,
  size: Several,
  distance: Distance,
) {
  var rng = random.new(seed)
  is_high = each(false, true)
  var parts = List<Part>(), ends = List<Part>()
  for _ in 0..size {
    step = if parts.is_empty() { 1 } else { 1 + rng.below(5) }
    low = rng.below(1 << 40) - (1 << 39)
    high = low + step * (distance + rng.below(1 << 40))
    parts.push(Part { min: low, max: high, step })
    first = if is_high { high - distance / step * step } else { low }
    ends.push(Part { min: first, max: first + distance / step * step, step })
  }

  total = if is_high {
    parts.sum(part => part.max) - distance
  } else {
    parts.sum(part => part.min) + distance
  }

  splits = Splits(total, parts)
  tails = model.count_tails(ends)
  expected =
    model.values_of(ends[0]).map(value => Share { value, ways: ways(tails[1], total - value) })
  expect splits.distribution(0) == expected.filter(share => not share.ways.is_zero())
  expect splits.count == ways(tails[0], total)
  expect splits.draw(() => rng.next()).sum() == total
}
