import random
import ../model
import ../splits { Part }

type Kinds = Int where 1 <= it <= 6

// These are up to 12 parts, which is too many to combine. They may be far apart, at the same time
// as they have few values.
fn some_parts(edit rng: random.Rng, kinds: Int) -> List<Part> {
  scale = 1 << (30 * rng.below(2))
  var parts = List<Part>()
  for _ in 0..kinds {
    (low, step) = (rng.below(7) - 3, [1, 1, 2, 3][rng.below(4)])
    part = Part { min: low * scale, max: (low + 4 + rng.below(12)) * scale, step: step * scale }
    parts.grow_by(1 + rng.below(max(12 / kinds / kinds, 1) + 1), part)
  }

  rng.shuffle(edit parts)
  parts.first_items(12)
}

fn values_of(parts: [Part]) -> List<Progression> {
  parts.map(part => Progression(part.min, part.max, part.step))
}

test "many distinct parts have the model's counts and distributions" (seed: u64, kinds: Kinds) {
  var rng = random.new(seed)
  parts = some_parts(edit rng, kinds)
  counts = model.count_distinct(parts)
  total = rng.choice(counts.keys()) else 0
  ends = [total, (rng.choice(counts.keys()) else 30) + rng.below(3) - 1].sorted()
  between = counts.filter((other, _) => ends[0] <= other <= ends[1]).values().sum()
  expect ways_between(values_of(parts), ends[0], ends[1]).to_int() == between

  method = Distinct(values_of(parts), total)
  expect method.count.to_int() == (counts.get(total) else 0)
  if counts.is_empty() { return }

  position = rng.below(parts.size)
  shares = method.distribution(position, Int.min_value(), Int.max_value())
  expect integers.sum(shares.map(line => line.ways)) == method.count

  line = shares[rng.below(shares.size)]
  var fixed = copy parts
  fixed[position] = Part { min: line.value, max: line.value }
  expect line.ways.to_int() == model.count_distinct(fixed).get(total)
}

// Only one of the two ways is used for a request, so this tries both.
test "ties and runs each give the model's counts and shares" (seed: u64, kinds: Kinds) {
  var rng = random.new(seed)
  parts = some_parts(edit rng, kinds)
  (values, counts) = (values_of(parts), model.count_distinct(parts))
  total = rng.choice(counts.keys()) else 0
  wanted = (counts.keys().filter(other => other <= total) + [total - 1]).map(own => i128(own))
  expected = wanted.map(own => Integer.from_int(counts.get(Int(own)) else 0))
  expect ties.ways(values, total, work.unlimited).at(wanted, []) == expected
  expect runs.ways(values, total, work.unlimited).at(wanted, []) == expected

  value = values[0].at(rng.below(Int(values[0].size())))
  fixed = [Part { min: Int(value), max: Int(value) }] + parts[1..]
  share = model.count_distinct(fixed).get(total) else 0
  by_ties = ties.besides(values[0], values[1..], total, work.unlimited)
  by_runs = runs.besides(values[0], values[1..], total, work.unlimited)
  for all in [by_ties, by_runs] {
    ways = ways_from(all, total, [value, value + 1])
    expect ways[0].sub(ways[1]).to_int() == share
  }
}
