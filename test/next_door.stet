// Draws requests that are like those in ordinary.stet, with other sizes, totals and bounds. Each
// has to keep to the same time and memory, and its answers have to agree with each other.
import random
import ../counting/integers
import ../splits { Options, Part }
import ./ordinary { demand, distinct, refuse, run }

// Returns a number from `low` to `high`.
fn between(edit rng: random.Rng, low: Int, high: Int) -> Int { low + rng.below(high - low + 1) }

// The first part is in one half of its values or the other, so those two counts make up the whole.
fn check_by_halves(time: Duration, total: Int, parts: [Part]) {
  first = parts[0]
  middle = first.min + (first.max - first.min) / first.step / 2 * first.step
  halves = [Part { ..first, max: middle }, Part { ..first, min: middle + first.step }]
  counts = halves.map(half => run(time, total, [half] + parts[1..], distinct).count)
  demand(counts[0].add(counts[1]) == run(time, total, parts, distinct).count, "the halves")
}

// These have from dozens to hundreds of values each.
fn check_small_distinct_parts(edit rng: random.Rng) {
  for size in [8, 9, 10, 10] {
    (step, values) = (between(edit rng, 1, 100), 25 << rng.below(5))
    spread = rng.below(2) * values / 10
    parts = List.filled_by(size, at => {
      low = 1 + rng.below(spread + 1)
      Part { min: step * low, max: step * (values + at * values / 25), step }
    })

    check_by_halves(10s, step * size * between(edit rng, values / 3, values / 2), parts)
  }
}

// These have from 100 to 1,600 parts. The `max` may hardly matter, or be close to the average.
fn check_alike_parts(edit rng: random.Rng) {
  for fewest in [100, 200, 400, 800] {
    for ratio in [2, 5, 100] {
      size = between(edit rng, fewest, 2 * fewest)
      total = between(edit rng, 50_000, 400_000_000 / size)
      part = Part { min: rng.below(total / size / 10), max: total / size * ratio }
      count = run(10s, total, List.filled(size, part), Options {}).count

      // Measuring each part from its other end gives the same splits.
      mirrored = run(10s, size * (part.min + part.max) - total, List.filled(size, part), Options {})
      demand(count == mirrored.count, "the mirrored count")
    }
  }
}

// One line of a distribution is the count of a request whose part has just that value.
fn check_distribution(edit rng: random.Rng, total: Int, parts: [Part], position: Size) {
  shares = run(30s, total, parts, distinct, position).shares
  line = shares[rng.below(shares.size)]
  var fixed = copy parts
  fixed[position] = Part { min: line.value, max: line.value }
  demand(run(30s, total, fixed, distinct).count == line.ways, "a share")
}

// The minimums are all the same, or else differ too.
fn check_wide_distributions(edit rng: random.Rng) {
  for (size, spread) in [(9, 1), (10, 1), (10, 100), (12, 1), (13, 1)] {
    parts = List.filled_by(size, _ => {
      Part { min: 100 + rng.below(spread), max: between(edit rng, 15_000, 30_000) }
    })

    check_distribution(edit rng, between(edit rng, 60_000, 130_000), parts, rng.below(size))
  }
}

// Every position is alike, so its average is the total over the number of parts.
fn check_near_shuffles(edit rng: random.Rng) {
  for spare in [0, 3, 30, 300] {
    size = between(edit rng, 500, 900)
    total = size * (size + 1) / 2 + rng.below(size * spare + 1)
    report = run(30s, total, List.filled(size, Part { min: 1, max: size + spare }), distinct, 0)
    sum = integers.sum(report.shares.map(line => line.ways.mul_int(line.value)))
    demand(sum.mul_int(size) == report.count.mul_int(total), "the average")
  }
}

// Some parts, which needn't be alike, have one value too few between them. With one more, they have
// to take every value, and the wide parts then start just above those.
fn check_refusals(edit rng: random.Rng) {
  for size in [2, 4, 6, 8, 12, 20] {
    (crowd, step) = (between(edit rng, 2, 12), between(edit rng, 1, 1_000))
    narrow = List.filled_by(crowd, at => {
      Part { min: 0, max: step * between(edit rng, min(at, crowd - 2), crowd - 2), step }
    })

    wide = List.filled_by(size, at => {
      Part { min: step * (crowd + at), max: between(edit rng, 400_000, 500_000), step: 1 + at % 3 }
    })

    too_few = narrow + wide
    enough = too_few[1..] + [Part { min: 0, max: step * (crowd - 1), step }]
    lowest = step * (crowd + size) * (crowd + size - 1) / 2
    for is_interchangeable in [false, true] {
      options = Options { ..distinct, is_interchangeable }
      nearest = refuse(between(edit rng, 0, 1_000_000), too_few, options)
      demand(nearest.below is none and nearest.above is none, "the nearest totals")

      too_low = refuse(rng.below(lowest), enough, options)
      demand(too_low.below is none and too_low.above == lowest, "the lowest total")
    }
  }
}

fn check_few_kinds(edit rng: random.Rng) {
  for (first, second, step) in [(13, 13, 500), (12, 9, 100), (12, 12, 1), (8, 14, 250)] {
    fine = Part { min: between(edit rng, 1, 200), max: between(edit rng, 10_000, 20_000) }
    coarse = Part { min: 500, max: between(edit rng, 15_000, 25_000), step }
    parts = List.filled(first, fine) + List.filled(second, coarse)
    check_by_halves(30s, between(edit rng, 100_000, 150_000), parts)
  }

  // The parts with a step are crowded toward their lowest values.
  for size in [10, 12, 15, 18] {
    parts = List.filled(size, Part { min: 100, max: 15_000 })
      + List.filled(size, Part { min: 500, max: 20_000, step: 500 })
    _ = run(30s, size * size * between(edit rng, 350, 450), parts, distinct, size)
  }

  for (many, few) in [(45, 1), (40, 2), (35, 6)] {
    parts = List.filled(few, Part { min: 1, max: between(edit rng, 20_000, 80_000) })
      + List.filled(many, Part { min: 1, max: 100_000 })
    check_by_halves(30s, between(edit rng, 700_000, 1_300_000), parts)
  }
}

fn main() {
  var rng = random.new(2027)
  check_small_distinct_parts(edit rng)
  check_alike_parts(edit rng)
  check_near_shuffles(edit rng)
  check_wide_distributions(edit rng)
  check_refusals(edit rng)
  check_few_kinds(edit rng)
}
