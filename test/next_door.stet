// Draws requests that are like those in ordinary.stet, with other sizes, totals and bounds. Each
// has to keep to the same time and memory, and its answers have to agree with each other.
// slow/next_door.stet has those that may take 30 s.
import random
import ../splits { Options, Part }
import ../support/checks { demand }
import ./ordinary { distinct, refuse, run }

// Returns a number from `low` to `high`.
pub fn between(edit rng: random.Rng, low: Int, high: Int) -> Int { low + rng.below(high - low + 1) }

// The first part is in one half of its values or the other, so those two counts make up the whole.
pub fn check_by_halves(time: Duration, total: Int, parts: [Part]) {
  first = parts[0]
  middle = first.min + (first.max - first.min) / first.step / 2 * first.step
  halves = [Part { ..first, max: middle }, Part { ..first, min: middle + first.step }]
  counts = halves.map(half => run(time, total, [half] + parts[1..], distinct).count)
  demand(counts[0].add(counts[1]) == run(time, total, parts, distinct).count, "the halves")
}

// These have from dozens to hundreds of values each.
fn check_small_distinct_parts(edit rng: random.Rng) {
  for size in [8, 9, 10, 10, 11, 12, 12] {
    (step, values) = (between(edit rng, 1, 100), 25 << rng.below(5))
    spread = rng.below(2) * values / 10
    parts = List.filled_by(size, at => {
      low = 1 + rng.below(spread + 1)
      Part { min: step * low, max: step * (values + at * values / 25), step }
    })

    check_by_halves(10s, step * size * between(edit rng, values / 3, values / 2), parts)
  }
}

// These have from 100 to 1,600 parts. The `max` may hardly matter, or be close to the average.
fn check_alike_parts(edit rng: random.Rng) {
  for fewest in [100, 200, 400, 800] {
    for ratio in [2, 5, 100] {
      size = between(edit rng, fewest, 2 * fewest)
      total = between(edit rng, 50_000, 400_000_000 / size)
      part = Part { min: rng.below(total / size / 10), max: total / size * ratio }
      count = run(10s, total, List.filled(size, part), Options {}).count

      // Measuring each part from its other end gives the same splits.
      mirrored = run(10s, size * (part.min + part.max) - total, List.filled(size, part), Options {})
      demand(count == mirrored.count, "the mirrored count")
    }
  }
}

// Some parts, which needn't be alike, have one value too few between them. With one more, they have
// to take every value, and the wide parts then start just above those.
fn check_refusals(edit rng: random.Rng) {
  for size in [2, 4, 6, 8, 12, 20] {
    (crowd, step) = (between(edit rng, 2, 12), between(edit rng, 1, 1_000))
    narrow = List.filled_by(crowd, at => {
      Part { min: 0, max: step * between(edit rng, min(at, crowd - 2), crowd - 2), step }
    })

    wide = List.filled_by(size, at => {
      Part { min: step * (crowd + at), max: between(edit rng, 400_000, 500_000), step: 1 + at % 3 }
    })

    too_few = narrow + wide
    enough = too_few[1..] + [Part { min: 0, max: step * (crowd - 1), step }]
    lowest = step * (crowd + size) * (crowd + size - 1) / 2
    for is_interchangeable in [false, true] {
      options = Options { ..distinct, is_interchangeable }
      nearest = refuse(between(edit rng, 0, 1_000_000), too_few, options)
      demand(nearest.below is none and nearest.above is none, "the nearest totals")

      too_low = refuse(rng.below(lowest), enough, options)
      demand(too_low.below is none and too_low.above == lowest, "the lowest total")
    }
  }
}

fn main() {
  var rng = random.new(2027)
  check_small_distinct_parts(edit rng)
  check_alike_parts(edit rng)
  check_refusals(edit rng)
}
