// Hundreds of ordered, alike parts, within the time and memory that NOTES.md promises.
import random
import ../splits { Options, Part }
import ../support/checks { demand }
import ../support/promised { between, run_within, summary }

fn check_known_counts() {
  remainders = [800, 1_000, 1_499].map(size => {
    parts = List.filled(size, Part { min: 1, max: 100_000 })
    summary(run_within(10s, 100_000, parts, Options {}).count).1
  })

  demand(remainders == [905_318_145, 796_808_364, 695_114_589], "the counts")

  years = [5_479, 5_000].map(max => {
    summary(run_within(10s, 1_000_000, List.filled(365, Part { min: 100, max }), Options {}).count)
  })

  demand(years == [(1_357, 572_418_188), (1_341, 835_924_371)], "the counts of years")
}

// These have from 100 to 1,600 parts. The `max` may hardly matter, or be close to the average.
fn check_random_requests(edit rng: random.Rng) {
  for fewest in [100, 200, 400, 800] {
    for ratio in [2, 5, 100] {
      size = between(edit rng, fewest, 2 * fewest)
      total = between(edit rng, 50_000, 400_000_000 / size)
      part = Part { min: rng.below(total / size / 10), max: total / size * ratio }
      count = run_within(10s, total, List.filled(size, part), Options {}).count

      // Measuring each part from its other end gives the same splits.
      mirrored =
        run_within(10s, size * (part.min + part.max) - total, List.filled(size, part), Options {})
      demand(count == mirrored.count, "the mirrored count")
    }
  }
}

fn main() {
  check_known_counts()

  var rng = random.new(2027)
  check_random_requests(edit rng)
}
