// Refuses distinct parts that have too few values, or too low a total, within the time and memory
// that NOTES.md promises.
import random
import tasks
import ../splits { Nearest, Options, Part, Refusal, Splits }
import ../support/checks { demand }
import ../support/examples { all_different }
import ../support/limits { under_a_gigabyte }
import ../support/promised { between }

// Returns the nearest totals that a refusal gives.
fn refuse(total: Int, parts: [Part], options: Options) -> Nearest {
  Console.print("{total} in {parts.size} parts, to be refused")
  _ = tasks.isolated(
    limits: under_a_gigabyte(10s),
    () => Splits(total, parts, options).count,
  ) catch Refusal.unreachable(nearest) {
    return nearest
  }

  panic("wrong: it wasn't refused")
}

fn check_seven_parts_with_six_values() {
  for (each_kind, step) in [(3, 2_500), (2, 500)] {
    parts = List.filled(7, Part { min: 0, max: 2_500, step: 500 })
      + List.filled(each_kind, Part { min: 100, max: 500_000 })
      + List.filled(each_kind, Part { min: step, max: 500_000, step })
    for is_interchangeable in [false, true] {
      nearest = refuse(1_000_000, parts, Options { ..all_different, is_interchangeable })
      demand(nearest.below is none and nearest.above is none, "the nearest totals")
    }
  }
}

// Some parts, which needn't be alike, have one value too few between them. With one more, they have
// to take every value, and the wide parts then start just above those.
fn check_random_crowds(edit rng: random.Rng) {
  for size in [2, 4, 6, 8, 12, 20] {
    (crowd, step) = (between(edit rng, 2, 12), between(edit rng, 1, 1_000))
    narrow = List.filled_by(crowd, at => {
      Part { min: 0, max: step * between(edit rng, min(at, crowd - 2), crowd - 2), step }
    })

    wide = List.filled_by(size, at => {
      Part { min: step * (crowd + at), max: between(edit rng, 400_000, 500_000), step: 1 + at % 3 }
    })

    too_few = narrow + wide
    enough = too_few[1..] + [Part { min: 0, max: step * (crowd - 1), step }]
    lowest = step * (crowd + size) * (crowd + size - 1) / 2
    for is_interchangeable in [false, true] {
      options = Options { ..all_different, is_interchangeable }
      nearest = refuse(between(edit rng, 0, 1_000_000), too_few, options)
      demand(nearest.below is none and nearest.above is none, "the nearest totals")

      too_low = refuse(rng.below(lowest), enough, options)
      demand(too_low.below is none and too_low.above == lowest, "the lowest total")
    }
  }
}

fn main() {
  check_seven_parts_with_six_values()

  var rng = random.new(2027)
  check_random_crowds(edit rng)
}
