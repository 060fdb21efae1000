// Random requests for ordered, distinct parts that NOTES.md allows 30 s each: whole distributions,
// and many parts of a few kinds.
import random
import ../counting/integers
import ../splits { Part }
import ../support/checks { demand }
import ../support/examples { all_different }
import ../support/promised { between, check_by_halves, run_within }

// One line of a distribution is the count of a request whose part has just that value.
fn check_distribution(edit rng: random.Rng, total: Int, parts: [Part], position: Size) {
  shares = run_within(30s, total, parts, all_different, position).shares
  line = shares[rng.below(shares.size)]
  var fixed = copy parts
  fixed[position] = Part { min: line.value, max: line.value }
  demand(run_within(30s, total, fixed, all_different).count == line.ways, "a share")
}

// The minimums are all the same, or else differ too.
fn check_wide_distributions(edit rng: random.Rng) {
  for (size, scatter) in [(9, 1), (10, 1), (10, 100), (12, 1), (13, 1)] {
    parts = List.filled_by(size, _ => {
      Part { min: 100 + rng.below(scatter), max: between(edit rng, 15_000, 30_000) }
    })

    check_distribution(edit rng, between(edit rng, 60_000, 130_000), parts, rng.below(size))
  }
}

// Every position is alike, so its average is the total over the number of parts.
fn check_near_shuffles(edit rng: random.Rng) {
  for spare in [0, 3, 30, 300] {
    size = between(edit rng, 500, 900)
    total = size * (size + 1) / 2 + rng.below(size * spare + 1)
    report = run_within(
      30s,
      total,
      List.filled(size, Part { min: 1, max: size + spare }),
      all_different,
      0,
    )
    sum = integers.sum(report.shares.map(line => line.ways.mul_int(line.value)))
    demand(sum.mul_int(size) == report.count.mul_int(total), "the average")
  }
}

fn check_few_kinds(edit rng: random.Rng) {
  for (first, second, step) in [(13, 13, 500), (12, 9, 100), (12, 12, 1), (8, 14, 250)] {
    fine = Part { min: between(edit rng, 1, 200), max: between(edit rng, 10_000, 20_000) }
    coarse = Part { min: 500, max: between(edit rng, 15_000, 25_000), step }
    parts = List.filled(first, fine) + List.filled(second, coarse)
    check_by_halves(30s, between(edit rng, 100_000, 150_000), parts)
  }

  // The parts with a step are crowded toward their lowest values.
  for size in [10, 12, 15, 18] {
    parts = List.filled(size, Part { min: 100, max: 15_000 })
      + List.filled(size, Part { min: 500, max: 20_000, step: 500 })
    _ = run_within(30s, size * size * between(edit rng, 350, 450), parts, all_different, size)
  }

  for (many, few) in [(45, 1), (40, 2), (35, 6)] {
    parts = List.filled(few, Part { min: 1, max: between(edit rng, 20_000, 80_000) })
      + List.filled(many, Part { min: 1, max: 100_000 })
    check_by_halves(30s, between(edit rng, 700_000, 1_300_000), parts)
  }
}

fn main() {
  var rng = random.new(2027)
  check_near_shuffles(edit rng)
  check_wide_distributions(edit rng)
  check_few_kinds(edit rng)
}
