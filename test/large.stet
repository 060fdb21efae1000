// Runs each kind of request at a size that's too large for the model, and checks what has to hold
// whatever the right answer is.
import ../splits { Options, Part, Splits }
import ../support/examples { all_different, interchangeable }
import ../support/samples { check_against_samples, check_sums }

fn alike(count: Size, min: Int, max: Int) -> List<Part> { List.filled(count, Part { min, max }) }

// No two of these parts have the same minimum or maximum.
fn individual(count: Size, max: Int) -> List<Part> {
  List.filled_by(count, at => Part { min: 7 * at, max: max + at * at * (max / 997 + 1) })
}

fn main() {
  quadrillion = 1_000_000_000_000_000
  check_sums("20 alike", Splits(quadrillion, alike(20, 1, quadrillion / 10)))
  check_sums("1,000 dice", Splits(3_500, alike(1_000, 1, 6)))
  check_sums("12 individual", Splits(quadrillion, individual(12, quadrillion / 6)))
  check_sums("20 unordered", Splits(quadrillion, alike(20, 1, quadrillion / 10), interchangeable))
  check_sums("8 distinct", Splits(quadrillion, individual(8, quadrillion / 4), all_different))
  check_sums("6 overlapping", Splits(quadrillion, individual(6, quadrillion / 3), interchangeable))
  check_sums("partitions", Splits.any_number(5_000, Part { min: 1, max: 5_000 }, interchangeable))
  check_sums("compositions", Splits.any_number(1_000, Part { min: 1, max: 1_000 }))
  check_sums("long compositions", Splits.any_number(5_000, Part { min: 1, max: 5_000 }))

  stepped = [1, 25, 99, 100, 997].map(step => Part { min: -500, max: 20_000, step })
  check_against_samples("mixed steps", Splits(50_000, stepped))
  check_against_samples("15 individual", Splits(20_000, individual(15, 2_500)))
  check_against_samples("10 unordered", Splits(20_000, alike(10, 100, 5_000), interchangeable))
  check_against_samples("10 distinct", Splits(20_000, alike(10, 100, 5_000), all_different))
  check_against_samples("mixed steps, distinct", Splits(50_000, stepped, all_different))
  check_against_samples("4 overlapping", Splits(3_000, individual(4, 1_500), interchangeable))
  check_against_samples("7 overlapping", Splits(200, individual(7, 25), interchangeable))
  crowd = alike(20, 1, 6) + individual(2, 2_000)
  check_against_samples("crowded", Splits(2_000, crowd, interchangeable))
  check_against_samples(
    "crowded, distinct",
    Splits(2_000, alike(9, 1, 10) + individual(2, 2_000), all_different),
  )
  two_kinds = alike(4, 10, 1_500) + List.filled(12, Part { min: 50, max: 2_000, step: 50 })
  check_against_samples("two kinds, distinct", Splits(5_500, two_kinds, all_different))
  for options in [Options {}, all_different, interchangeable] {
    check_against_samples(
      "any number",
      Splits.any_number(1_000, Part { min: 40, max: 300 }, options),
    )
  }
}
