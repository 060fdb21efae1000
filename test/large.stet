// Runs each kind of request at a size that's too large for the model, and checks what has to hold
// whatever the right answer is.
import big { Integer }
import random
import tasks
import ../splits { Chance, Fraction, Options, Part, Share, Splits }

const distinct = Options { is_distinct: true }
const interchangeable = Options { is_interchangeable: true }
const sample_size = 400

fn alike(count: Size, min: Int, max: Int) -> List<Part> { List.filled(count, Part { min, max }) }

// No two of these parts have the same minimum or maximum.
fn individual(count: Size, max: Int) -> List<Part> {
  List.filled_by(count, at => Part { min: 7 * at, max: max + at * at * (max / 997 + 1) })
}

fn weighted_sum(shares: [Share], weight: fn(Int) -> Int) -> Integer {
  var sum = Integer.from_int(0)
  for share in shares { sum = sum.add(share.ways.mul_int(weight(share.value))) }
  sum
}

pub fn check_draws(name: Str, splits: Splits) {
  var rng = random.new(1)
  for _ in 0..3 {
    split = splits.draw_from(rng.bytes(splits.enough_bytes()))
    if split.sum() != splits.total { panic("{name}: a split has the wrong sum") }
  }

  Console.print("{name}: the count has {"{splits.count}".size} digits")
}

// Draws a sample with each of the two draws.
pub fn samples(splits: Splits) -> List<List<List<Int>>> {
  var rng = random.new(2)
  by_words = List.filled_by(sample_size, _ => splits.draw(() => rng.next()))
  by_bytes = List.filled_by(sample_size, _ => {
    splits.draw_from(rng.bytes(splits.enough_bytes())) catch _ { panic("ran out of bytes") }
  })

  [by_words, by_bytes]
}

// Whether, for every value, the sample has about the right fraction at or below it. A fair sample
// fails this less than once in 100,000, by the Dvoretzky-Kiefer-Wolfowitz inequality.
pub fn follows(sample: [Int], chances: [Chance]) -> Bool {
  sorted = sample.sorted()
  var expected = 0.0
  for line in chances {
    expected += to_float(line)
    seen = F64(sorted.partition_point(value => value <= line.value)) / F64(sample_size)
    if (seen - expected).abs() > 2.5 / F64(sample_size).sqrt() { return false }
  }

  true
}

fn out_of(count: Integer, shares: [Share]) -> List<Chance> {
  shares.map(line => {
    Chance { value: line.value, probability: Fraction { numerator: line.ways, denominator: count } }
  })
}

// The count, the distributions and the draws are worked out apart, so this compares them.
fn check_everything(name: Str, splits: Splits) {
  check_draws(name, splits)
  drawn = samples(splits)
  if not drawn.all(
    sample => follows(sample.map(split => split.size), out_of(splits.count, splits.lengths()))
  ) {
    panic("{name}: the draws favor some lengths")
  }

  var values = Integer.from_int(0)
  for position in 0..splits.parts.size {
    shares = splits.distribution(position)
    long_enough = weighted_sum(splits.lengths(), length => if length > position { 1 } else { 0 })
    if weighted_sum(shares, _ => 1) != long_enough {
      panic("{name}: part {position} is miscounted")
    }

    for sample in drawn {
      if not follows(
        sample.filter_map(split => split.get(position)),
        out_of(splits.count, shares),
      ) {
        panic("{name}: the draws favor some values of part {position}")
      }
    }

    values = values.add(weighted_sum(shares, value => value))
  }

  if values != splits.count.mul_int(splits.total) { panic("{name}: the means miss the total") }
}

pub fn to_float(line: Chance) -> F64 {
  line.probability.numerator.divide_to_float(line.probability.denominator) else panic("it isn't 0")
}

fn main() {
  quadrillion = 1_000_000_000_000_000
  check_draws("20 alike", Splits(quadrillion, alike(20, 1, quadrillion / 10)))
  check_draws("1,000 dice", Splits(3_500, alike(1_000, 1, 6)))
  check_draws("12 individual", Splits(quadrillion, individual(12, quadrillion / 6)))
  check_draws("20 unordered", Splits(quadrillion, alike(20, 1, quadrillion / 10), interchangeable))
  check_draws("8 distinct", Splits(quadrillion, individual(8, quadrillion / 4), distinct))
  check_draws("6 overlapping", Splits(quadrillion, individual(6, quadrillion / 3), interchangeable))
  check_draws("partitions", Splits.any_number(5_000, Part { min: 1, max: 5_000 }, interchangeable))
  check_draws("compositions", Splits.any_number(1_000, Part { min: 1, max: 1_000 }))
  check_draws("long compositions", Splits.any_number(5_000, Part { min: 1, max: 5_000 }))

  stepped = [1, 25, 99, 100, 997].map(step => Part { min: -500, max: 20_000, step })
  check_everything("mixed steps", Splits(50_000, stepped))
  check_everything("15 individual", Splits(20_000, individual(15, 2_500)))
  check_everything("10 unordered", Splits(20_000, alike(10, 100, 5_000), interchangeable))
  check_everything("10 distinct", Splits(20_000, alike(10, 100, 5_000), distinct))
  check_everything("mixed steps, distinct", Splits(50_000, stepped, distinct))
  check_everything("4 overlapping", Splits(3_000, individual(4, 1_500), interchangeable))
  check_everything("7 overlapping", Splits(200, individual(7, 25), interchangeable))
  crowd = alike(20, 1, 6) + individual(2, 2_000)
  check_everything("crowded", Splits(2_000, crowd, interchangeable))
  check_everything(
    "crowded, distinct",
    Splits(2_000, alike(9, 1, 10) + individual(2, 2_000), distinct),
  )
  two_kinds = alike(4, 10, 1_500) + List.filled(12, Part { min: 50, max: 2_000, step: 50 })
  check_everything("two kinds, distinct", Splits(5_500, two_kinds, distinct))
  for options in [Options {}, distinct, interchangeable] {
    check_everything("any number", Splits.any_number(1_000, Part { min: 40, max: 300 }, options))
  }
}
