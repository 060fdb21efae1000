// Checks a request that's too large for the model, by what has to hold whatever the right answer
// is.
import big { Integer }
import random
import ../counting/integers
import ../splits { Chance, Share, Splits }
import ./checks { demand }

const sample_size = 400

// For a request whose distributions would take too long to list.
pub fn check_sums(name: Str, splits: Splits) {
  var rng = random.new(1)
  for _ in 0..3 {
    split = splits.draw_from(rng.bytes(splits.enough_bytes()))
    demand(split.sum() == splits.total, "{name}: a split's sum")
  }

  Console.print("{name}: the count has {"{splits.count}".size} digits")
}

// The odds of the lengths, the odds of the values and the draws are worked out apart, so this
// compares them with each other and with the total.
pub fn check_against_samples(name: Str, splits: Splits) {
  check_sums(name, splits)

  // All the odds are whole numbers out of `whole`. By splits, those are just the ways.
  is_by_splits = splits.spread is :by_splits
  whole = if is_by_splits { splits.count } else { common_denominator(splits) }
  lengths = if is_by_splits { splits.lengths() } else { out_of(whole, splits.length_chances()) }
  drawn = samples(splits)
  for sample in drawn {
    demand(follows(sample.map(split => split.size), lengths, whole), "{name}: the lengths drawn")
  }

  var means = Integer.from_int(0)
  for position in 0..splits.parts.size {
    shares = if is_by_splits {
      splits.distribution(position)
    } else {
      out_of(whole, splits.chances(position))
    }

    long_enough = weighted_sum(lengths, length => Int(length > position))
    demand(weighted_sum(shares, _ => 1) == long_enough, "{name}: the odds of part {position}")
    for sample in drawn {
      values = sample.filter_map(split => split.get(position))
      demand(follows(values, shares, whole), "{name}: the values drawn for part {position}")
    }

    means = means.add(weighted_sum(shares, value => value))
  }

  demand(means == whole.mul_int(splits.total), "{name}: the sum of the means")
}

// A split's chance is its length's chance, divided by the number of splits of that length.
fn common_denominator(splits: Splits) -> Integer {
  chances = splits.length_chances()
  var common = Integer.from_int(1)
  for at, line in splits.lengths() {
    common = integers.lcm(common, line.ways.mul(chances[at].probability.denominator))
  }

  common
}

fn out_of(whole: Integer, chances: [Chance]) -> List<Share> {
  chances.map(line => {
    (scale, rest) = integers.divide(whole, line.probability.denominator)
    if not rest.is_zero() { panic("wrong: the denominator for {line.value}") }
    Share { value: line.value, ways: line.probability.numerator.mul(scale) }
  })
}

fn weighted_sum(shares: [Share], weight: fn(Int) -> Int) -> Integer {
  integers.sum(shares.map(line => line.ways.mul_int(weight(line.value))))
}

// Draws a sample with each of the two draws.
fn samples(splits: Splits) -> List<List<List<Int>>> {
  var rng = random.new(2)
  by_words = List.filled_by(sample_size, _ => splits.draw(() => rng.next()))
  by_bytes = List.filled_by(sample_size, _ => {
    splits.draw_from(rng.bytes(splits.enough_bytes())) catch _ { panic("ran out of bytes") }
  })

  [by_words, by_bytes]
}

// Whether, for every value, the sample has about the right fraction at or below it. A fair sample
// fails this less than once in 100,000, by the Dvoretzky-Kiefer-Wolfowitz inequality.
fn follows(sample: [Int], shares: [Share], whole: Integer) -> Bool {
  sorted = sample.sorted()
  var expected = 0.0
  for line in shares {
    expected += line.ways.divide_to_float(whole) else panic("it isn't 0")
    seen = F64(sorted.partition_point(value => value <= line.value)) / F64(sample_size)
    if (seen - expected).abs() > 2.5 / F64(sample_size).sqrt() { return false }
  }

  true
}
