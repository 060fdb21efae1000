// Runs the spreads at sizes that are too large for the model.
import random
import tasks
import ../splits { Options, Part, Splits, Spread, Weight }
import ./large { check_draws, follows, samples, to_float }

// Compares the chances with the draws, with each other and with the total.
fn check_chances(name: Str, splits: Splits) {
  check_draws(name, splits)
  (drawn, lengths) = (samples(splits), splits.length_chances())
  if not drawn.all(sample => follows(sample.map(split => split.size), lengths)) {
    panic("{name}: the draws favor some lengths")
  }

  var means = 0.0
  for position in 0..splits.parts.size {
    chances = splits.chances(position)
    long_enough = lengths.filter(line => line.value > position).sum(to_float)
    if (chances.sum(to_float) - long_enough).abs() > 1e-9 {
      panic("{name}: the chances of part {position} don't add up")
    }

    for sample in drawn {
      if not follows(sample.filter_map(split => split.get(position)), chances) {
        panic("{name}: the draws favor some values of part {position}")
      }
    }

    means += chances.sum(line => F64(line.value) * to_float(line))
  }

  if (means - F64(splits.total)).abs() > 1e-6 { panic("{name}: the means miss the total") }
}

// Invoices of 1 to 10 lines that make $1,000.00.
fn check_invoices(options: Options) {
  splits = tasks.isolated(limits: tasks.Limits { cpu: :total(1s) }, () => {
    line = Part { min: 1_00, max: 1_000_00 }
    invoices = Splits.any_number(1_000_00, line, options, most: 10, spread: :evenly)
    var rng = random.new(3)
    for _ in 0..1_000 { _ = invoices.draw(() => rng.next()) }
    invoices
  })

  lengths = splits.length_chances().map(line => "{line.value}: {line.probability}")
  if lengths != List.filled_by(10, at => "{at + 1}: 1/10") { panic("invoices: uneven lengths") }

  first = tasks.isolated(limits: tasks.Limits { cpu: :total(10s) }, () => splits.chances(0))
  if first.last().map(line => "{line.value}: {line.probability}") != "100000: 1/10" {
    panic("invoices: a single line has the wrong chance")
  }

  check_chances("invoices", splits)
}

fn main() {
  weights = [(12, 1), (1, 4), (3, 2), (11, 7)].map(((length, weight)) => Weight { length, weight })
  spreads = [Spread.evenly, Spread.by_weight(weights)]
  part = Part { min: 40, max: 1_000 }
  for is_interchangeable in [false, true] {
    for is_distinct in [false, true] {
      options = Options { is_interchangeable, is_distinct }
      check_invoices(options)
      for spread in spreads {
        check_chances("a spread", Splits.any_number(1_000, part, options, spread: spread))
      }
    }
  }
}
