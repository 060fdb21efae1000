// Runs the spreads at sizes that are too large for the model.
import random
import tasks
import ../splits { Options, Part, Splits, Spread, Weight }
import ../support/checks { demand }
import ../support/samples { check_against_samples }

// Invoices of 1 to 10 lines that make $1,000.00.
fn check_invoices(options: Options) {
  splits = tasks.isolated(limits: tasks.Limits { cpu: :total(1s) }, () => {
    line = Part { min: 1_00, max: 1_000_00 }
    invoices = Splits.any_number(1_000_00, line, options, most: 10, spread: :evenly)
    var rng = random.new(3)
    for _ in 0..1_000 { _ = invoices.draw(() => rng.next()) }
    invoices
  })

  lengths = splits.length_chances().map(line => "{line.value}: {line.probability}")
  demand(lengths == List.filled_by(10, at => "{at + 1}: 1/10"), "the lengths' chances")

  first = tasks.isolated(limits: tasks.Limits { cpu: :total(10s) }, () => splits.chances(0))
  last = first.last().map(line => "{line.value}: {line.probability}")
  demand(last == "100000: 1/10", "the chance of a single line")

  check_against_samples("invoices", splits)
}

fn main() {
  weights = [(12, 1), (1, 4), (3, 2), (11, 7)].map(((length, weight)) => Weight { length, weight })
  spreads = [Spread.evenly, Spread.by_weight(weights)]
  part = Part { min: 40, max: 1_000 }
  for is_interchangeable in [false, true] {
    for is_distinct in [false, true] {
      options = Options { is_interchangeable, is_distinct }
      check_invoices(options)
      for spread in spreads {
        check_against_samples("a spread", Splits.any_number(1_000, part, options, spread: spread))
      }
    }
  }
}
