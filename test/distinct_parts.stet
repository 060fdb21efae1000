// Ordered, distinct parts, within the time and memory that NOTES.md promises. The random requests
// that may take 30 s are in slow/distinct_parts.stet.
import random
import ../counting/integers
import ../splits { Part, Share }
import ../support/checks { demand }
import ../support/examples { all_different }
import ../support/promised { between, check_by_halves, run_within, summary }

fn invoice(step: Int) -> List<Part> {
  List.filled_by(10, at => Part { min: 100, max: 20_000 + 1_000 * at, step })
}

fn check_ten_parts() {
  dollars = run_within(10s, 100_000, invoice(100), all_different)
  demand("{dollars.count}" == "641376224562860632800", "the count")

  parts = List.filled_by(10, at => Part { min: 1, max: 300 + 10 * at })
  counts = [500, 1_000, 1_750].map(total => "{run_within(10s, total, parts, all_different).count}")
  demand(
    counts == ["3217083983292009600", "1669063294404874856880", "25513028114033550080280"],
    "the counts",
  )
}

fn check_distributions() {
  cents = run_within(30s, 100_000, invoice(1), all_different, 0)
  demand("{cents.count}" == "740558949102913497078716536467183086880", "the count")
  demand(cents.shares.map(line => line.value) == List.filled_by(19_901, at => 100 + at), "a value")
  demand("{cents.shares[0].ways}" == "53396430326059650836147384417971680", "the share of 100")
  demand("{cents.shares[19_900].ways}" == "20973925320009802866960674820184080", "the last share")

  shuffle = run_within(30s, 245_350, List.filled(700, Part { min: 1, max: 700 }), all_different, 0)
  ways = integers.factorial(699)
  demand(shuffle.count == integers.factorial(700), "the count")
  demand(shuffle.shares == List.filled_by(700, at => Share { value: at + 1, ways }), "the shares")
}

fn check_two_kinds() {
  ten_each = List.filled(10, Part { min: 100, max: 15_000 })
    + List.filled(10, Part { min: 500, max: 20_000, step: 500 })
  one_other = List.filled(40, Part { min: 1, max: 100_000 }) + [Part { min: 1, max: 50_000 }]
  counts = [
    summary(run_within(30s, 100_000, ten_each, all_different).count),
    summary(run_within(30s, 1_000_000, one_other, all_different).count),
  ]

  demand(counts == [(50, 374_621_764), (192, 499_055_700)], "the counts")
}

// These have from dozens to hundreds of values each.
fn check_random_requests(edit rng: random.Rng) {
  for size in [8, 9, 10, 10, 11, 12, 12] {
    (step, values) = (between(edit rng, 1, 100), 25 << rng.below(5))
    scatter = rng.below(2) * values / 10
    parts = List.filled_by(size, at => {
      low = 1 + rng.below(scatter + 1)
      Part { min: step * low, max: step * (values + at * values / 25), step }
    })

    check_by_halves(10s, step * size * between(edit rng, values / 3, values / 2), parts)
  }
}

fn main() {
  check_ten_parts()
  check_distributions()
  check_two_kinds()

  var rng = random.new(2027)
  check_random_requests(edit rng)
}
