// Ordinary requests whose answers are known, within the time and memory that NOTES.md gives them.
import big { Integer }
import random
import tasks
import ../counting/integers
import ../splits { Nearest, Options, Part, Refusal, Share, Splits }
import ../support/checks { demand, is_split_of }
import ../support/limits { under_a_gigabyte }

pub const distinct = Options { is_distinct: true }

pub data Report { count: Integer, shares: List<Share> }

// Prepares, draws once and lists the distribution at `position`, if there is one.
pub fn run(
  time: Duration,
  total: Int,
  parts: [Part],
  options: Options,
  position: Size? = none,
) -> Report {
  Console.print("{total} in {parts.size} parts, from {parts[0]} to {parts[parts.size - 1]}")
  (report, split) = tasks.isolated(limits: under_a_gigabyte(time), () => {
    splits = Splits(total, parts, options)
    var rng = random.new(1)
    shares = if position is some(at) { splits.distribution(at) } else { [] }
    (Report { count: splits.count, shares }, splits.draw(() => rng.next()))
  })

  demand(is_split_of(split, total, parts), "a draw")
  demand(not options.is_distinct or Set.of(split).size == split.size, "a draw's equal parts")

  ways = integers.sum(report.shares.map(line => line.ways))
  demand(position is none or ways == report.count, "the distribution's sum")
  report
}

fn invoice(step: Int) -> List<Part> {
  List.filled_by(10, at => Part { min: 100, max: 20_000 + 1_000 * at, step })
}

fn check_ten_distinct_parts() {
  dollars = run(10s, 100_000, invoice(100), distinct)
  demand("{dollars.count}" == "641376224562860632800", "the count")

  parts = List.filled_by(10, at => Part { min: 1, max: 300 + 10 * at })
  counts = [500, 1_000, 1_750].map(total => "{run(10s, total, parts, distinct).count}")
  demand(
    counts == ["3217083983292009600", "1669063294404874856880", "25513028114033550080280"],
    "the counts",
  )
}

// Returns the number of digits, and the remainder after dividing by 1,000,000,007.
fn summary(count: Integer) -> (Int, Int) {
  remainder = integers.divide(count, Integer.from_int(1_000_000_007)).1
  ("{count}".size, remainder.to_int() else panic("it's small"))
}

fn check_hundreds_of_alike_parts() {
  remainders = [800, 1_000, 1_499].map(size => {
    parts = List.filled(size, Part { min: 1, max: 100_000 })
    summary(run(10s, 100_000, parts, Options {}).count).1
  })

  demand(remainders == [905_318_145, 796_808_364, 695_114_589], "the counts")

  years = [5_479, 5_000].map(max => {
    summary(run(10s, 1_000_000, List.filled(365, Part { min: 100, max }), Options {}).count)
  })

  demand(years == [(1_357, 572_418_188), (1_341, 835_924_371)], "the counts of years")
}

fn check_distinct_distributions() {
  cents = run(30s, 100_000, invoice(1), distinct, 0)
  demand("{cents.count}" == "740558949102913497078716536467183086880", "the count")
  demand(cents.shares.map(line => line.value) == List.filled_by(19_901, at => 100 + at), "a value")
  demand("{cents.shares[0].ways}" == "53396430326059650836147384417971680", "the share of 100")
  demand("{cents.shares[19_900].ways}" == "20973925320009802866960674820184080", "the last share")

  shuffle = run(30s, 245_350, List.filled(700, Part { min: 1, max: 700 }), distinct, 0)
  ways = integers.factorial(699)
  demand(shuffle.count == integers.factorial(700), "the count")
  demand(shuffle.shares == List.filled_by(700, at => Share { value: at + 1, ways }), "the shares")
}

// Returns the nearest totals that a refusal gives.
pub fn refuse(total: Int, parts: [Part], options: Options) -> Nearest {
  Console.print("{total} in {parts.size} parts, to be refused")
  _ = tasks.isolated(
    limits: under_a_gigabyte(10s),
    () => Splits(total, parts, options).count,
  ) catch Refusal.unreachable(nearest) {
    return nearest
  }

  panic("wrong: it wasn't refused")
}

fn check_too_few_values() {
  for (each_kind, step) in [(3, 2_500), (2, 500)] {
    parts = List.filled(7, Part { min: 0, max: 2_500, step: 500 })
      + List.filled(each_kind, Part { min: 100, max: 500_000 })
      + List.filled(each_kind, Part { min: step, max: 500_000, step })
    for is_interchangeable in [false, true] {
      nearest = refuse(1_000_000, parts, Options { ..distinct, is_interchangeable })
      demand(nearest.below is none and nearest.above is none, "the nearest totals")
    }
  }
}

fn check_two_kinds() {
  ten_each = List.filled(10, Part { min: 100, max: 15_000 })
    + List.filled(10, Part { min: 500, max: 20_000, step: 500 })
  demand(summary(run(30s, 100_000, ten_each, distinct).count) == (50, 374_621_764), "the count")

  one_other = List.filled(40, Part { min: 1, max: 100_000 }) + [Part { min: 1, max: 50_000 }]
  demand(summary(run(30s, 1_000_000, one_other, distinct).count) == (192, 499_055_700), "the count")
}

fn main() {
  check_ten_distinct_parts()
  check_hundreds_of_alike_parts()
  check_distinct_distributions()
  check_too_few_values()
  check_two_kinds()
}
