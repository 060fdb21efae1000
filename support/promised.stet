// Runs requests within the time and memory that NOTES.md promises for them.
import big { Integer }
import random
import tasks
import ../counting/integers
import ../splits { Options, Part, Share, Splits }
import ./checks { demand, is_split_of }
import ./examples { all_different }
import ./limits { under_a_gigabyte }

pub data Report { count: Integer, shares: List<Share> }

// Prepares, draws once and lists the distribution at `position`, if there is one.
pub fn run_within(
  time: Duration,
  total: Int,
  parts: [Part],
  options: Options,
  position: Size? = none,
) -> Report {
  Console.print("{total} in {parts.size} parts, from {parts[0]} to {parts[parts.size - 1]}")
  (report, split) = tasks.isolated(limits: under_a_gigabyte(time), () => {
    splits = Splits(total, parts, options)
    var rng = random.new(1)
    shares = if position is some(at) { splits.distribution(at) } else { [] }
    (Report { count: splits.count, shares }, splits.draw(() => rng.next()))
  })

  demand(is_split_of(split, total, parts), "a draw")
  demand(not options.is_distinct or Set.of(split).size == split.size, "a draw's equal parts")

  ways = integers.sum(report.shares.map(line => line.ways))
  demand(position is none or ways == report.count, "the distribution's sum")
  report
}

// The first part is in one half of its values or the other, so those two counts make up the whole.
pub fn check_by_halves(time: Duration, total: Int, parts: [Part]) {
  first = parts[0]
  middle = first.min + (first.max - first.min) / first.step / 2 * first.step
  halves = [Part { ..first, max: middle }, Part { ..first, min: middle + first.step }]
  counts = halves.map(half => run_within(time, total, [half] + parts[1..], all_different).count)
  whole = run_within(time, total, parts, all_different).count
  demand(counts[0].add(counts[1]) == whole, "the halves")
}

// Returns the number of digits, and the remainder after dividing by 1,000,000,007.
pub fn summary(count: Integer) -> (Int, Int) {
  remainder = integers.divide(count, Integer.from_int(1_000_000_007)).1
  ("{count}".size, remainder.to_int() else panic("it's small"))
}

// Returns a number from `low` to `high`.
pub fn between(edit rng: random.Rng, low: Int, high: Int) -> Int { low + rng.below(high - low + 1) }
