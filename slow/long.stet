// Makes every call on long, ordered splits at their full size, within limits of time and memory.
import big { Integer }
import tasks
import ../counting/integers
import ../splits { Part, Share, Splits }
import ../support/checks { demand, draw_both_ways, is_split_of }
import ../support/limits { under_a_gigabyte }

data Report { count: Integer, lengths: List<Share>, first_part: List<Share> }

// With no `size`, a split may have any number of parts.
fn draw_and_check(splits: Splits, total: Int, part: Part, size: Size?) {
  for split in draw_both_ways(splits, 1) {
    demand(is_split_of(split, total, List.filled(size else split.size, part)), "a draw")
  }
}

fn run_evenly(total: Int, part: Part, shortest: Size, longest: Size) {
  Console.print("{total} in parts from {part.min} to {part.max}, evenly")
  chances = tasks.isolated(limits: under_a_gigabyte(1m), () => {
    splits = Splits.any_number(total, part, spread: :evenly)
    draw_and_check(splits, total, part, none)
    splits.length_chances().map(line => "{line.value}: {line.probability}")
  })

  lengths = longest - shortest + 1
  demand(chances == List.filled_by(lengths, at => "{shortest + at}: 1/{lengths}"), "the chances")
}

// With no `size`, the number of parts is free.
fn run(total: Int, part: Part, size: Size? = none) -> Report {
  Console.print("{total} in parts from {part.min} to {part.max}")
  report = tasks.isolated(limits: under_a_gigabyte(2m), () => {
    splits = if size is some(fixed) {
      Splits(total, List.filled(fixed, part))
    } else {
      Splits.any_number(total, part)
    }

    draw_and_check(splits, total, part, size)
    Report { count: splits.count, lengths: splits.lengths(), first_part: splits.distribution(0) }
  })

  demand(integers.sum(report.lengths.map(line => line.ways)) == report.count, "the lengths")
  demand(integers.sum(report.first_part.map(line => line.ways)) == report.count, "the distribution")
  report
}

fn check_count(report: Report, digits: Int, start: Str, end: Str) {
  count = "{report.count}"
  demand(count.size == digits and count.starts_with(start) and count.ends_with(end), "the count")
}

fn share(value: Int, ways: Int) -> Share { Share { value, ways: Integer.from_int(ways) } }

fn main() {
  two = Integer.from_int(2)
  cents = run(10_000, Part { min: 1, max: 10_000 })
  demand(cents.count == two.pow(9_999) and cents.lengths.size == 10_000, "the count or the lengths")
  demand(cents.lengths[..3] == [share(1, 1), share(2, 9_999), share(3, 49_985_001)], "the shortest")
  demand(cents.first_part[0] == Share { value: 1, ways: two.pow(9_998) }, "the share of 1")

  lines = run(100_000, Part { min: 100, max: 5_000 })
  check_count(lines, 1_474, "858840709011", "588893803814")
  demand(lines.lengths.map(line => line.value) == List.filled_by(981, at => 20 + at), "the lengths")
  demand(lines.lengths[0] == share(20, 1) and lines.lengths[980] == share(1_000, 1), "the ends")

  run_evenly(10_000, Part { min: 1, max: 10_000 }, 1, 10_000)
  run_evenly(100_000, Part { min: 100, max: 5_000 }, 20, 1_000)

  check_count(run(21_000, Part { min: 1, max: 5 }, 5_000), 2_637, "438094151396", "875059556270")
  check_count(run(10_500, Part { min: 1, max: 6 }, 3_000), 2_333, "121236735469", "652637176376")
  check_count(run(5_000, Part { min: 0, max: 1 }, 10_000), 3_009, "159179026353", "440553649120")
  stepped = Part { min: -7, max: 8, step: 5 }
  check_count(run(3_000, stepped, 4_000), 2_405, "179512832585", "882899333200")

  // Trying a series for each of these would take minutes. The count is 99,999 choose 1,999.
  check_count(
    run(100_000, Part { min: 1, max: 100_000 }, 2_000),
    4_255,
    "109744996846",
    "347791337984",
  )
}
