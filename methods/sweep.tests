import ../counting/work
import ../support/examples { all_different, interchangeable }

fn swept(parts: [Progression], options: Options, from: i128, to: i128) -> Sweep {
  Sweep(parts, options, from, to, work.unlimited)
}

fn listed(parts: [Progression], options: Options, total: i128) -> List<List<i128>> {
  sweep = swept(parts, options, total, total)
  count = sweep.count().to_int() else panic("too many to list")
  List.filled_by(count, rank => sweep.nth(Integer.from_int(rank))).sorted()
}

test "values that can be dealt in two ways are one split" {
  parts = [Progression(1, 5, 1), Progression(2, 6, 1)]
  expect listed(parts, interchangeable, 7) == [[1, 6], [2, 5], [3, 4]]
}

test "the part with the narrower range may take the larger value" {
  parts = [Progression(0, 9, 1), Progression(4, 4, 1)]
  expect listed(parts, interchangeable, 5) == [[1, 4]]
  expect listed(parts, interchangeable, 11) == [[4, 7]]
}

test "distinct parts keep their places" {
  parts = [Progression(1, 5, 1), Progression(1, 3, 1)]
  expect listed(parts, all_different, 6) == [[4, 2], [5, 1]]
  expect listed(parts, all_different, 2).is_empty() and listed(parts, all_different, 99).is_empty()
}

test "a distribution is of the values in ascending order" {
  sweep = swept(List.filled(3, Progression(1, 6, 1)), interchangeable, 7, 7)
  shares = sweep.distribution(2).map(line => "{line.value}: {line.ways}")
  expect shares == ["3: 2", "4: 1", "5: 1"]
}

test "a range of totals is counted together" {
  expect swept([Progression(1, 6, 1), Progression(1, 6, 1)], all_different, 2, 12).count().to_int()
    == 30
}

test "many ordered parts of one kind are swept together" {
  parts = List.filled(20, Progression(1, 20, 1)) + [Progression(0, 30, 1)]
  expect swept(parts, all_different, 235, 235).count() == factorial(20)
}

test "preparing gives up just when the entries don't fit" {
  parts = List.filled_by(each(1..6), at => Progression(1, 8 + at, 1))
  total = 4 * parts.size
  nodes = swept(parts, all_different, total, total).stages.flat_map(stage => copy stage)

  // The last node's one count is there from the start.
  entries = F64(nodes.sum(node => node.moves.size + node.ways.size) - 1)
  expect work.up_to(entries, limit => Sweep(parts, all_different, total, total, limit)) is not none
  expect work.up_to(entries - 1.0, limit => Sweep(parts, all_different, total, total, limit))
    is none
}
