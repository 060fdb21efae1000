test "each outcome has the same number of tickets, with or without ties" {
  groups = [
    Group { values: Progression(0, 6, 2), size: 3 },
    Group { values: Progression(1, 3, 1), size: 2, is_distinct: true },
  ]
  staircase = Staircase { groups, total: 9 }
  var times = Map<List<List<i128>>, Int>()
  for ticket in 0..(staircase.tickets().to_int() else panic("it's small")) {
    if staircase.redeem(Integer.from_int(ticket)) is some(lists) { times.increment(lists) }
  }

  expect times.keys().sorted() == [
    [[0, 0, 4], [2, 3]],
    [[0, 0, 6], [1, 2]],
    [[0, 2, 2], [2, 3]],
    [[0, 2, 4], [1, 2]],
    [[2, 2, 2], [1, 2]],
  ]
  expect times.all((_, seen) => seen == 12) and staircase.tickets_per_split().to_int() == 12
}
