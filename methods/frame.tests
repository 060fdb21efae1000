// Lists what a frame holds by trying everything.
fn all_lists(size: Int, height: Int) -> List<List<i128>> {
  var lists: List<List<i128>> = [[]]
  for _ in 0..size {
    longer = lists.flat_map(start => List.filled_by(height + 1, number => start + [i128(number)]))
    lists = longer.filter(list => list.is_sorted())
  }

  lists
}

test "the ranks number every list once" {
  size = each(0..6)
  height = each(0..7)
  all = all_lists(size, height)
  for sum in 0..=size * height {
    expected = all.filter(list => list.sum() == sum)
    frame = Frame { size, height, sum }
    ranked = List.filled_by(expected.size, rank => frame.nth(Integer.from_int(rank)))
    expect ranked.sorted() == expected
  }
}

test "every way of counting a position's numbers agrees with the lists" {
  size = each(1..5)
  height = each(0, 1, 4, 11)
  all = all_lists(size, height)
  for sum in 0..=size * height {
    frame = Frame { size, height, sum }
    for position in 0..size {
      seen = all.filter(list => list.sum() == sum).map(list => list[position])
      numbers = frame.candidates(position) else panic("every sum has a list")
      expected = numbers.values().map(number => Integer.from_int(seen.count(n => n == number)))
      expect seen.all(number => numbers.has(number))
      expect numbers.values().map(number => frame.ways_for_one(position, number)) == expected
      expect frame.ways_for_many(position, numbers) == expected
      expect frame.ways_at(position, numbers) == expected
    }
  }
}

// Only a tall frame has enough numbers to count them together, and a full one is flipped first.
test "a tall frame's numbers are counted alike together and one at a time" {
  size = each(2..6)
  frame = Frame { size, height: 200, sum: size * each(60, 100, 140) + 1 }
  position = each(0..size)
  numbers = try frame.candidates(position)
  expected = numbers.values().map(number => frame.ways_for_one(position, number))
  expect frame.ways_at(position, numbers) == expected
}
