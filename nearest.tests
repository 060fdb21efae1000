test "the search agrees with a look at every total" (total: Int, reachable: List<Int>) {
  found = search(total, Progression(-(i128(1) << 70), i128(1) << 70, 1), (from, to) => {
    reachable.any(other => from <= other <= to)
  })

  expect found.below == reachable.filter(other => other < total).max()
  expect found.above == reachable.filter(other => other > total).min()
}

test "the search asks only about the candidates" {
  var asked = List<(i128, i128)>()
  found = search(1_050, Progression(0, 5_000, 100), (from, to) => {
    asked.push((from, to))
    true
  })

  expect found.below == 1_000 and found.above == 1_100
  expect asked == [(1_000, 1_000), (1_100, 1_100)]
}
