test "the search agrees with a look at every total" (total: Int, reachable: List<Int>) {
  found = search(total, -(i128(1) << 70), i128(1) << 70, (from, to) => {
    reachable.any(other => from <= other <= to)
  })

  expect found.below == reachable.filter(other => other < total).max()
  expect found.above == reachable.filter(other => other > total).min()
}
