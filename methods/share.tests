type Start = Int where -20 <= it <= 20
type Step = Int where 1 <= it <= 9
type Shapes = List<(Start, Step)> where it.size <= 3

test "a search finds each value's share" (shapes: Shapes, picks: List<u8>) {
  candidates = shapes.map(((start, step)) => Progression(start, start + 100, step))
  all = candidates.flat_map(values => values.values())
  picked = picks.filter_map(pick => all.get(pick))
  var tally = Tally {}
  for value in picked { tally.add(value, Integer.from_int(1)) }

  found = search(candidates, each(2, 3, 64), floors => {
    floors.map(floor => Integer.from_int(picked.count(value => value >= floor) - 7))
  })

  expect found == tally.shares()
}
