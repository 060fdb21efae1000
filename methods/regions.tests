type Start = Int where 0 <= it <= 12
type Width = Int where 0 <= it <= 40
type Step = Int where 1 <= it <= 6
type Shapes = List<(Start, Width, Step)> where it.size <= 5

test "each value is in exactly the region of the parts that allow it" (shapes: Shapes, cut: Start) {
  parts = shapes.map(((start, width, step)) => Progression(start, start + width, step))
  regions = of_parts(parts, [cut])
  expect regions.all(region => region.high < cut or cut <= region.low)
  for value in -1..=53 {
    takers = List.filled_by(parts.size, at => at).filter(at => parts[at].values().has(value))
    for region in regions {
      times = region.pieces.map((piece, n) => if piece.has(value) { n } else { 0 }).sum()
      belongs = region.low <= value <= region.high and region.takers == takers
      expect times == if belongs { 1 } else { 0 }
    }

    homes = regions.count(region => region.low <= value <= region.high and region.takers == takers)
    expect homes == if takers.is_empty() { 0 } else { 1 }
  }
}
