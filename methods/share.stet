// The lines of a part's distribution.

import big { Integer }
import ../counting/integers
import ../counting/progression { Progression }

// A value, and the number of splits in which the part has it.
pub data Share { value: Int, ways: Integer }

// How many times a distribution counts each split of some length. If that's not listed, it's once.
pub data Scales { by_length: Map<Int, Integer> = Map() }

// A distribution that's being added up.
pub type Tally { pub ways: Map<i128, Integer> = Map() }

// `ways` may be negative, as long as each value's total isn't.
pub fn Tally.add(edit self, value: i128, ways: Integer) {
  if not ways.is_zero() { integers.add_to(edit @ways, value, ways) }
}

// The same, for splits of this length.
pub fn Tally.add_scaled(edit self, value: i128, ways: Integer, length: Int, scales: Scales) {
  if scales.by_length.get(length) is some(scale) {
    @add(value, ways.mul(scale))
  } else {
    @add(value, ways)
  }
}

// Returns the values that some split has, in ascending order.
pub fn Tally.shares(self) -> List<Share> {
  var lines = @ways.map((value, ways) => Share { value: Int(value), ways })
  lines.retain(line => not line.ways.is_zero())
  lines.sort_by(line => line.value)
  lines
}

// Subtracts this from each of `lines`, and returns those that still have some ways.
pub fn Tally.taken_from(self, take lines: List<Share>) -> List<Share> {
  for edit line in lines {
    if @ways.get(line.value) is some(ways) { line.ways = line.ways.sub(ways) }
  }

  lines.retain(line => not line.ways.is_zero())
  lines
}

// Returns the same as `search`, from one round that looks at every candidate.
pub fn look_at_all(candidates: Progression, ways_from: fn([i128]) -> List<Integer>) -> List<Share> {
  floors = candidates.values() + [candidates.last + 1]
  counts = ways_from(floors)
  List
    .filled_by(floors.size - 1, at => Share {
      value: Int(floors[at]),
      ways: counts[at].sub(counts[at + 1]),
    })
    .filter(line => not line.ways.is_zero())
}

// The candidates from `low` to just below `end`, with what `ways_from` gave for those two.
type Span { low: i128, end: i128, from_low: Integer, from_end: Integer }

// Returns the shares of those `candidates` that some split has. Each round cuts what's left of them
// into `pieces`, and drops the pieces that have no splits. So the work follows the size of the
// answer, and not the number of candidates.
//
// `ways_from` is called once a round. For each of some floors, it counts the splits whose value is
// at least that. Its counts may all be off by the same number.
pub fn search(
  candidates: [Progression],
  pieces: Int,
  ways_from: fn([i128]) -> List<Integer>,
) -> List<Share> {
  require pieces >= 2

  low = candidates.map(values => values.first).min() else return []
  end = candidates.map(values => values.last + 1).max() else return []
  ends = ways_from([low, end])
  var spans: List<Span> = [Span { low, end, from_low: ends[0], from_end: ends[1] }]
  var shares = List<Share>()
  while not spans.is_empty() {
    cuts = spans.map(span => span.cuts(candidates, pieces))
    floors = cuts.flat_map(own => copy own)
    var counts = if floors.is_empty() { [] } else { ways_from(floors).reversed() }
    var kept = List<Span>()
    for at, span in spans {
      var rest = copy span
      for cut in cuts[at] {
        ways = counts.pop() else panic("each floor has a count")
        kept.push(Span { ..rest, end: cut, from_end: ways })
        rest = Span { ..rest, low: cut, from_low: ways }
      }

      if cuts[at].is_empty() {
        shares.push(Share { value: Int(span.low), ways: span.from_low.sub(span.from_end) })
      } else {
        kept.push(rest)
      }
    }

    kept.retain(span => span.from_low != span.from_end)
    spans = kept
  }

  shares.filter(line => not line.ways.is_zero()).sorted_by(line => line.value)
}

// Returns some evenly spread candidates above the span's lowest. There are none if it has no
// others.
fn Span.cuts(self, candidates: [Progression], pieces: Int) -> List<i128> {
  above = candidates.filter_map(values => values.between(@low + 1, @end - 1))
  highest = above.map(values => values.last).max() else return []
  count = Int(min(above.sum(values => values.size()) + 1, pieces))
  var cuts = List.filled_by(count - 1, nth => {
    floor = @low + 1 + (highest - @low) * (nth + 1) / count
    above.filter_map(values => values.between(floor, highest)?.first).min()
      else panic("the highest is there")
  })

  cuts.dedup()
  cuts
}
