// Ordered, distinct parts with individual bounds, at totals that are too large to sweep.
//
// This counts them by their ties, and draws an ordered split until one has none.

import big { Integer }
import ../counting/integers
import ../counting/progression { Progression }
import ../counting/quotients { Quotients }
import ../counting/sums
import ./ordered { Ordered }
import ./share { Share }
import ./ties { Beside }

pub type Distinct { parts: List<Progression>, total: i128, count: Integer, with_ties: Ordered }

pub fn Distinct.new(parts: [Progression], total: i128) -> Distinct {
  count = ways_between(parts, total, total)
  Distinct { parts, total, count, with_ties: Ordered(parts, [parts.size], total) }
}

// Returns the number of splits with any total from `from` to `to`.
pub fn ways_between(parts: [Progression], from: i128, to: i128) -> Integer {
  if parts.is_empty() { return Integer.from_int(Int(from <= 0 <= to)) }
  (lowest, highest) = sums.extremes(parts)
  totals = Progression(lowest, highest, sums.unit_of(parts)).between(from, to)
    else return Integer.from_int(0)
  if highest - totals.first < totals.last - lowest {
    return ways_from_below(parts.map(part => part.negated()), totals.negated())
  }

  ways_from_below(parts, totals)
}

// The work grows with the totals' distance from the lowest.
fn ways_from_below(parts: [Progression], totals: Progression) -> Integer {
  kept = clipped(parts, totals).sorted_by(part => part.sort_key())
  var ways = Quotients.zero()
  visit_ties(kept[0], kept[1..], totals.last, beside => {
    ways.add(beside.rest.times(beside.tie.values.times(beside.tie.size), totals.last))
  })

  if totals.size() == 1 { return ways.at([totals.first], [])[0] }
  up_to = ways.at([totals.last, totals.first - totals.step], [totals.step])
  up_to[0].sub(up_to[1])
}

// Leaves out the values that no part could have. Narrowing each part by itself would leave out
// more, but parts that share a bound would no longer do so.
fn clipped(parts: [Progression], totals: Progression) -> List<Progression> {
  (lowest, highest) = sums.extremes(parts)
  low = (parts.map(part => part.last).min() else 0) - (highest - totals.first)
  high = (parts.map(part => part.first).max() else 0) + (totals.last - lowest)
  parts.map(part => part.between(low, high) else panic("the totals are within reach"))
}

fn visit_ties(part: Progression, others: [Progression], total: i128, visit: fn(Beside)) {
  (ties.plan(part, others, F64.infinity()) else panic("there was no limit")).visit(total, visit)
}

pub fn Distinct.lengths(self) -> List<Share> { [Share { value: @parts.size, ways: @count }] }

pub fn Distinct.tickets(self) -> Integer {
  integers.sum(@with_ties.lengths().map(line => line.ways))
}

// Returns the split that a ticket wins, or none if it's a losing one.
pub fn Distinct.redeem(self, ticket: Integer) -> List<i128>? {
  split = @with_ties.nth(ticket)
  if Set.of(split).size == split.size { split } else { none }
}

// Returns the shares of one part's values from `from` to `to`.
pub fn Distinct.distribution(self, position: Int, from: i128, to: i128) -> List<Share> {
  narrowed = sums.narrowed(@parts, @total, @total) else panic("there's a split")
  wanted = narrowed[position].between(from, to) else return []
  kept = clipped(@parts, Progression(@total, @total, 1))
  others = kept[..position] + kept[position + 1..]

  // If the total is nearer the highest, everything is counted in a mirror.
  (lowest, highest) = sums.extremes(kept)
  is_mirrored = highest - @total < @total - lowest
  var all = List<Beside>()
  if is_mirrored {
    visit_ties(wanted.negated(), others.map(part => part.negated()), -@total, own => all.push(own))
  } else {
    visit_ties(wanted, others, @total, own => all.push(own))
  }

  // Each round prepares every series again, so many pieces are quicker than halves.
  share.search([wanted], 256, floors => {
    if not is_mirrored { return ways_from(all, @total, floors) }
    ways_from(all, -@total, floors.map(floor => 1 - floor)).map(ways => ways.neg())
  })
}

// For each floor, returns the ways in which the tied part is at least that, plus a number that's
// the same for every floor.
fn ways_from(all: [Beside], total: i128, floors: [i128]) -> List<Integer> {
  var counts = List.filled(floors.size, Integer.from_int(0))
  for beside in all {
    (values, size) = (beside.tie.values, beside.tie.size)

    // Floors that are outside the tie's values share a count.
    var rests = Map<i128, ()>()
    places = floors.map(floor => {
      value = values.between(floor, values.last)?.first else (values.last + values.step)
      rests.position_or_insert(total - value * size, ())
    })

    ways = beside.rest.at(rests.keys(), [values.step * size])
    for at, place in places { counts[at] = counts[at].add(ways[place]) }
  }

  counts
}
