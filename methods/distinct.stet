// Ordered, distinct parts with individual bounds, at totals that are too large to sweep.
//
// This counts them by their ties or by runs of values, whichever is less work, and draws an ordered
// split until one has no ties.

import big { Integer }
import ../counting/integers
import ../counting/progression { Progression }
import ../counting/series
import ../counting/sums
import ./ordered { Ordered }
import ./runs
import ./share { Share }
import ./ties { Beside }

// Regions have too many holes if there are more different steps than this.
const most_steps_for_runs = 4

// A guess at how many different sums the ends of the parts make, in a typical count.
const clusters = 30.0

pub type Distinct { parts: List<Progression>, total: i128, count: Integer, with_ties: Ordered }

pub fn Distinct.new(parts: [Progression], total: i128) -> Distinct {
  count = ways_between(parts, total, total)
  Distinct { parts, total, count, with_ties: Ordered(parts, [parts.size], total) }
}

// Returns the number of splits with any total from `from` to `to`.
pub fn ways_between(parts: [Progression], from: i128, to: i128) -> Integer {
  if parts.is_empty() { return Integer.from_int(Int(from <= 0 <= to)) }
  (lowest, highest) = sums.extremes(parts)
  totals = Progression(lowest, highest, sums.unit_of(parts)).between(from, to)
    else return Integer.from_int(0)
  if highest - totals.first < totals.last - lowest {
    return ways_from_below(parts.map(part => part.negated()), totals.negated())
  }

  ways_from_below(parts, totals)
}

// The work grows with the totals' distance from the lowest.
fn ways_from_below(parts: [Progression], totals: Progression) -> Integer {
  kept = clipped(parts, totals)
  ways = by_less_work(
    kept,
    totals.last,
    most => ties.ways(kept, totals.last, most),
    most => runs.ways(kept, totals.last, most),
  )

  if totals.size() == 1 { return ways.at([totals.first], [])[0] }
  up_to = ways.at([totals.last, totals.first - totals.step], [totals.step])
  up_to[0].sub(up_to[1])
}

// Leaves out the values that no part could have. Narrowing each part by itself would leave out
// more, but parts that share a bound would no longer do so.
fn clipped(parts: [Progression], totals: Progression) -> List<Progression> {
  (lowest, highest) = sums.extremes(parts)
  low = (parts.map(part => part.last).min() else 0) - (highest - totals.first)
  high = (parts.map(part => part.first).max() else 0) + (totals.last - lowest)
  parts.map(part => part.between(low, high) else panic("the totals are within reach"))
}

// Both ways give the same answer. Each is given the most steps that it may take, and returns none
// before it does any counting if it needs more. They're allowed more work in turn until one fits.
fn by_less_work<T>(
  parts: [Progression],
  total: i128,
  by_ties: fn(F64) -> T?,
  by_runs: fn(F64) -> T?,
) -> T {
  totals = F64(max(total - sums.extremes(parts).0, 0) / sums.unit_of(parts) + 1)

  // Ties have a count for each way to cut the parts that overlap into sizes, which grows about like
  // this. A run's count has one wide cluster in place of those, and takes three passes.
  overlap = F64(
    parts.map(part => parts.count(other => other.first <= part.first <= other.last)).max() else 1
  )
  terms_per_tie = min(totals, clusters * (2.565 * overlap.sqrt()).exp() / (7.0 * overlap))
  terms_per_move = 3.0 * min(totals, clusters * F64(parts.size).powi(2) / 2.0)

  // With several steps, the clusters spread out to fill most of the totals.
  steps = Set.of(parts.filter(part => part.size() > 1).map(part => part.step)).size
  suits_runs = steps <= 1 or (steps <= most_steps_for_runs and totals <= F64(series.largest_table))

  var work = 100.0 * terms_per_tie
  loop {
    if by_ties(work / terms_per_tie) is some(found) { return found }
    if suits_runs and by_runs(work / terms_per_move) is some(found) { return found }
    work *= if suits_runs { 2.0 } else { F64.infinity() }
  }
}

pub fn Distinct.lengths(self) -> List<Share> { [Share { value: @parts.size, ways: @count }] }

pub fn Distinct.tickets(self) -> Integer {
  integers.sum(@with_ties.lengths().map(line => line.ways))
}

// Returns the split that a ticket wins, or none if it's a losing one.
pub fn Distinct.redeem(self, ticket: Integer) -> List<i128>? {
  split = @with_ties.nth(ticket)
  if Set.of(split).size == split.size { split } else { none }
}

// Returns the shares of one part's values from `from` to `to`.
pub fn Distinct.distribution(self, position: Int, from: i128, to: i128) -> List<Share> {
  narrowed = sums.narrowed(@parts, @total, @total) else panic("there's a split")
  wanted = narrowed[position].between(from, to) else return []
  kept = clipped(@parts, Progression(@total, @total, 1))
  others = kept[..position] + kept[position + 1..]

  // If the total is nearer the highest, everything is counted in a mirror.
  (lowest, highest) = sums.extremes(kept)
  is_mirrored = highest - @total < @total - lowest
  all = if is_mirrored {
    besides(wanted.negated(), others.map(part => part.negated()), -@total)
  } else {
    besides(wanted, others, @total)
  }

  // Each round prepares every series again, so many pieces are quicker than halves.
  share.search([wanted], 256, floors => {
    if not is_mirrored { return ways_from(all, @total, floors) }
    ways_from(all, -@total, floors.map(floor => 1 - floor)).map(ways => ways.neg())
  })
}

fn besides(part: Progression, others: [Progression], total: i128) -> List<Beside> {
  by_less_work(
    others + [part],
    total,
    most => ties.besides(part, others, total, most),
    most => runs.besides(part, others, total, most),
  )
}

// For each floor, returns the ways in which the tied part is at least that, plus a number that's
// the same for every floor.
fn ways_from(all: [Beside], total: i128, floors: [i128]) -> List<Integer> {
  var counts = List.filled(floors.size, Integer.from_int(0))
  for beside in all {
    (values, size) = (beside.tie.values, beside.tie.size)

    // Floors that are outside the tie's values share a count.
    var rests = Map<i128, ()>()
    places = floors.map(floor => {
      value = values.between(floor, values.last)?.first else (values.last + values.step)
      rests.position_or_insert(total - value * size, ())
    })

    ways = beside.rest.at(rests.keys(), [values.step * size])
    for at, place in places { counts[at] = counts[at].add(ways[place]) }
  }

  counts
}
