// Ordered, distinct parts with individual bounds, at any total. It's what they get unless a sweep
// suits them better.
//
// This counts them by their ties or by runs of values, whichever is less work, and draws an ordered
// split until one has no ties.

import big { Integer }
import ../counting/integers
import ../counting/progression { Progression }
import ../counting/series
import ../counting/sums
import ../counting/work { TooMuch }
import ./grouped { Grouped }
import ./mirror { Mirror }
import ./ordered { Ordered }
import ./runs
import ./share { Share }
import ./ties { Beside }

// Looking at this many values takes a moment, even if few of them are in any split.
const most_values_at_once = 1 << 17

pub type Distinct { parts: List<Progression>, total: i128, count: Integer, with_ties: Source }

// The splits that a try picks from, which include all those that have no ties.
type Source = ordered(Ordered) | grouped(Grouped)

pub fn Distinct.new(parts: [Progression], total: i128) -> Distinct {
  count = ways_between(parts, total, total)
  Distinct { parts, total, count, with_ties: :ordered(Ordered(parts, [parts.size], total)) }
}

// Returns the same request with fewer tickets, each of which takes longer to try, or none if it has
// no kind to keep apart. The total has to have a split.
pub fn Distinct.grouped(self) -> Distinct? {
  with_ties = Source.grouped(try grouped.prepare(@parts, @total))
  Distinct { parts: @parts, total: @total, count: @count, with_ties }
}

// Returns the number of splits with any total from `from` to `to`.
pub fn ways_between(parts: [Progression], from: i128, to: i128) -> Integer {
  if parts.is_empty() { return Integer.from_int(Int(from <= 0 <= to)) }
  (lowest, highest) = sums.extremes(parts)
  totals = Progression(lowest, highest, sums.unit_of(parts)).between(from, to)
    else return Integer.from_int(0)
  mirror = Mirror(parts, totals)
  ways_from_below(parts.map(part => mirror.show(part)), mirror.show(totals))
}

// The work grows with the totals' distance from the lowest.
fn ways_from_below(parts: [Progression], totals: Progression) -> Integer {
  kept = clipped(parts, totals)
  last = totals.last
  ways = if suits_runs(kept, last) {
    by_less_work(
      kept,
      last,
      limit => ties.ways(kept, last, limit),
      limit => runs.ways(kept, last, limit),
    )
  } else {
    ties.ways(kept, last, work.unlimited)
  }

  if totals.size() == 1 { return ways.at([totals.first], [])[0] }
  up_to = ways.at([totals.last, totals.first - totals.step], [totals.step])
  up_to[0].sub(up_to[1])
}

// Leaves out the values that no part could have. Narrowing each part by itself would leave out
// more, but parts that share a bound would no longer do so.
fn clipped(parts: [Progression], totals: Progression) -> List<Progression> {
  (lowest, highest) = sums.extremes(parts)
  low = (parts.map(part => part.last).min() else 0) - (highest - totals.first)
  high = (parts.map(part => part.first).max() else 0) + (totals.last - lowest)
  parts.map(part => part.between(low, high) else panic("the totals are within reach"))
}

pub fn Distinct.lengths(self) -> List<Share> { [Share { value: @parts.size, ways: @count }] }

pub fn Distinct.tickets(self) -> Integer {
  match @with_ties {
    :ordered(source) => integers.sum(source.lengths().map(line => line.ways))
    :grouped(source) => source.count()
  }
}

// Returns the split that a ticket wins, or none if it's a losing one.
pub fn Distinct.redeem(self, ticket: Integer) -> List<i128>? {
  split = match @with_ties {
    :ordered(source) => source.nth(ticket)
    :grouped(source) => source.nth(ticket)
  }

  if Set.of(split).size == split.size { split } else { none }
}

// Returns the shares of one part's values from `from` to `to`.
pub fn Distinct.distribution(self, position: Int, from: i128, to: i128) -> List<Share> {
  narrowed = sums.narrowed(@parts, @total, @total) else panic("there's a split")
  wanted = narrowed[position].between(from, to) else return []
  totals = Progression(@total, @total, 1)
  kept = clipped(@parts, totals)
  mirror = Mirror(kept, totals)
  others = (kept[..position] + kept[position + 1..]).map(part => mirror.show(part))
  total = mirror.show(totals).first
  all = besides(mirror.show(wanted), others, total)

  // Each round prepares every series again. So many pieces are quicker than halves, and if the
  // series could be tables, it's quickest to take every value at once.
  is_short = sums.depth(kept, @total, @total) <= series.largest_table
  if is_short and wanted.size() <= most_values_at_once {
    return share.look_at_all(
      wanted,
      floors => mirror.ways_from(floors, own => ways_from(all, total, own)),
    )
  }

  share.search([wanted], 256, floors => mirror.ways_from(floors, own => ways_from(all, total, own)))
}

fn besides(part: Progression, others: [Progression], total: i128) -> List<Beside> {
  parts = others + [part]
  if not suits_runs(parts, total) { return ties.besides(part, others, total, work.unlimited) }
  by_less_work(
    parts,
    total,
    limit => ties.besides(part, others, total, limit),
    limit => runs.besides(part, others, total, limit),
  )
}

// For each floor, returns the ways in which the tied part is at least that, plus a number that's
// the same for every floor.
fn ways_from(all: [Beside], total: i128, floors: [i128]) -> List<Integer> {
  var counts = List.filled(floors.size, Integer.from_int(0))
  for beside in all {
    (values, size) = (beside.tie.values, beside.tie.size)

    // Floors that are outside the tie's values share a count.
    var rests = Map<i128, ()>()
    places = floors.map(floor => {
      value = values.between(floor, values.last)?.first else (values.last + values.step)
      rests.position_or_insert(total - value * size, ())
    })

    ways = beside.rest.at(rests.keys(), [values.step * size])
    for at, place in places { counts[at] = counts[at].add(ways[place]) }
  }

  counts
}

// This many parts have so few ties that runs can't do much better.
const few_parts = 8

// Regions have too many holes if there are more different steps than this.
const most_steps_for_runs = 4

// Whether runs could be less work than ties.
fn suits_runs(parts: [Progression], total: i128) -> Bool {
  if parts.size <= few_parts { return false }

  // With several steps, the counts of runs spread out to fill most of the totals.
  steps = different_steps(parts)
  steps <= 1
    or (steps <= most_steps_for_runs and totals_up_to(parts, total) <= series.largest_table)
}

// The first round of `by_less_work` allows the work of this many ties.
const first_ties = 100.0

// Both ways give the same answer, and give up before counting if they'd pass their limit: the ties
// to try, or the terms to go through. So they're allowed more work in turn until one fits.
fn by_less_work<T>(
  parts: [Progression],
  total: i128,
  by_ties: fn(fn(F64) fails TooMuch) -> T fails TooMuch,
  by_runs: fn(fn(F64) fails TooMuch) -> T fails TooMuch,
) -> T {
  per_tie = terms_per_tie(parts, total)
  var most_ties = first_ties
  loop {
    if work.up_to(most_ties, by_ties) is some(found) { return found }
    if work.up_to(most_ties * per_tie, by_runs) is some(found) { return found }
    most_ties *= 2.0
  }
}

// A guess at how many different sums the ends of the parts make, in a tie's typical count.
const clusters = 30.0

// Estimates how many terms a tie goes through. It has a count for each way to cut the parts that
// overlap into sizes and steps, but no more terms than there are totals.
fn terms_per_tie(parts: [Progression], total: i128) -> F64 {
  overlap =
    parts.map(part => parts.count(other => other.first <= part.first <= other.last)).max() else 1
  cuts = about_partitions(F64(overlap) * F64(max(different_steps(parts), 1)).sqrt())
  min(F64(totals_up_to(parts, total)), clusters * cuts)
}

// Hardy and Ramanujan's estimate of the number of partitions of `size`.
fn about_partitions(size: F64) -> F64 {
  growth = 2.565  // This is pi times the square root of 2/3.
  damping = 7.0   // This is about 4 times the square root of 3.
  (growth * size.sqrt()).exp() / (damping * size)
}

fn different_steps(parts: [Progression]) -> Int {
  Set.of(parts.filter(part => part.size() > 1).map(part => part.step)).size
}

// How many totals the parts could have, from their lowest up to this one.
fn totals_up_to(parts: [Progression], total: i128) -> i128 {
  max(total - sums.extremes(parts).0, 0) / sums.unit_of(parts) + 1
}
