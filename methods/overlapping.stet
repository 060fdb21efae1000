// Interchangeable parts with individual bounds, at totals that are too large to sweep.
//
// This lists their layouts, and counts each as groups of alike parts. The work grows steeply with
// the number of different parts, and hardly at all with the total.

import big { Integer }
import ../counting/group { Group }
import ../counting/progression { Progression }
import ../counting/sums { Sums }
import ./layouts { Layout }
import ./matching
import ./regions { Region }
import ./share { Share }
import ./staircase { Staircase }

pub type Overlapping {
  // Parts with the same values are next to each other, as they are in the staircase.
  parts: List<Progression>,
  is_distinct: Bool,
  total: i128,
  count: Integer,
  pub readonly staircase: Staircase,
}

pub fn Overlapping.new(parts: [Progression], is_distinct: Bool, total: i128) -> Overlapping {
  groups =
    sums.kinds(parts).map(kind => Group { values: kind.values, size: kind.count, is_distinct })
  var overlapping = Overlapping {
    parts: groups.flat_map(group => List.filled(group.size, group.values)),
    is_distinct,
    total,
    count: Integer.from_int(0),
    staircase: Staircase { groups, total },
  }

  overlapping.count = overlapping.count_where([], (_, _) => true)
  overlapping
}

// Counts the splits whose layout passes a test.
fn Overlapping.count_where(self, cuts: [i128], passes: fn([Region], Layout) -> Bool) -> Integer {
  var count = Integer.from_int(0)
  narrowed = sums.narrowed(@parts, @total, @total) else return count
  all = regions.of_parts(narrowed, cuts)
  var weights = Map<List<Group>, Int>()
  for layout, _ in layouts.of_parts(all, @parts.size) {
    if not (layouts.spans(all, layout, @total) and passes(all, layout)) { continue }
    for (groups, sign) in layouts.terms(all, layout, @is_distinct) {
      key = groups.sorted_by(group => (group.values.sort_key(), group.size, group.is_distinct))
      weights.get_or_insert(key, 0) += sign
    }
  }

  for groups, weight in weights {
    if weight == 0 { continue }
    count = count.add(Sums(groups, @total, @total, 1).ways(@total).mul_int(weight))
  }

  count
}

pub fn Overlapping.lengths(self) -> List<Share> { [Share { value: @parts.size, ways: @count }] }

// Returns the split that a ticket wins, or none if it's a losing one. The staircase may deal the
// same values to the kinds of parts in several ways, and only one of those wins.
pub fn Overlapping.redeem(self, ticket: Integer) -> List<i128>? {
  lists = try @staircase.redeem(ticket)
  split = lists.flat_map(list => copy list).sorted()
  if @is_distinct and Set.of(split).size < split.size { return none }
  chosen = matching.deal(split, @parts) else panic("the staircase found a way to deal these")
  var start = 0
  for list in lists {
    if chosen[start..start + list.size].sorted() != list { return none }
    start += list.size
  }

  split
}

// Returns the shares of the values from `from` to `to` at one position. Each takes a whole count.
pub fn Overlapping.distribution(self, position: Int, from: i128, to: i128) -> List<Share> {
  narrowed = sums.narrowed(@parts, @total, @total) else panic("there's a split")

  // In sorted order, no value is below the same place among the minimums, or above the maximums'.
  low = max(from, narrowed.map(part => part.first).sorted()[position])
  high = min(to, narrowed.map(part => part.last).sorted()[position])
  share.search(narrowed.filter_map(part => part.between(low, high)), 2, floors => {
    floors.map(floor => @count_where([floor], (all, layout) => all[layout[position]].low >= floor))
  })
}
