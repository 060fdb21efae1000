// Whether some values can be dealt to the parts depends only on how many lie in each region, which
// is their *layout*. This finds the layouts that parts can have, and what counts each one's values.

import big { Integer }
import ../counting/group { Group }
import ../counting/integers
import ./regions { Region }

// The region of each value, in ascending order of regions.
pub type Layout = List<Int>

// Returns each layout that comes from giving every part a region that it takes, as the map's keys.
pub fn of_parts(all: [Region], size: Int) -> Map<Layout, ()> {
  var found = Map.of_pairs([(List<Int>(), ())])
  for part in 0..size {
    var longer = Map<Layout, ()>()
    grow(found, all, part, (layout, _, at) => longer.put(with_value_in(layout, at), ()))
    found = longer
  }

  found
}

// `deals` has the ways to deal each layout's values to the parts before `part`. Returns the same
// with that part too.
pub fn deal_one_more(
  deals: Map<Layout, Integer>,
  all: [Region],
  part: Int,
  is_distinct: Bool,
) -> Map<Layout, Integer> {
  rooms = all.map(region => region.size())
  var longer = Map<Layout, Integer>()
  grow(deals, all, part, (layout, ways, at) => {
    choices = layout.count(other => other == at) + 1
    if is_distinct and choices > rooms[at] { return }
    integers.add_to(edit longer, with_value_in(layout, at), ways.mul_int(choices))
  })

  longer
}

// Calls `visit` with each of the map's entries, and the position of each region that `part` takes.
// A Crowded numbers its layouts in this order.
fn grow<T>(shorter: Map<Layout, T>, all: [Region], part: Int, visit: fn(Layout, T, Int)) {
  for at, region in all {
    if not region.takers.has(part) { continue }
    for layout, own in shorter { visit(layout, own, at) }
  }
}

fn with_value_in(layout: Layout, region: Int) -> Layout { (layout + [region]).sorted() }

// Whether the layout's regions are neither too low nor too high for the total.
pub fn spans(all: [Region], layout: Layout, total: i128) -> Bool {
  layout.sum(at => all[at].low) <= total <= layout.sum(at => all[at].high)
}

// Returns lists of groups whose counts, each with its sign, add up to the layout's.
pub fn terms(all: [Region], layout: [Int], is_distinct: Bool) -> List<(List<Group>, Int)> {
  var product: List<(List<Group>, Int)> = [([], 1)]
  for run in layout.chunks_by(at => at) {
    choices = region_terms(all[run[0]], run.size, is_distinct)
    product =
      product.flat_map(((groups, sign)) => choices.map(((more, by)) => (groups + more, sign * by)))
  }

  product
}

// Shares `size` values among a region's pieces in every way. The series for sets and for multisets
// are each other's inverses, up to sign. So a piece that's taken away is counted with its
// distinctness reversed, and with a minus sign for each value.
fn region_terms(region: Region, size: Int, is_distinct: Bool) -> List<(List<Group>, Int)> {
  var found: List<(List<Group>, Int)> = [([], 1)]
  for values, times in region.pieces {
    for _ in 0..times.abs() {
      for (groups, sign) in copy found {
        for taken in 1..=size - groups.sum(group => group.size) {
          added = Group { values, size: taken, is_distinct: is_distinct != (times < 0) }
          if added.headroom() < 0 { break }
          found.push((groups + [added], if times < 0 and taken % 2 == 1 { -sign } else { sign }))
        }
      }
    }
  }

  found.filter(((groups, _)) => groups.sum(group => group.size) == size)
}

// A layout has at most a term for each way to share every region's values among its pieces.
pub fn most_terms(all: [Region], layout: Layout) -> F64 {
  var terms = 1.0
  for run in layout.chunks_by(at => at) {
    pieces = all[run[0]].pieces.values().sum(times => times.abs())
    for nth in 1..=run.size { terms *= F64(pieces - 1 + nth) / F64(nth) }
  }

  terms
}
