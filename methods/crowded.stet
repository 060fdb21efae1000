// Draws distinct or interchangeable parts with individual bounds, without ever losing a try.
//
// The splits are numbered by their layout, then by their values, and last by how those are dealt to
// ordered parts. Finding one takes a count for each bit of each value, so this is kept for parts
// that are so crowded that the other methods would lose nearly every try.

import big { Integer }
import ../counting/integers
import ../counting/progression { Progression }
import ../counting/sums { Sums }
import ./layouts { Layout }
import ./options { Options }
import ./regions { Region }

pub type Crowded {
  options: Options,
  total: i128,
  regions: List<Region>,
  layouts: List<Layout>,
  // How many splits have each of those layouts.
  counts: List<Integer> = [],
  // For the first 0, 1, 2 and more parts, the ways to deal them each layout's values.
  deals: List<Map<Layout, Integer>>,
}

// `limit` is on the terms that the layouts could have to count. The total has to have a split.
pub fn Crowded.new<E>(
  parts: [Progression],
  options: Options,
  total: i128,
  limit: fn(F64) fails E,
) -> Crowded fails E {
  require options.is_distinct or options.is_interchangeable

  all = regions.of_parts(sums.narrowed(parts, total, total) else panic("there's a split"), [])
  var deals: List<Map<Layout, Integer>> = [Map.of_pairs([(List<Int>(), Integer.from_int(1))])]
  for part in 0..parts.size {
    deals.push(layouts.deal_one_more(deals[part], all, part, options.is_distinct))
    limit(F64(deals[part + 1].size))
  }

  spanning = deals[parts.size].keys().filter(layout => layouts.spans(all, layout, total))
  limit(spanning.sum(layout => layouts.most_terms(all, layout)))

  var crowded = Crowded { options, total, regions: all, layouts: spanning, deals }
  crowded.counts =
    spanning.map(layout => crowded.ways(all, layout, total).mul(crowded.orders(layout)))
  crowded
}

// About how many times as long a term takes as if just two parts had many values. It's counted by a
// table or by halving, whichever is quicker.
pub fn term_cost(parts: [Progression], total: i128) -> F64 {
  totals = F64(sums.depth(parts, total, total))
  wide = F64(parts.count(part => part.size() > parts.size))
  max(min(totals * F64(parts.size) / 1_000.0, (wide / 2.0).powi(3)), 1.0)
}

// The ways to choose a layout's values from these regions so that they make `total`.
fn Crowded.ways(self, all: [Region], layout: [Int], total: i128) -> Integer {
  terms = layouts.terms(all, layout, @options.is_distinct)
  integers.sum(
    terms.map(((groups, sign)) => Sums(groups, total, total, 1).ways(total).mul_int(sign))
  )
}

// How many splits each choice of a layout's values stands for.
fn Crowded.orders(self, layout: Layout) -> Integer {
  if @options.is_interchangeable { return Integer.from_int(1) }
  @deals[layout.size].get(layout) else Integer.from_int(0)
}

pub fn Crowded.count(self) -> Integer { integers.sum(@counts) }

// Returns the split that has this rank, counting from 0.
pub fn Crowded.nth(self, rank: Integer) -> List<i128> {
  (chosen, rank_in_layout) = integers.locate(rank, @counts)
  layout = @layouts[chosen]
  (choice, order) = integers.divide(rank_in_layout, @orders(layout))
  values = @choose(layout, choice)
  if @options.is_interchangeable { values } else { @deal(layout, values, order) }
}

// Returns the layout's values that have this rank in dictionary order.
fn Crowded.choose(self, layout: Layout, rank: Integer) -> List<i128> {
  var all = copy @regions, left = @total, rank_left = copy rank, values = List<i128>()
  for position, at in layout {
    // Raising the region's floor skips the choices that have a lower value here.
    region = copy all[at]
    (value, rest) = integers.locate_value(region.low, region.high, rank_left, floor => {
      if floor != all[at].low { all[at] = region.starting_at(floor) }
      @ways(all, layout[position..], left)
    })

    all[at] = region.starting_at(if @options.is_distinct { value + 1 } else { value })
    left -= value
    rank_left = rest
    values.push(value)
  }

  values
}

// Returns the layout's values in the order of the parts, as the deal with this rank gives them out.
fn Crowded.deal(self, layout: Layout, values: [i128], rank: Integer) -> List<i128> {
  var places = copy layout, undealt = copy values, rank_left = copy rank, split = List<i128>()
  for part in reverse 0..values.size {
    // For each value that this part might get, the ways to deal the others to the earlier parts.
    ways = List.filled_by(places.size, taken => {
      is_allowed = @regions[places[taken]].takers.has(part)
      if is_allowed { @orders(places[..taken] + places[taken + 1..]) } else { Integer.from_int(0) }
    })

    (taken, rest) = integers.locate(rank_left, ways)
    split.push(undealt.remove(taken))
    _ = places.remove(taken)
    rank_left = rest
  }

  split.reversed()
}
