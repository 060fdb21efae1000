// Parts that keep their places and may be equal. The splits are numbered by length and then in
// dictionary order, so drawing one means drawing its number, or *rank*.

import big { Integer }
import ../counting/integers
import ../counting/progression { Progression }
import ../counting/series { Series }
import ../counting/sums
import ../counting/tails { Tails }
import ./share { Scales, Share, Tally }

pub type Ordered {
  parts: List<Progression>,
  total: i128,
  unit: i128,
  layers: List<Layer> = [],
  // For each part, the ways for it and the later ones to use up some slack, if this one had no
  // maximum. The difference of two of these counts the splits where it's in a range of values.
  uncapped: List<Series> = [],
}

// The splits that use the parts from `start` on. Their `slack` is how far the total is above their
// lowest one, in units. If it's nearer their highest, everything is measured down from the top
// instead, which gives the same counts from shorter series.
type Layer { start: Int, slack: i128, is_from_top: Bool, count: Integer = Integer.from_int(0) }

const lookups_for_few_draws = 100

// For each of `lengths`, which ascend, finds the splits that use that many parts from the end.
// `lookups` is about how many counts will be read from each series.
pub fn Ordered.new(
  parts: [Progression],
  lengths: [Size],
  total: i128,
  lookups: Int = lookups_for_few_draws,
) -> Ordered {
  prepare(parts, lengths, total, (_, _) => {}, lookups)
}

// The same, but gives up if `approve` fails. That's shown each series before it's kept, with the
// number of parts that the series is for.
pub fn prepare<E>(
  parts: [Progression],
  lengths: [Size],
  total: i128,
  approve: fn(Series, Int) fails E,
  lookups: Int = lookups_for_few_draws,
) -> Ordered fails E {
  unit = sums.unit_of(parts)
  var ordered = Ordered { parts, total, unit }, layers = List<Layer>()
  var lowest: i128 = 0, highest: i128 = 0, start = parts.size
  for size in lengths {
    while start > parts.size - size {
      start -= 1
      lowest += parts[start].first
      highest += parts[start].last
    }

    if lowest <= total <= highest and (total - lowest) % unit == 0 {
      slack = min(total - lowest, highest - total) / unit
      layers.push(Layer { start, slack, is_from_top: highest - total < total - lowest })
    }
  }

  most_slack = layers.map(layer => layer.slack).max() else return ordered
  var series = Series.one(most_slack, lookups), cap = List<i128>()
  for at, part in reverse parts {
    series.multiply(cap, [stride(part, unit)])
    approve(series, parts.size - at)
    ordered.uncapped.push(series)
    cap = [reach(part, unit)]
  }

  ordered.uncapped.reverse()
  for layer in layers {
    count = ordered.ways(layer.start, layer.slack)
    if not count.is_zero() { ordered.layers.push(Layer { ..layer, count }) }
  }

  ordered
}

// A part's step in units. For a part with one value, any would do.
fn stride(part: Progression, unit: i128) -> i128 {
  if part.size() == 1 { 1 } else { part.step / unit }
}

// The slack that would take a part one step past its maximum.
fn reach(part: Progression, unit: i128) -> i128 { part.size() * stride(part, unit) }

// The ways for the parts from `start` on to use up exactly this much slack.
fn Ordered.ways(self, start: Int, slack: i128) -> Integer {
  part = @parts.get(start) else return Integer.from_int(if slack == 0 { 1 } else { 0 })
  @uncapped[start].at(slack).sub(@uncapped[start].at(slack - reach(part, @unit)))
}

pub fn Ordered.lengths(self) -> List<Share> {
  @layers.map(layer => Share { value: @parts.size - layer.start, ways: layer.count })
}

// Returns the split that has this rank, counting from 0.
pub fn Ordered.nth(self, rank: Integer) -> List<i128> {
  (chosen, rank_in_layer) = integers.locate(rank, @layers.map(layer => layer.count))
  layer = @layers[chosen]
  var rank_left = if layer.is_from_top {
    layer.count.sub_int(1).sub(rank_in_layer)
  } else {
    rank_in_layer
  }

  var slack = layer.slack, values = List<i128>()
  var later_room = @parts[layer.start..].sum(part => (part.last - part.first) / @unit)
  for at in layer.start..@parts.size {
    part = @parts[at]
    step = stride(part, @unit)
    later_room -= (part.size() - 1) * step

    // Raising this part to `index` skips uncapped(slack) - uncapped(slack - index * step) splits.
    (low, high) = (max(slack - later_room, 0) / step, min(part.size() - 1, slack / step))
    (index, rest) = integers.locate_value(low, high, rank_left, floor => {
      @uncapped[at].at(slack - floor * step)
    })

    slack -= index * step
    rank_left = rest
    values.push(part.at(if layer.is_from_top { part.size() - 1 - index } else { index }))
  }

  values
}

// Returns the shares of one part's values from `from` to `to`.
pub fn Ordered.distribution(
  self,
  position: Int,
  from: i128,
  to: i128,
  scales: Scales,
) -> List<Share> {
  part = @parts[position]
  if @parts.all(other => other == part) { return @alike_distribution(position, from, to, scales) }

  others = @parts[..position] + @parts[position + 1..]
  (lowest, highest) = sums.extremes(others)
  wanted = part.between(max(from, @total - highest), min(to, @total - lowest)) else return []
  tails = Tails(wanted, others, @total, wanted.size() + 1)
  share.search([wanted], 2, floors => floors.map(floor => tails.ways_from(floor)))
}

// Only alike parts can have several layers, and each adds to the last's series. The other parts'
// totals have no gaps, so every value that's looked at has a share.
fn Ordered.alike_distribution(
  self,
  position: Int,
  from: i128,
  to: i128,
  scales: Scales,
) -> List<Share> {
  part = @parts[position]
  most_slack = @layers.map(layer => layer.slack).max() else panic("there's a split")
  wanted = part.between(from, to) else return []
  lookups = min(wanted.size(), most_slack + 1) * @layers.size
  var series = Series.one(most_slack, lookups), others = 0, tally = Tally {}
  for layer in @layers {
    size = @parts.size - layer.start
    if position >= size { continue }
    added = size - 1 - others
    series.multiply(List.filled(added, reach(part, @unit)), List.filled(added, stride(part, @unit)))
    others = size - 1

    (least, most) = (@total - part.last * others, @total - part.first * others)
    values = wanted.between(least, most) else continue
    for value in values.values() {
      slack = if layer.is_from_top { value - least } else { most - value }
      tally.add_scaled(value, series.at(slack / @unit), size, scales)
    }
  }

  tally.shares()
}
