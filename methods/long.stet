// Alike parts that keep their places and may be equal, when they're too many for Ordered to keep a
// series for each. This keeps only a count for each length, and a draw works out the rows that it
// needs, two at a time.

import big { Integer }
import ../counting/group { Group }
import ../counting/integers
import ../counting/progression { Progression }
import ../counting/row { Row, depth_of }
import ./share { Scales, Share, Tally }

pub type Long { values: Progression, layers: List<Layer>, counts: List<Integer> }

// The splits that have `size` parts. Between them, the parts are `sum` steps above their minimum.
// A row of this `depth` is enough for these splits and for all the longer ones.
type Layer { size: Size, sum: i128, depth: i128 }

// Starting a row afresh costs about as much as this many calls of `Row.next`.
const steps_per_fresh_row = 8

pub fn Long.new(values: Progression, sizes: [Size], total: i128) -> Long {
  layers = layers_of(values, sizes, total)
  var counts = List<Integer>()
  visit_rows(layers, values, 0, (layer, all) => counts.push(all.ways(layer.sum)))
  Long { values, layers, counts }
}

// How many steps the total is from its nearer end, for the length where that's most.
pub fn deepest(values: Progression, sizes: [Size], total: i128) -> i128 {
  layers_of(values, sizes, total).first()?.depth else 0
}

// Returns a layer for each length that reaches the total, with the shortest first.
fn layers_of(values: Progression, sizes: [Size], total: i128) -> List<Layer> {
  var layers = List<Layer>(), depth: i128 = 0
  for size in reverse sizes {
    if Group { values, size }.totals() is some(totals) and totals.has(total) {
      sum = (total - totals.first) / values.step
      depth = max(depth, depth_of(size, values.size() - 1, sum))
      layers.push(Layer { size, sum, depth })
    }
  }

  layers.reversed()
}

// Calls `visit` with each layer, and the row for all but `left_out` of its parts.
fn visit_rows(layers: [Layer], values: Progression, left_out: Size, visit: fn(Layer, Row)) {
  shortest = layers.first() else return
  var current = Row(shortest.size - left_out, values.size() - 1, shortest.depth)
  for layer in layers {
    size = layer.size - left_out
    if size - current.size > steps_per_fresh_row {
      current = Row(size, values.size() - 1, layer.depth)
    }

    for _ in current.size..size { current = current.next(layer.depth) }
    visit(layer, current)
  }
}

pub fn Long.lengths(self) -> List<Share> {
  List.filled_by(@layers.size, at => Share { value: @layers[at].size, ways: @counts[at] })
}

// Returns the split that has this rank, counting from 0.
pub fn Long.nth(self, rank: Integer) -> List<i128> {
  (at, rank_in_layer) = integers.locate(rank, @counts)
  @nth_of(@layers[at].size, @layers[at].sum, rank_in_layer)
}

// The same, among the splits whose `size` parts are `sum` steps above their minimum.
fn Long.nth_of(self, size: Size, sum: i128, rank: Integer) -> List<i128> {
  claim terminates

  if size <= 1 or sum == 0 { return List.filled(size, @values.at(sum)) }
  cut = cut_in_half(size, @values.size() - 1, sum, rank)

  // allow(deep-input): the size halves at each level.
  @nth_of(size / 2, cut.left_sum, cut.left_rank)
    + @nth_of(size - size / 2, sum - cut.left_sum, cut.right_rank)
}

type Cut { left_sum: i128, left_rank: Integer, right_rank: Integer }

// Splits are numbered by the sum of their left half, then by that half's own rank, and then by the
// right half's.
fn cut_in_half(size: Size, height: i128, sum: i128, rank: Integer) -> Cut {
  depth = depth_of(size, height, sum)
  left = Row(size / 2, height, depth)
  right = Row(size - left.size, height, depth)
  var rest = copy rank
  for left_sum in max(sum - height * right.size, 0)..=min(sum, height * left.size) {
    right_ways = right.ways(sum - left_sum)
    ways = left.ways(left_sum).mul(right_ways)
    if rest.compare(ways) < 0 {
      (left_rank, right_rank) = integers.divide(rest, right_ways)
      return Cut { left_sum, left_rank, right_rank }
    }

    rest = rest.sub(ways)
  }

  panic("the rank is past the last split")
}

// Returns the shares of one part's values from `from` to `to`.
pub fn Long.distribution(self, position: Int, from: i128, to: i128, scales: Scales) -> List<Share> {
  wanted = @values.between(from, to) else return []
  var tally = Tally {}
  visit_rows(@layers.filter(layer => position < layer.size), @values, 1, (layer, others) => {
    // The part is at its highest when the others are all at their minimum.
    highest = @values.at(layer.sum)
    lowest = highest - (@values.last - @values.first) * others.size
    values = wanted.between(lowest, highest) else return
    for value in values.values() {
      tally.add_scaled(value, others.ways((highest - value) / @values.step), layer.size, scales)
    }
  })

  tally.shares()
}
