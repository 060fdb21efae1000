// Alike parts that keep their places and may be equal, when they're too many for Ordered to keep a
// table for each. This keeps only a count for each length, and a draw works out the other counts
// that it needs.

import big { Integer }
import ../counting/group { Group }
import ../counting/integers
import ../counting/progression { Progression }
import ../counting/row { Row, depth_of }
import ./share { Scales, Share, Tally }

pub type Long { values: Progression, layers: List<Layer>, counts: List<Integer> }

// The splits that have `size` parts. Between them, the parts are `sum` steps above their minimum.
// A row of this `depth` is enough for these splits and for all the longer ones.
type Layer { size: Size, sum: i128, depth: i128 }

// Starting a row afresh costs about as much as this many calls of `Row.next`.
const steps_per_fresh_row = 8

// Each row is only made from the one before if two of them fit in this many bytes.
const most_row_bytes = F64(1 << 30)

pub fn Long.new(values: Progression, lengths: [Size], total: i128) -> Long {
  layers = layers_of(values, lengths, total)
  var counts = List<Integer>()
  needs = layers.map(layer => Need { layer, from: layer.sum, to: layer.sum })
  visit_rows(needs, values, 0, (need, all) => counts.push(all.ways(need.layer.sum)))
  Long { values, layers, counts }
}

// How many steps the total is from its nearer end, for the length where that's most.
pub fn deepest(values: Progression, lengths: [Size], total: i128) -> i128 {
  layers_of(values, lengths, total).first()?.depth else 0
}

// Returns a layer for each length that reaches the total, with the shortest first.
fn layers_of(values: Progression, lengths: [Size], total: i128) -> List<Layer> {
  var layers = List<Layer>(), depth: i128 = 0
  for size in reverse lengths {
    if Group { values, size }.totals() is some(totals) and totals.has(total) {
      sum = (total - totals.first) / values.step
      depth = max(depth, depth_of(size, values.size() - 1, sum))
      layers.push(Layer { size, sum, depth })
    }
  }

  layers.reversed()
}

// The sums that are wanted from a layer's row.
type Need { layer: Layer, from: i128, to: i128 }

// Calls `visit` with each need, and the row for all but `left_out` of its parts.
fn visit_rows(needs: [Need], values: Progression, left_out: Size, visit: fn(Need, Row)) {
  height = values.size() - 1
  if not is_worth_chaining(needs, height, left_out) {
    for need in needs {
      visit(need, Row.between(need.layer.size - left_out, height, need.from, need.to))
    }

    return
  }

  var current = Row(needs[0].layer.size - left_out, height, needs[0].layer.depth)
  for need in needs {
    (size, depth) = (need.layer.size - left_out, need.layer.depth)
    if size - current.size > steps_per_fresh_row { current = Row(size, height, depth) }
    for _ in current.size..size { current = current.next(depth) }
    visit(need, current)
  }
}

// Whether it's quicker to make whole rows, each from the one before, than just what's needed.
fn is_worth_chaining(needs: [Need], height: i128, left_out: Size) -> Bool {
  var apart = 0.0, chained = 0.0, previous = -steps_per_fresh_row
  for need in needs {
    size = need.layer.size - left_out
    depth = min(need.layer.depth, height * size / 2)
    if 2.0 * row.most_bytes(size, height, depth) > most_row_bytes { return false }
    steps = min(size - previous, steps_per_fresh_row)
    chained += row.cost(size, height, depth) * F64(steps) / F64(steps_per_fresh_row)
    apart += row.cost_between(size, height, need.from, need.to)
    previous = size
  }

  chained < apart
}

pub fn Long.lengths(self) -> List<Share> {
  List.filled_by(@layers.size, at => Share { value: @layers[at].size, ways: @counts[at] })
}

// Returns the split that has this rank, counting from 0.
pub fn Long.nth(self, rank: Integer) -> List<i128> {
  (at, rank_in_layer) = integers.locate(rank, @counts)
  @nth_of(@layers[at].size, @layers[at].sum, rank_in_layer)
}

// The same, among the splits whose `size` parts are `sum` steps above their minimum.
fn Long.nth_of(self, size: Size, sum: i128, rank: Integer) -> List<i128> {
  claim terminates

  if size <= 1 or sum == 0 { return List.filled(size, @values.at(sum)) }
  height = @values.size() - 1
  if is_quicker_one_by_one(size, height, sum) {
    return one_by_one(size, height, sum, rank).map(steps => @values.at(steps))
  }

  cut = cut_in_half(size, height, sum, rank)

  // allow(deep-input): the size halves at each level.
  @nth_of(size / 2, cut.left_sum, cut.left_rank)
    + @nth_of(size - size / 2, sum - cut.left_sum, cut.right_rank)
}

// Cutting takes time that grows with the sum. The other way takes a count by the formula for each
// bit of each part, and those average about a quarter of the first one's cost.
fn is_quicker_one_by_one(size: Size, height: i128, sum: i128) -> Bool {
  depth = depth_of(size, height, sum)
  counts = F64(size) * F64(min(height, depth) + 2).log2()
  counts * row.formula_cost(size, height, depth) / 4.0 < row.cost(size, height, depth)
}

// Splits are numbered in dictionary order, measured from whichever end their sum is nearer.
fn one_by_one(size: Size, height: i128, sum: i128, rank: Integer) -> List<i128> {
  depth = depth_of(size, height, sum)
  var left = depth, rank_left = copy rank, numbers = List<i128>()
  for later in reverse 0..size {
    // Raising this number skips the splits in which the later ones have more.
    (low, high) = (max(left - height * later, 0), min(height, left))
    (number, rest) = integers.locate_value(low, high, rank_left, floor => {
      row.ways_up_to(later, height, left - floor)
    })

    left -= number
    rank_left = rest
    numbers.push(if depth == sum { number } else { height - number })
  }

  numbers
}

type Cut { left_sum: i128, left_rank: Integer, right_rank: Integer }

// Splits are numbered by the sum of their left half, in the order of `bands`, then by that half's
// own rank, and then by the right half's.
fn cut_in_half(size: Size, height: i128, sum: i128, rank: Integer) -> Cut {
  var rest = copy rank
  for band in bands(size, height, sum) {
    left = Row.between(size / 2, height, band.first, band.last)
    right = Row.between(size - left.size, height, sum - band.last, sum - band.first)
    for left_sum in band.first..=band.last {
      right_ways = right.ways(sum - left_sum)
      ways = left.ways(left_sum).mul(right_ways)
      if rest.compare(ways) < 0 {
        (left_rank, right_rank) = integers.divide(rest, right_ways)
        return Cut { left_sum, left_rank, right_rank }
      }

      rest = rest.sub(ways)
    }
  }

  panic("the rank is past the last split")
}

// Divides up the sums that the left half can have, with the likeliest first. The first band reaches
// at least three standard deviations from their mean, so a draw seldom needs more of the rows.
fn bands(size: Size, height: i128, sum: i128) -> List<Progression> {
  all = Progression(max(sum - height * (size - size / 2), 0), min(sum, height * (size / 2)), 1)
  average = F64(depth_of(size, height, sum)) / F64(size)
  variance = min(average * (average + 1.0), F64(height + 1).powi(2) / 12.0) * F64(size) / 4.0
  reach = ((3.0 * variance.sqrt()).to_int() else panic("a row would be too long")) + 1

  mean = sum * (size / 2) / size
  var found: List<Progression> = [
    all.between(mean - reach, mean + reach) else panic("the mean is among them"),
  ]
  for near in reach + 1..=Int(max(mean - all.first, all.last - mean)) by 2 * reach {
    far = near + 2 * reach - 1
    if all.between(mean - far, mean - near) is some(band) { found.push(band) }
    if all.between(mean + near, mean + far) is some(band) { found.push(band) }
  }

  found
}

// Returns the shares of one part's values from `from` to `to`.
pub fn Long.distribution(self, position: Int, from: i128, to: i128, scales: Scales) -> List<Share> {
  wanted = @values.between(from, to) else return []
  low = (wanted.first - @values.first) / @values.step
  high = low + wanted.size() - 1

  // The other parts make up whatever this one leaves.
  needs = @layers.filter(layer => position < layer.size).filter_map(layer => {
    all = Progression(0, (@values.size() - 1) * (layer.size - 1), 1)
    rests = try all.between(layer.sum - high, layer.sum - low)
    Need { layer, from: rests.first, to: rests.last }
  })

  var tally = Tally {}
  visit_rows(needs, @values, 1, (need, others) => {
    for rest in need.from..=need.to {
      value = @values.at(need.layer.sum - rest)
      tally.add_scaled(value, others.ways(rest), need.layer.size, scales)
    }
  })

  tally.shares()
}
