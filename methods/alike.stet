// Distinct or interchangeable parts that all have the same values. Sorted and measured in steps,
// their splits are the lists that fit in a frame.

import big { Integer }
import ../counting/group { Group }
import ../counting/integers { factorial }
import ../counting/progression { Progression }
import ../counting/series { Series }
import ./frame { Frame }
import ./options { Options }
import ./share { Scales, Share, Tally }
import ./staircase { Staircase }

pub type Alike {
  values: Progression,
  options: Options,
  total: i128,
  layers: List<Layer>,
  pub readonly tickets_per_split: Integer,
}

// The splits that have one number of parts.
type Layer { frame: Frame, count: Integer, tickets: Integer }

pub fn Alike.new(values: Progression, lengths: [Size], options: Options, total: i128) -> Alike {
  require options.is_distinct or options.is_interchangeable

  var frames = List<Frame>()
  for size in lengths {
    group = Group { values, size, is_distinct: options.is_distinct }
    if frame_of(group, total) is some(frame) { frames.push(frame) }
  }

  // Every split needs the same number of tickets, whatever its length. The factorial of the longest
  // length that uses a staircase is a multiple of what each of them gives.
  tickets_per_split = factorial(frames.last_where(is_roomy)?.size else 0)
  var layers = List<Layer>()
  for at, lists in count_lists(frames, values.size(), options.is_distinct) {
    frame = frames[at]
    orders = arrangements(frame.size, options)
    tickets = if is_roomy(frame) {
      staircase_of(frame).tickets().mul(integers.divide(tickets_per_split, factorial(frame.size)).0)
    } else {
      lists.mul(tickets_per_split)
    }

    layers.push(Layer { frame, count: lists.mul(orders), tickets: tickets.mul(orders) })
  }

  Alike { values, options, total, layers, tickets_per_split }
}

// Returns none if the group can't reach the total.
pub fn frame_of(group: Group, total: i128) -> Frame? {
  totals = try group.totals()
  if not totals.has(total) { return none }
  Frame { size: group.size, height: group.headroom(), sum: (total - totals.first) / totals.step }
}

// Each frame's series is a Gaussian binomial, and follows from the one before.
fn count_lists(frames: [Frame], value_count: i128, is_distinct: Bool) -> List<Integer> {
  var series = Series.one(frames.map(frame => frame.nearer_sum()).max() else 0, frames.size)
  var counts = List<Integer>(), size = 0
  for frame in frames {
    below = List.filled_by(frame.size - size, offset => i128(size + offset + 1))
    above =
      below.map(nth => if is_distinct { value_count + 1 - nth } else { value_count - 1 + nth })
    series.multiply(above, below)
    counts.push(series.at(frame.nearer_sum()))
    size = frame.size
  }

  counts
}

// How many splits each sorted list stands for.
fn arrangements(size: Size, options: Options) -> Integer {
  factorial(if options.is_interchangeable { 0 } else { size })
}

// A staircase's try succeeds with a chance of about e^(-size^3 / (4 sum)) or better. Where that's
// poor, the sum is small enough for the frame's own table.
fn is_roomy(frame: Frame) -> Bool { F64(frame.nearer_sum()) > F64(frame.size).powi(3) / 8.0 }

fn staircase_of(frame: Frame) -> Staircase {
  numbers = Group { values: Progression(0, frame.height, 1), size: frame.size }
  Staircase { groups: [numbers], total: frame.sum }
}

pub fn Alike.lengths(self) -> List<Share> {
  @layers.map(layer => Share { value: layer.frame.size, ways: layer.count })
}

pub fn Alike.tickets_by_length(self) -> List<Integer> { @layers.map(layer => layer.tickets) }

pub fn Alike.tickets(self) -> Integer { integers.sum(@tickets_by_length()) }

// Returns the split that a ticket wins, or none if it's a losing one.
pub fn Alike.redeem(self, ticket: Integer) -> List<i128>? {
  (at, place) = integers.locate(ticket, @tickets_by_length())
  frame = @layers[at].frame
  (rest, order) = integers.divide(place, arrangements(frame.size, @options))
  numbers = if is_roomy(frame) {
    staircase = staircase_of(frame)
    (try staircase.redeem(integers.divide(rest, staircase.tickets()).1))[0]
  } else {
    frame.nth(integers.divide(rest, @tickets_per_split).0)
  }

  var split = List.filled_by(frame.size, position => @value_of(position, numbers[position]))
  if not @options.is_interchangeable { integers.rearrange(edit split, order) }
  split
}

fn Alike.value_of(self, position: Int, number: i128) -> i128 {
  @values.at(if @options.is_distinct { number + position } else { number })
}

// Returns the shares of the values from `from` to `to` at one position.
pub fn Alike.distribution(
  self,
  position: Int,
  from: i128,
  to: i128,
  scales: Scales,
) -> List<Share> {
  wanted = @values.between(from, to) else return []
  var tally = Tally {}
  layers = @layers.filter(layer => position < layer.frame.size)
  if @options.is_interchangeable {
    for layer in layers {
      @tally_sorted(edit tally, layer.frame, position, wanted, scales)
    }
  } else {
    @tally_shuffled(edit tally, layers, wanted, scales)
  }

  tally.shares()
}

fn Alike.tally_sorted(
  self,
  edit tally: Tally,
  frame: Frame,
  position: Int,
  wanted: Progression,
  scales: Scales,
) {
  lowest = @value_of(position, 0)
  low = (wanted.first - lowest) / @values.step
  numbers = frame.candidates(position)?.between(low, low + wanted.size() - 1) else return
  for at, ways in frame.ways_at(position, numbers) {
    tally.add_scaled(@value_of(position, numbers.at(at)), ways, frame.size, scales)
  }
}

// The sets of `size` values that make `total`. Each adds `weight` to the shares of its values.
type Sets { size: Size, total: i128, weight: Integer }

// Every position of a shuffled set is alike, so this counts the sets that hold each value.
fn Alike.tally_shuffled(
  self,
  edit tally: Tally,
  layers: [Layer],
  wanted: Progression,
  scales: Scales,
) {
  var all = List<Sets>()
  for layer in layers {
    size = layer.frame.size
    scale = scales.by_length.get(size) else Integer.from_int(1)
    weight = factorial(size - 1).mul(scale)
    if size <= @values.size() / 2 {
      all.push(Sets { size, total: @total, weight })
      continue
    }

    // It's quicker to count every set for each value, and take away those that leave it out.
    everywhere = integers.divide(layer.count, Integer.from_int(size)).0.mul(scale)
    for value in wanted.values() { tally.add(value, everywhere) }
    rest = (@values.first + @values.last) * @values.size() / 2 - @total
    all.push(Sets { size: Int(@values.size()) - size, total: rest, weight: weight.neg() })
  }

  @tally_sets(edit tally, all, wanted)
}

// The sets that hold a value are the value plus a smaller set, less the smaller sets that hold it
// too, and so on down. Each smaller size's series follows from the one before.
fn Alike.tally_sets(self, edit tally: Tally, all: [Sets], wanted: Progression) {
  longest = all.map(sets => sets.size).max() else panic("some split has this position")
  var last: i128 = 0, lookups: i128 = 0
  for smaller in 0..longest {
    totals = @totals_of(smaller)
    var own: i128 = 0
    for sets in all {
      values = sets.completing(smaller, totals, wanted) else continue
      copies = sets.size - smaller
      (from, to) = (sets.total - values.last * copies, sets.total - values.first * copies)
      farthest = min(min(to - totals.first, totals.last - from), (totals.last - totals.first) / 2)
      last = max(last, farthest / @values.step)
      own += values.size()
    }

    lookups = max(lookups, own)
  }

  var series = Series.one(last, lookups)
  for smaller in 0..longest {
    if smaller > 0 { series.multiply([@values.size() + 1 - smaller], [smaller]) }
    totals = @totals_of(smaller)
    for sets in all {
      values = sets.completing(smaller, totals, wanted) else continue
      copies = sets.size - smaller
      weight = if copies % 2 == 1 { sets.weight } else { sets.weight.neg() }
      for value in values.values() {
        rest = sets.total - value * copies
        distance = min(rest - totals.first, totals.last - rest)
        tally.add(value, series.at(distance / @values.step).mul(weight))
      }
    }
  }
}

fn Alike.totals_of(self, size: Size) -> Progression {
  Group { values: @values, size, is_distinct: true }.totals() else panic("a larger set fits")
}

// Returns the wanted values whose copies bring a smaller set, with one of these totals, up to the
// size and the total.
fn Sets.completing(self, smaller: Size, totals: Progression, wanted: Progression) -> Progression? {
  copies = @size - smaller
  if copies < 1 { return none }
  low = -(totals.last - @total).floor_div(copies)
  wanted.between(low, (@total - totals.first).floor_div(copies))
}
