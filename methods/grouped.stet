// Draws ordered parts among which one kind has no ties, though the others may have.
//
// If many distinct parts of one kind have few values, nearly every ordered split has a tie among
// them. This picks their sum first, then their set of values and its order, and last the others.

import big { Integer }
import ../counting/group { Group, singles }
import ../counting/integers { factorial }
import ../counting/progression { Progression }
import ../counting/sums { Sums }
import ./alike { frame_of }
import ./ordered { Ordered }
import ./staircase { lookups_per_try }

pub type Grouped { parts: List<Progression>, group: Group, total: i128, layers: List<Layer> }

// The splits in which the group has one sum, and the ways for the others to make up the total.
type Layer { sum: i128, other_ways: Integer, count: Integer }

// Finding a set takes a pass over its sums for each value, and this many entries take a moment.
const most_entries = 10_000_000.0

// Keeps apart the kind that leaves the fewest splits. Returns none if no kind has several parts and
// few values. The total has to have a split.
pub fn prepare(parts: [Progression], total: i128) -> Grouped? {
  narrowed = sums.narrowed(parts, total, total) else panic("there's a split")
  var best: Grouped? = none
  for kind in sums.kinds(narrowed) {
    (values, size) = (kind.values, kind.count)
    group = Group { values, size, is_distinct: true }
    if size < 2 or F64(values.size()) * F64(group.headroom()) * F64(size) > most_entries {
      continue
    }

    own = Grouped(narrowed, group, total)
    if best is some(other) and other.count().compare(own.count()) <= 0 { continue }
    best = own
  }

  best
}

// The group is all the parts that have its values.
fn Grouped.new(parts: [Progression], group: Group, total: i128) -> Grouped {
  others = parts.filter(part => part != group.values)
  (lowest, highest) = sums.extremes(others)
  own = group.totals()?.between(total - highest, total - lowest) else panic("there's a split")
  sets = Sums([group], own.first, own.last, own.size())
  rests = Sums(singles(others), total - own.last, total - own.first, own.size())
  orders = factorial(group.size)
  layers = own.values().map(sum => {
    other_ways = rests.ways(total - sum)
    Layer { sum, other_ways, count: sets.ways(sum).mul(orders).mul(other_ways) }
  })

  Grouped { parts, group, total, layers }
}

pub fn Grouped.count(self) -> Integer { integers.sum(@layers.map(layer => layer.count)) }

// Returns the split that has this rank, counting from 0.
pub fn Grouped.nth(self, rank: Integer) -> List<i128> {
  (at, rank_in_layer) = integers.locate(rank, @layers.map(layer => layer.count))
  layer = @layers[at]
  (own_rank, other_rank) = integers.divide(rank_in_layer, layer.other_ways)
  (set_rank, order) = integers.divide(own_rank, factorial(@group.size))

  frame = frame_of(@group, layer.sum) else panic("the group can make the sum")
  numbers = frame.nth(set_rank)
  var own = List.filled_by(@group.size, position => @group.values.at(numbers[position] + position))
  integers.rearrange(edit own, order)

  others = @parts.filter(part => part != @group.values)
  var split = Ordered(others, [others.size], @total - layer.sum, lookups_per_try).nth(other_rank)
  for position, part in @parts {
    if part == @group.values {
      split.insert(position, own.pop() else panic("each has a value"))
    }
  }

  split
}
