// Draws groups of interchangeable parts by way of ordered ones, which stays fast at any total.
//
// Sorting an ordered split would favor the outcomes without ties, since they have the most
// arrangements. So each sorted group is raised by 0, 1, 2 and more steps, which leaves no ties.
// Then an ordered split with a tie is thrown away, and every outcome has equally many of the rest.

import big { Integer }
import ../counting/integers { factorial }
import ../counting/group { Group, singles, triangle }
import ../counting/progression { Progression }
import ../counting/sums { Sums }
import ./ordered { Ordered }

// An Ordered is made for each try, and about this many counts are read from each of its series.
pub const lookups_per_try = 20

pub data Staircase { groups: List<Group>, total: i128 }

// Returns the ordered parts, and their total.
fn Staircase.raised(self) -> (List<Progression>, i128) {
  var parts = List<Progression>(), total = @total
  for group in @groups {
    values = group.values
    stairs = if group.is_distinct { 0 } else { max(group.size - 1, 0) }
    parts.grow_by(
      group.size,
      Progression(values.first, values.last + values.step * stairs, values.step),
    )
    total += triangle(stairs) * values.step
  }

  (parts, total)
}

pub fn Staircase.tickets(self) -> Integer {
  (parts, total) = @raised()
  Sums(singles(parts), total, total, 1).ways(total)
}

pub fn Staircase.tickets_per_split(self) -> Integer {
  var product = Integer.from_int(1)
  for group in @groups { product = product.mul(factorial(group.size)) }
  product
}

// Returns each group's values in ascending order, or none if the ticket is a losing one.
pub fn Staircase.redeem(self, ticket: Integer) -> List<List<i128>>? {
  (parts, total) = @raised()
  drawn = Ordered(parts, [parts.size], total, lookups_per_try).nth(ticket)
  var lists = List<List<i128>>(), start = 0
  for group in @groups {
    var values = drawn[start..start + group.size].sorted()
    if Set.of(values).size < values.size { return none }
    if not group.is_distinct {
      for stair in 0..values.size { values[stair] -= group.values.step * stair }
    }

    lists.push(values)
    start += group.size
  }

  lists
}
