// How many parts a split may have, when they all have the same values.

import ../counting/group { Group }
import ../counting/progression { Progression }

pub data Lengths { fewest: Size, most: Size } where fewest <= most

// Whether any number of parts could make a total. That's so if some of them can add up to 0.
pub fn is_endless(values: Progression, is_distinct: Bool) -> Bool {
  not is_distinct and values.first <= 0 <= values.last
}

// Leaves out lengths that reach neither `total` nor the nearest total on either side of it.
pub fn Lengths.near(self, values: Progression, is_distinct: Bool, total: i128) -> Lengths {
  // With fewer parts than this, even the most extreme value falls further short.
  extreme = if total > 0 { values.last } else { values.first }
  needed = if is_distinct or extreme == 0 { 0 } else { total / extreme }
  fewest = Int(needed.clamp(@fewest, @most))

  var most = fewest
  while most < @most and could_come_closer(Group { values, size: most, is_distinct }, total) {
    decreases @most - most

    most += 1
  }

  Lengths { fewest, most }
}

// Returns false once the group has passed the total, and more parts could only take it further.
fn could_come_closer(group: Group, total: i128) -> Bool {
  totals = group.totals() else return false
  used = if group.is_distinct { group.values.step * group.size } else { 0 }
  is_over = totals.first > total and group.values.first + used >= 0
  is_under = totals.last < total and group.values.last - used <= 0
  not is_over and not is_under
}

// Whether a split with one of these lengths has a total from `from` to `to`.
pub fn Lengths.reaches(self, values: Progression, is_distinct: Bool, from: i128, to: i128) -> Bool {
  for size in @fewest..=@most {
    if Group { values, size, is_distinct }.totals()?.between(from, to) is not none { return true }
  }

  false
}
