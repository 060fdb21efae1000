// Which totals a list of parts can reach. This is all that a refusal needs to know.

import ../counting/group { Group }
import ../counting/progression { Progression }
import ../counting/sums
import ./choose
import ./distinct
import ./lengths { Lengths }
import ./matching
import ./options { Options }

// Returns the lowest and the highest total that a split has, or none if there's no split at all.
pub fn extremes(parts: [Progression], is_distinct: Bool) -> (i128, i128)? {
  if not is_distinct { return sums.extremes(parts) }
  if sums.common_values(parts) is some(values) {
    own = try Group { values, size: parts.size, is_distinct }.totals()
    return (own.first, own.last)
  }

  lowest = try matching.lowest_distinct(parts)
  (lowest, -(try matching.lowest_distinct(parts.map(part => part.negated()))))
}

// Whether some split has a total from `from` to `to`. The order of the parts makes no difference.
pub fn reaches(parts: [Progression], is_distinct: Bool, from: i128, to: i128) -> Bool {
  if sums.common_values(parts) is some(values) {
    return Lengths { fewest: parts.size, most: parts.size }.reaches(values, is_distinct, from, to)
  }

  count = if not is_distinct {
    sums.ways_between(parts, from, to)
  } else if choose.sweep_outright(parts, Options { is_distinct }, from, to) is some(swept) {
    swept.count()
  } else {
    distinct.ways_between(parts, from, to)
  }

  not count.is_zero()
}
