// Counts the ways for some parts to add up to a total.

import big { Integer }
import ./group { Group, singles }
import ./progression { Progression }
import ./series { Series }
import ./wide

// Returns the lowest and the highest total that these parts can reach.
pub fn extremes(parts: [Progression]) -> (i128, i128) {
  (parts.sum(part => part.first), parts.sum(part => part.last))
}

// Returns a number that divides the difference between any two totals. Counting in this unit keeps
// the series short when, say, amounts in cents are all whole dollars.
pub fn unit_of(parts: [Progression]) -> i128 {
  var unit: i128 = 0
  for part in parts {
    if part.size() > 1 { unit = wide.gcd(unit, part.step) }
  }

  max(unit, 1)
}

// How many units the totals from `from` to `to` go from the nearer end of the parts' range. A
// series for them has to be this long.
pub fn depth(parts: [Progression], from: i128, to: i128) -> i128 {
  (lowest, highest) = extremes(parts)
  min(to - lowest, highest - from) / unit_of(parts)
}

// Some values, and how many of the parts have just those.
pub data Kind { values: Progression, count: Int }

pub fn kinds(parts: [Progression]) -> List<Kind> {
  var counts = Map<Progression, Int>()
  for part in parts { counts.increment(part) }
  counts.map((values, count) => Kind { values, count })
}

// Returns the values that every part has, or none if the parts differ or there aren't any.
pub fn common_values(parts: [Progression]) -> Progression? {
  first = try parts.first()
  if parts.all(part => part == first) { first } else { none }
}

// Leaves out the values that are too low or too high for a total from `from` to `to`, whatever the
// other parts are. Returns none if that leaves a part with no values.
pub fn narrowed(parts: [Progression], from: i128, to: i128) -> List<Progression>? {
  (lowest, highest) = extremes(parts)
  var kept = List<Progression>()
  for part in parts {
    kept.push(try part.between(from - (highest - part.last), to - (lowest - part.first)))
  }

  kept
}

// The number of ways to reach each total in some range.
pub type Sums { lowest: i128, highest: i128, unit: i128, series: Series }

// Prepares to count the totals from `from` to `to`. About `lookups` of them will be asked for.
// Each group has to have enough values for its parts.
pub fn Sums.new(groups: [Group], from: i128, to: i128, lookups: i128) -> Sums {
  totals = groups.map(group => group.totals() else panic("a group has too few values"))
  (lowest, highest) = extremes(totals)
  unit = unit_of(totals)

  // A group's series is a Gaussian binomial, which for one part is 1 + x^step + x^(2 step) + ...
  var above = List<i128>(), below = List<i128>()
  for group in groups {
    if group.headroom() == 0 { continue }
    stride = group.values.step / unit
    for nth in 1..=group.size {
      above.push(stride * group.headroom() + stride * nth)
      below.push(stride * nth)
    }
  }

  // The counts read the same from either end, so a total is measured from the nearer one.
  farthest = min(min(to - lowest, highest - from), (highest - lowest) / 2)
  var series = Series.one(max(farthest, 0) / unit, lookups)
  series.multiply(above, below)
  Sums { lowest, highest, unit, series }
}

pub fn Sums.ways(self, total: i128) -> Integer {
  distance = min(total - @lowest, @highest - total)
  if distance < 0 or distance % @unit != 0 { return Integer.from_int(0) }
  @series.at(distance / @unit)
}

// Returns the number of ways to reach any total from `from` to `to`.
pub fn ways_between(parts: [Progression], from: i128, to: i128) -> Integer {
  (lowest, highest) = extremes(parts)
  unit = unit_of(parts)
  low = max(from, lowest)
  high = min(to - (to - lowest).floor_mod(unit), highest)
  if low > high { return Integer.from_int(0) }

  // One more part makes up the difference between each of those totals and the highest.
  Sums(singles(parts + [Progression(0, high - low, unit)]), high, high, 1).ways(high)
}
