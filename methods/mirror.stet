// Negating every value pairs the splits of a total with those of its negative. Some counts take
// work that grows with the total's distance from the lowest, so a total that's nearer the highest
// is counted in that mirror.

import big { Integer }
import ../counting/progression { Progression }
import ../counting/sums

// If it isn't flipped, it shows everything as it is.
pub type Mirror { is_flipped: Bool }

// Returns the mirror in which these totals are nearer the parts' lowest.
pub fn Mirror.new(parts: [Progression], totals: Progression) -> Mirror {
  (lowest, highest) = sums.extremes(parts)
  Mirror { is_flipped: highest - totals.first < totals.last - lowest }
}

pub fn Mirror.show(self, values: Progression) -> Progression {
  if @is_flipped { values.negated() } else { values }
}

// For each floor, returns the ways for a part to be at least that, plus a number that's the same
// for every floor. `in_mirror` does the same for what the mirror shows.
pub fn Mirror.ways_from(
  self,
  floors: [i128],
  in_mirror: fn([i128]) -> List<Integer>,
) -> List<Integer> {
  if not @is_flipped { return in_mirror(floors) }

  // A value is at least a floor unless its negative is at least 1 - floor.
  in_mirror(floors.map(floor => 1 - floor)).map(ways => ways.neg())
}

test "only a total that's nearer the highest is flipped" {
  dice = List.filled(2, Progression(1, 6, 1))
  expect Mirror(dice, Progression(7, 7, 1)).show(dice[0]) == dice[0]
  expect Mirror(dice, Progression(8, 8, 1)).show(dice[0]) == Progression(-6, -1, 1)
}
