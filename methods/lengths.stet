// How many parts a split may have, when they all have the same values. There can be up to 2^56
// lengths, so no search here looks at each in turn.

import ../counting/group { Group }
import ../counting/progression { Progression }
import ../counting/wide

pub data Lengths { fewest: Size, most: Size } where fewest <= most

pub fn Lengths.list(self) -> List<Size> {
  List.filled_by(@most - @fewest + 1, extra => Size(@fewest + extra))
}

// Whether any number of parts could make a total. That's so if some of them can add up to 0.
pub fn is_endless(values: Progression, is_distinct: Bool) -> Bool {
  not is_distinct and values.first <= 0 <= values.last
}

// Returns the longest of these lengths that reaches `total`, or none if none of them does.
pub fn Lengths.longest(self, values: Progression, is_distinct: Bool, total: i128) -> Size? {
  claim if result is some(size) { @fewest <= size <= @most }

  if not @reaches(values, is_distinct, total, total) { return none }
  @fewest + (@most - @fewest).partition_point(extra => {
    Lengths { ..self, fewest: @fewest + extra + 1 }.reaches(values, is_distinct, total, total)
  })
}

// Whether a split with one of these lengths has a total from `from` to `to`.
pub fn Lengths.reaches(self, values: Progression, is_distinct: Bool, from: i128, to: i128) -> Bool {
  require from <= to

  // These are the lengths whose totals start by `to` and go on to at least `from`.
  spanning = @starting_by(values, is_distinct, to)
      ?.starting_by(values.negated(), is_distinct, -from)
    else return false

  // Such a length reaches each total in the range that's some steps from `size * values.first`.
  // This counts those for all the lengths, as the steps up to `to` less the steps below `from`.
  sizes = spanning.most - spanning.fewest + 1
  shift = (-values.first).floor_mod(values.step)
  below = (from - 1 - values.first * spanning.fewest).floor_mod(values.step)
  wide.sum_of_quotients(sizes, below + (to - from + 1), shift, values.step)
    > wide.sum_of_quotients(sizes, below, shift, values.step)
}

// Returns the lengths whose lowest total is at most `limit`. They're all together, since the lowest
// total falls for as long as each further part can be negative, and then never falls again.
fn Lengths.starting_by(self, values: Progression, is_distinct: Bool, limit: i128) -> Lengths? {
  most = if is_distinct { Int(min(values.size(), @most)) } else { @most }
  if most < @fewest { return none }

  turn = @fewest + (most - @fewest).partition_point(extra => {
    values.at(if is_distinct { @fewest + extra } else { 0 }) < 0
  })

  if lowest_total(values, is_distinct, turn) > limit { return none }
  shorter = (turn - @fewest).partition_point(fewer => {
    lowest_total(values, is_distinct, turn - fewer - 1) <= limit
  })

  longer = (most - turn).partition_point(more => {
    lowest_total(values, is_distinct, turn + more + 1) <= limit
  })

  Lengths { fewest: turn - shorter, most: turn + longer }
}

fn lowest_total(values: Progression, is_distinct: Bool, size: Size) -> i128 {
  Group { values, size, is_distinct }.totals()?.first else panic("there are enough values")
}
