// Some parts that have the same values and are interchangeable, so they count as a sorted list.

import ./progression { Progression }

pub data Group { values: Progression, size: Size = 1, is_distinct: Bool = false }

// Returns a group for each part, so that they all keep their places.
pub fn singles(parts: [Progression]) -> List<Group> { parts.map(values => Group { values }) }

// How many steps each part can rise above its lowest value. Distinct parts start as a staircase,
// which leaves them less room. It's negative if there are too few values for them.
pub fn Group.headroom(self) -> i128 {
  @values.size() - if @is_distinct { @size } else { 1 }
}

// Returns the totals that the group can reach, or none if there aren't any.
pub fn Group.totals(self) -> Progression? {
  if @headroom() < 0 { return none }
  stairs = if @is_distinct { triangle(@size - 1) } else { 0 }
  lowest = @values.first * @size + stairs * @values.step
  Progression(lowest, lowest + @headroom() * @size * @values.step, @values.step)
}

// Whether the group can reach a total from `from` to `to`.
pub fn Group.reaches(self, from: i128, to: i128) -> Bool {
  @totals()?.between(from, to) is not none
}

// Returns 1 + 2 + ... + n.
pub fn triangle(n: Int) -> i128 { i128(n) * (n + 1) / 2 }

test "three dice make 3 to 18, or 6 to 15 if they differ" {
  values = Progression(1, 6, 1)
  expect Group { values, size: 3 }.totals() == Progression(3, 18, 1)
  expect Group { values, size: 3, is_distinct: true }.totals() == Progression(6, 15, 1)
  expect Group { values, size: 7, is_distinct: true }.totals() is none
}
