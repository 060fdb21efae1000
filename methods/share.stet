// The lines of a part's distribution.

import big { Integer }

// A value, and the number of splits in which the part has it.
pub data Share { value: Int, ways: Integer }

// A distribution that's being added up.
pub type Tally { pub ways: Map<i128, Integer> = Map() }

// `ways` may be negative, as long as each value's total isn't.
pub fn Tally.add(edit self, value: i128, ways: Integer) {
  if ways.is_zero() { return }
  edit sum = @ways.get_or_insert(value, Integer.from_int(0))
  sum = sum.add(ways)
}

// Returns the values that some split has, in ascending order.
pub fn Tally.shares(self) -> List<Share> {
  lines = @ways.map((value, ways) => Share { value: Int(value), ways })
  lines.filter(line => not line.ways.is_zero()).sorted_by(line => line.value)
}
