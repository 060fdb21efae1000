// One line of a part's distribution.

import big { Integer }
import ../counting/progression { Progression }

// A value, and the number of splits in which the part has it.
pub data Share { value: Int, ways: Integer }

// Returns the shares of those of `values` that some split has.
pub fn of_each(values: Progression, ways_of: fn(i128) -> Integer) -> List<Share> {
  var shares = List<Share>()
  for index in 0..Int(values.size()) {
    value = values.at(index)
    ways = ways_of(value)
    if not ways.is_zero() { shares.push(Share { value: Int(value), ways }) }
  }

  shares
}
