// The values that one part may take.

// The values from `first` to `last`, `step` apart. There's at least one, and a single value has a
// step of 1, so that `==` compares the values.
pub type Progression { pub readonly first: i128, pub readonly last: i128, pub readonly step: i128 }
  where first <= last and step >= 1

// Returns the values from `low` up to at most `high`.
pub fn Progression.new(low: i128, high: i128, step: i128) -> Progression {
  require low <= high, step >= 1

  last = high - (high - low) % step
  Progression { first: low, last, step: if last == low { 1 } else { step } }
}

pub fn Progression.size(self) -> i128 { (@last - @first) / @step + 1 }

// Returns the value that's `index` steps above the first.
pub fn Progression.at(self, index: i128) -> i128 { @first + index * @step }

expect Progression(3, 17, 5).last == 13 and Progression(3, 17, 5).size() == 3
expect Progression(3, 7, 5) == Progression(3, 3, 2)
