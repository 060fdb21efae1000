// The values that one part may take.

import ./wide

// The values from `first` to `last`, `step` apart. There's at least one, and a single value has a
// step of 1, so that `==` compares the values.
pub type Progression { pub readonly first: i128, pub readonly last: i128, pub readonly step: i128 }
  where first <= last and step >= 1

// Returns the values from `low` up to at most `high`.
pub fn Progression.new(low: i128, high: i128, step: i128) -> Progression {
  require low <= high, step >= 1

  last = high - (high - low) % step
  Progression { first: low, last, step: if last == low { 1 } else { step } }
}

pub fn Progression.size(self) -> i128 { (@last - @first) / @step + 1 }

// Returns the value that's `index` steps above the first.
pub fn Progression.at(self, index: i128) -> i128 { @first + index * @step }

pub fn Progression.values(self) -> List<i128> { List.filled_by(Int(@size()), index => @at(index)) }

pub fn Progression.has(self, value: i128) -> Bool {
  @first <= value <= @last and (value - @first) % @step == 0
}

pub fn Progression.has_all(self, other: Progression) -> Bool {
  @has(other.first) and @has(other.last) and (other.size() == 1 or other.step % @step == 0)
}

// Returns the values from `low` to `high`, or none if there aren't any.
pub fn Progression.between(self, low: i128, high: i128) -> Progression? {
  claim every value: i128 {
    (result is some(kept) and kept.has(value)) == (@has(value) and low <= value <= high)
  }

  first = if low <= @first { @first } else { low + (@first - low).floor_mod(@step) }
  last = min(high, @last)
  if first <= last { Progression(first, last, @step) } else { none }
}

// Returns the values that are in both, or none if there aren't any. This is the Chinese remainder
// theorem.
pub fn Progression.intersection(self, other: Progression) -> Progression? {
  divisor = wide.gcd(@step, other.step)
  gap = other.first - @first
  if gap % divisor != 0 { return none }

  // Every `period`th of these values is on the other's step, starting at `index`.
  period = other.step / divisor
  index = (gap / divisor).floor_mod(period) * wide.inverse(@step / divisor, period) % period
  if index >= @size() { return none }
  Progression(@at(index), @last, @step * period).between(other.first, other.last)
}

// Returns each value multiplied by `factor`.
pub fn Progression.multiplied_by(self, factor: Int) -> Progression {
  require factor >= 1

  Progression(@first * factor, @last * factor, @step * factor)
}

pub fn Progression.negated(self) -> Progression { Progression(-@last, -@first, @step) }

pub fn Progression.sort_key(self) -> (i128, i128, i128) { (@first, @last, @step) }

expect Progression(3, 17, 5).last == 13 and Progression(3, 17, 5).size() == 3
expect Progression(3, 7, 5) == Progression(3, 3, 2)
expect Progression(3, 18, 5).between(4, 17) == Progression(8, 13, 5)
expect Progression(3, 18, 5).between(4, 7) is none
