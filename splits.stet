// Breaks a whole number into random parts, with every valid split equally likely.

pub module

import big { Integer }
import ./counting/progression { Progression }
import ./counting/sums
import ./nearest

// What one part may be: `min`, `min + step`, `min + 2 * step` and so on, up to at most `max`.
pub data Part { min: Int, max: Int, step: Int = 1 }

// The nearest totals that can be reached, as `below` and `above`. Each is none if there isn't one.
pub type Nearest = nearest.Nearest

pub type Refusal =
  // The part at this position has a `min` above its `max`, or a `step` below 1.
  | bad_part(Int)
  | unreachable(Nearest)

Refusal is Shown {
  fn text(self) -> Text {
    match self {
      :bad_part(position) => "part {position} needs min <= max and step >= 1"
      :unreachable(totals) => match (totals.below, totals.above) {
        (some(below), some(above)) => "no split has that total: the nearest are {below} and {above}"
        (some(only), none) | (none, some(only)) => "no split has that total: the nearest is {only}"
        (none, none) => "no split has that total, or any other"
      }
    }
  }
}

// All the valid splits of one total. There's at least one.
pub type Splits { pub readonly total: Int, pub readonly count: Integer }

// Returns the splits of `total` that have one value for each of `parts`.
pub fn Splits.new(total: Int, parts: [Part]) -> Splits fails Refusal {
  values = progressions(parts)
  count = sums.ways_between(values, total, total)
  if count.is_zero() {
    (lowest, highest) = sums.extremes(values)
    fail :unreachable(nearest.search(total, lowest, highest, (from, to) => {
      not sums.ways_between(values, from, to).is_zero()
    }))
  }

  Splits { total, count }
}

fn progressions(parts: [Part]) -> List<Progression> fails Refusal {
  if parts.find_where(part => part.min > part.max or part.step < 1) is some(position) {
    fail :bad_part(position)
  }

  parts.map(part => Progression(part.min, part.max, part.step))
}
