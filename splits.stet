// Breaks a whole number into random parts, with every valid split equally likely.

pub module

import big { Integer }
import ./counting/progression { Progression }
import ./counting/sums

// What one part may be: `min`, `min + step`, `min + 2 * step` and so on, up to at most `max`.
pub data Part { min: Int, max: Int, step: Int = 1 }

pub type Refusal =
  // The part at this position has a `min` above its `max`, or a `step` below 1.
  | bad_part(Int)
  | unreachable

Refusal is Shown {
  fn text(self) -> Text {
    match self {
      :bad_part(position) => "part {position} needs min <= max and step >= 1"
      :unreachable => "no split has that total"
    }
  }
}

// All the valid splits of one total. There's at least one.
pub type Splits { pub readonly total: Int, pub readonly count: Integer }

// Returns the splits of `total` that have one value for each of `parts`.
pub fn Splits.new(total: Int, parts: [Part]) -> Splits fails Refusal {
  count = sums.ways_between(progressions(parts), total, total)
  if count.is_zero() { fail :unreachable }
  Splits { total, count }
}

fn progressions(parts: [Part]) -> List<Progression> fails Refusal {
  if parts.find_where(part => part.min > part.max or part.step < 1) is some(position) {
    fail :bad_part(position)
  }

  parts.map(part => Progression(part.min, part.max, part.step))
}
