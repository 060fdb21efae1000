// Counts the ways to make a total with one of the parts in some range of its values.

import big { Integer }
import ./group { singles }
import ./progression { Progression }
import ./sums { Sums }

// The part is replaced by one that's open at an end, so moving the total moves its other end.
pub type Tails { part: Progression, step: i128, start: i128, is_open_below: Bool, sums: Sums }

// About `lookups` counts will be asked for.
pub fn Tails.new(part: Progression, others: [Progression], total: i128, lookups: i128) -> Tails {
  // For a part with one value any step would do, and this one keeps the series short.
  step = if part.size() == 1 { sums.unit_of(others) } else { part.step }

  // Past this many steps the others can't make up the total, so the open part can stop there.
  (lowest, highest) = sums.extremes(others + [part])
  is_open_below = highest - total < total - lowest
  open = Progression(0, max(min(highest - total, total - lowest), 0), step)

  start = total - part.first + if is_open_below { open.last + step } else { 0 }
  counts = Sums(singles(others + [open]), start - part.size() * step, start, lookups)
  Tails { part, step, start, is_open_below, sums: counts }
}

// Returns the ways in which the part is at least `floor`, plus a number that's the same for every
// floor. So the difference of two of these counts the ways in which it's between them.
pub fn Tails.ways_from(self, floor: i128) -> Integer {
  skipped = @part.between(@part.first, floor - 1)?.size() else 0
  ways = @sums.ways(@start - skipped * @step)
  if @is_open_below { ways.neg() } else { ways }
}
