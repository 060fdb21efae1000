// Finds the reachable totals on either side of one that's refused.

import ./counting/progression { Progression }

// A side is none if no total on it can be reached. A total has to fit in an Int.
pub data Nearest { below: Int?, above: Int? }

// `reaches(from, to)` says whether any total in that range can be reached, including both ends.
// Nothing outside `candidates` can be.
pub fn search(total: Int, candidates: Progression, reaches: fn(i128, i128) -> Bool) -> Nearest {
  lower = candidates.between(Int.min_value(), i128(total) - 1)
  higher = candidates.between(i128(total) + 1, Int.max_value())

  // The search downward is the search upward, in a mirror.
  mirrored = first_of(lower?.negated(), (from, to) => reaches(-to, -from))
  above = first_of(higher, reaches)
  Nearest { below: mirrored.map(found => Int(-found)), above: above.map(found => Int(found)) }
}

fn first_of(candidates: Progression?, reaches: fn(i128, i128) -> Bool) -> i128? {
  totals = try candidates
  totals.at(
    try first_reached(0, totals.size() - 1, (from, to) => reaches(totals.at(from), totals.at(to)))
  )
}

// The answer is usually close to `from`, so this tries ranges of 1, 2, 4 and so on, and then
// halves the one that has it.
fn first_reached(from: i128, to: i128, reaches: fn(i128, i128) -> Bool) -> i128? {
  claim if result is some(found) { from <= found <= to }

  var low = from, high = from
  loop {
    invariant from <= low <= high and (high <= to or low > to)

    if low > to { return none }
    if reaches(low, high) { break }
    low = high + 1
    high = max(min(low + (low - from), to), low)
  }

  while low < high {
    decreases high - low

    middle = low + (high - low) / 2
    if reaches(low, middle) { high = middle } else { low = middle + 1 }
  }

  low
}
