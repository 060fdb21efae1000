// Finds the reachable totals on either side of one that's refused.

// A side is none if no total on it can be reached. A total has to fit in an Int.
pub data Nearest { below: Int?, above: Int? }

// `reaches(from, to)` says whether any total in that range can be reached, including both ends.
// Nothing outside `lowest` to `highest` can be.
pub fn search(total: Int, lowest: i128, highest: i128, reaches: fn(i128, i128) -> Bool) -> Nearest {
  low = max(lowest, Int.min_value())
  high = min(highest, Int.max_value())

  // The search downward is the search upward, in a mirror.
  mirrored = first_reached(-min(i128(total) - 1, high), -low, (from, to) => reaches(-to, -from))
  above = first_reached(max(i128(total) + 1, low), high, reaches)
  Nearest { below: mirrored.map(found => Int(-found)), above: above.map(found => Int(found)) }
}

// The answer is usually close to `from`, so this tries ranges of 1, 2, 4 and so on, and then
// halves the one that has it.
fn first_reached(from: i128, to: i128, reaches: fn(i128, i128) -> Bool) -> i128? {
  claim if result is some(found) { from <= found <= to }

  var low = from, high = from
  loop {
    invariant from <= low <= high and (high <= to or low > to)

    if low > to { return none }
    if reaches(low, high) { break }
    low = high + 1
    high = max(min(low + (low - from), to), low)
  }

  while low < high {
    decreases high - low

    middle = low + (high - low) / 2
    if reaches(low, middle) { high = middle } else { low = middle + 1 }
  }

  low
}
