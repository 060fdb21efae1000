// Small checks that the tests and the scripts share.
import random
import ../splits { Part, Splits }

// What a script has in place of `expect`.
pub fn demand(holds: Bool, what: Str) {
  if not holds { panic("wrong: {what}") }
}

// Whether the split makes the total, and has one value for each part, within its bounds and on its
// step. This is written apart from the package's own check of a draw.
pub fn is_split_of(split: [Int], total: Int, parts: [Part]) -> Bool {
  split.size == parts.size and split.sum() == total and parts.size.all_below(at => {
    (value, part) = (split[at], parts[at])
    part.min <= value <= part.max and (value - part.min) % part.step == 0
  })
}

// Returns one split from `draw`, and one from `draw_from`.
pub fn draw_both_ways(splits: Splits, seed: u64) -> List<List<Int>> {
  var rng = random.new(seed)
  [splits.draw(() => rng.next()), splits.draw_from(rng.bytes(splits.enough_bytes()))]
}
