// What makes a split valid, apart from its total and each part's own values.

pub data Options {
  // Rearrangements of a split count as one outcome, which is given in ascending order.
  is_interchangeable: Bool = false,
  // No two parts may be equal.
  is_distinct: Bool = false,
}

// Returns a split's values in the order that a draw gives them.
pub fn Options.arrange(self, take values: List<Int>) -> List<Int> {
  // Every order of the same interchangeable values gives the same answer.
  claim every split: List<Int> {
    if @is_interchangeable and split.is_sorted() and is_permutation(old values, split) {
      result == split
    }
  }

  if @is_interchangeable { values.sorted() } else { values }
}
