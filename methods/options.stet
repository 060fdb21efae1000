// What makes a split valid, apart from its total and each part's own values.

pub data Options {
  // Rearrangements of a split count as one outcome, which is given in ascending order.
  is_interchangeable: Bool = false,
  // No two parts may be equal.
  is_distinct: Bool = false,
}

// Returns a split's values in the order that a draw gives them.
pub fn Options.arrange(self, take values: List<Int>) -> List<Int> {
  if @is_interchangeable { values.sorted() } else { values }
}
