// How likely each number of parts is, when that's free.

pub type Spread =
  // Every split is equally likely, so a length that has more splits is drawn more often.
  | by_splits
  // Every length that has a split is equally likely.
  | evenly
