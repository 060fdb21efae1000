// How likely each number of parts is, when that's free.

pub type Spread =
  // Every split is equally likely, so a length that has more splits is drawn more often.
  | by_splits
  // Every length that has a split is equally likely.
  | evenly
  // Only these lengths are allowed. Those that have a split share the chance by their weights.
  | by_weight(List<Weight>)

// A `weight` of 0 leaves the length out.
pub data Weight { length: Size, weight: Int }

pub type BadWeights =
  // This length has a weight below 0.
  | negative(Size)
  // This length is listed more than once.
  | repeated(Size)
  // No length from `fewest` to `most` has a weight above 0.
  | none_allowed

pub BadWeights is Shown {
  fn text(self) -> Text {
    match self {
      :negative(length) => "length {length} has a negative weight"
      :repeated(length) => "length {length} is listed twice"
      :none_allowed => "no length from `fewest` to `most` has a weight above 0"
    }
  }
}

// Returns the lengths from `fewest` to `most` that have a weight above 0, in ascending order.
pub fn allowed_lengths(weights: [Weight], fewest: Size, most: Size) -> List<Size> fails BadWeights {
  claim fails == not are_good(weights, fewest, most)
  claim if succeeds {
    every length in result { fewest <= length <= most }
  }

  claim if fails :negative(length) {
    weights.any(line => line.length == length and line.weight < 0)
  }

  claim if fails :repeated(length) { weights.count(line => line.length == length) >= 2 }
  claim if fails :none_allowed {
    not weights.any(line => line.weight > 0 and fewest <= line.length <= most)
  }

  if weights.first_where(line => line.weight < 0) is some(line) { fail :negative(line.length) }

  var seen = Set<Size>()
  for at, line in weights {
    invariant every length: Size {
      seen.has(length) == weights[..at].any(earlier => earlier.length == length)
    }

    if seen.has(line.length) { fail :repeated(line.length) }
    seen.add(line.length)
  }

  allowed = weights.filter(line => line.weight > 0 and fewest <= line.length <= most)
  if allowed.is_empty() { fail :none_allowed }
  allowed.map(line => line.length).sorted()
}

pub spec fn are_good(weights: [Weight], fewest: Int, most: Int) -> Bool {
  weights.all(line => line.weight >= 0)
    and (every at, line in weights { weights[..at].all(earlier => earlier.length != line.length) })
    and weights.any(line => line.weight > 0 and fewest <= line.length <= most)
}

pub spec fn Spread.allows(self, length: Int) -> Bool {
  match self {
    :by_splits | :evenly => true
    :by_weight(weights) => any line in weights { line.length == length and line.weight > 0 }
  }
}
