// Tests the private check that every draw goes through. The tests of the public calls are in
// tests/.

import ./support/examples { all_different, die, interchangeable }

// Other tests can't see what's private to splits.stet, so they use these.

pub fn progression_of(part: Part) -> Progression { part.values() }

pub fn pools_of(splits: Splits) -> read Pools { splits.pools }

pub fn method_of(splits: Splits) -> read Method { splits.method.value }

// For a request that has just one pool.
pub fn bits_per_try(splits: Splits) -> Int { splits.pools.all[0].bits_per_try() }

// Returns the same request, counted and drawn by another method.
pub fn with_method(splits: Splits, chosen: Method) -> Splits {
  pools = Pools(chosen, splits.spread)
  Splits { ..splits, count: chosen.count(), pools, method: Frozen.of(chosen) }
}

test "the last check rejects a wrong sum, bound, step or length" {
  splits = Splits(8, [die, Part { min: 0, max: 8, step: 2 }])
  expect splits.passes_check([2, 6])
  expect not splits.passes_check([2, 4]) and not splits.passes_check([0, 8])
  expect not splits.passes_check([3, 5]) and not splits.passes_check([2, 6, 0])
}

test "the last check rejects a length that has no weight" {
  weights = [(1, 1), (2, 0), (4, 1)].map(((length, weight)) => Weight { length, weight })
  splits = Splits.any_number(4, die, spread: :by_weight(weights))
  expect splits.passes_check([4]) and splits.passes_check([1, 1, 1, 1])
  expect not splits.passes_check([2, 2]) and not splits.passes_check([1, 1, 2])
}

test "the last check rejects equal parts that should be distinct" {
  splits = Splits(8, [die, die], all_different)
  expect splits.passes_check([5, 3]) and not splits.passes_check([4, 4])
}

test "interchangeable values are recognized just if they ascend and can be dealt to the parts" {
  splits = Splits(7, [Part { min: 5, max: 6 }, die], interchangeable)
  expect splits.recognizes([1, 6]) and not splits.recognizes([6, 1])
  expect not splits.recognizes([3, 4]) and not splits.recognizes([2, 6])
  expect not splits.recognizes([]) and not splits.recognizes([1, 1, 5])
}
