// Ordered, distinct parts with individual bounds, at totals that are too large to sweep.
//
// This counts by inclusion and exclusion over the ways that parts could tie, and draws an ordered
// split until one has no ties. The work grows steeply with the number of different parts, and
// hardly at all with the total.

import big { Integer }
import ../counting/integers
import ../counting/progression { Progression }
import ../counting/sums
import ../counting/tails { Tails }
import ./ordered { Ordered }
import ./share { Share }

pub type Distinct { parts: List<Progression>, total: i128, count: Integer, with_ties: Ordered }

// Some parts that are all equal, and the values that they have in common.
type Tie { values: Progression, size: Int }

pub fn Distinct.new(parts: [Progression], total: i128) -> Distinct {
  count = ways_between(parts, total, total)
  Distinct { parts, total, count, with_ties: Ordered(parts, [parts.size], total) }
}

// Returns the number of splits with any total from `from` to `to`.
pub fn ways_between(parts: [Progression], from: i128, to: i128) -> Integer {
  var count = Integer.from_int(0)
  for ties, weight in tie_patterns(parts) {
    count = count.add(weight.mul(sums.ways_between(totals_of(ties), from, to)))
  }

  count
}

// Returns each way to gather the parts into ties, with the weight that cancels every split that has
// equal parts. A tie of n parts contributes the factor (-1)^(n - 1) (n - 1)!.
fn tie_patterns(parts: [Progression]) -> Map<List<Tie>, Integer> {
  var patterns = Map<List<Tie>, Integer>()
  patterns[List<Tie>()] = Integer.from_int(1)
  for part in parts {
    var extended = Map<List<Tie>, Integer>()
    for ties, weight in patterns {
      for (joined, others, factor) in placements(part, ties) {
        // Sorting lets patterns that count the same thing be merged.
        key = (others + [joined]).sorted_by(tie => (tie.values.sort_key(), tie.size))
        edit sum = extended.get_or_insert(key, Integer.from_int(0))
        sum = sum.add(weight.mul_int(factor))
      }
    }

    patterns = extended
  }

  patterns
}

// One more part either stands alone or joins a tie. For each choice, this returns the tie that it's
// in, the other ties, and what the weight is multiplied by.
fn placements(part: Progression, ties: [Tie]) -> List<(Tie, List<Tie>, Int)> {
  var found: List<(Tie, List<Tie>, Int)> = [(Tie { values: part, size: 1 }, copy ties, 1)]
  for at, tie in ties {
    values = tie.values.intersection(part) else continue
    found.push((Tie { values, size: tie.size + 1 }, ties[..at] + ties[at + 1..], -tie.size))
  }

  found
}

fn totals_of(ties: [Tie]) -> List<Progression> { ties.map(tie => tie.values.times(tie.size)) }

pub fn Distinct.lengths(self) -> List<Share> { [Share { value: @parts.size, ways: @count }] }

pub fn Distinct.tickets(self) -> Integer {
  integers.sum(@with_ties.lengths().map(line => line.ways))
}

// Returns the split that a ticket wins, or none if it's a losing one.
pub fn Distinct.redeem(self, ticket: Integer) -> List<i128>? {
  split = @with_ties.nth(ticket)
  if Set.of(split).size == split.size { split } else { none }
}

// Returns the shares of one part's values from `from` to `to`.
pub fn Distinct.distribution(self, position: Int, from: i128, to: i128) -> List<Share> {
  narrowed = sums.narrowed(@parts, @total, @total) else panic("there's a split")
  wanted = narrowed[position].between(from, to) else return []
  patterns = tie_patterns(@parts[..position] + @parts[position + 1..])

  // Each round prepares every pattern again, so many pieces are quicker than halves.
  share.search([wanted], 64, floors => {
    var counts = List.filled(floors.size, Integer.from_int(0))
    for ties, weight in patterns {
      for (joined, others, factor) in placements(wanted, ties) {
        tails = Tails(joined.values.times(joined.size), totals_of(others), @total, floors.size)
        scale = weight.mul_int(factor)
        for at, floor in floors {
          counts[at] = counts[at].add(tails.ways_from(floor * joined.size).mul(scale))
        }
      }
    }

    counts
  })
}
