// A slow, plain version of the package, written from SPEC.md. It tries every combination of values,
// or adds up counts a value at a time, and calls none of the package's code.

import big { Integer }
import ./splits { Chance, Fraction, Options, Part, Spread }

pub fn values_of(part: Part) -> List<Int> {
  var values = List<Int>(), value = i128(part.min)
  while value <= part.max {
    values.push(Int(value))
    value += part.step
  }

  values
}

// Returns the valid splits of every total, each once.
pub fn all_splits(parts: [Part], options: Options) -> List<List<Int>> {
  var found: List<List<Int>> = [[]]
  for part in parts {
    found = found.flat_map(start => values_of(part).map(value => start + [value]))
  }

  if options.is_distinct { found.retain(split => Set.of(split).size == split.size) }
  if options.is_interchangeable { Set.of(found.map(split => split.sorted())).keys() } else { found }
}

// The same, for every number of parts from `fewest` to `most`.
pub fn all_lengths(part: Part, options: Options, fewest: Int, most: Int) -> List<List<Int>> {
  var found = List<List<Int>>()
  for length in fewest..=most { found.append(all_splits(List.filled(length, part), options)) }
  found
}

pub fn fraction(numerator: Integer, denominator: Integer) -> Fraction {
  var common = copy denominator, rest = copy numerator
  while not rest.is_zero() {
    (common, rest) = (rest, common.div_rem_floor(rest)?.remainder else panic("it isn't 0"))
  }

  Fraction {
    numerator: numerator.div_rounded(common, :floor) else panic("it isn't 0"),
    denominator: denominator.div_rounded(common, :floor) else panic("it isn't 0"),
  }
}

fn plus(a: Fraction, b: Fraction) -> Fraction {
  numerator = a.numerator.mul(b.denominator).add(b.numerator.mul(a.denominator))
  fraction(numerator, a.denominator.mul(b.denominator))
}

// Returns the chance that each of one total's splits is drawn.
pub fn split_chances(valid: [List<Int>], spread: Spread) -> Map<List<Int>, Fraction> {
  var counts = Map<Int, Int>()
  for split in valid { counts.increment(split.size) }

  whole = Integer.from_i128(counts.keys().sum(length => i128(weight_of(length, spread))))
  Map.of(valid, split => {
    rivals = counts.get(split.size) else panic("it was counted")
    chance = if spread is :by_splits {
      fraction(Integer.from_int(1), Integer.from_int(valid.size))
    } else {
      fraction(Integer.from_int(weight_of(split.size, spread)), whole.mul_int(rivals))
    }

    (split, chance)
  })
}

pub fn weight_of(length: Int, spread: Spread) -> Int {
  :by_weight(weights) = spread else return 1
  weights.first_where(line => line.length == length)?.weight else 0
}

// Adds up the chances of the splits that have each value.
pub fn chances_by(splits: Map<List<Int>, Fraction>, value_of: fn([Int]) -> Int?) -> List<Chance> {
  var sums = Map<Int, Fraction>()
  for split, chance in splits {
    value = value_of(split) else continue
    sums[value] = if sums.get(value) is some(sum) { plus(sum, chance) } else { chance }
  }

  sums.map((value, probability) => Chance { value, probability }).sorted_by(line => line.value)
}

// For parts that are too many to combine. The map at each position has the number of ordered splits
// of each total into the parts from there on. The last map is for no parts.
pub fn count_tails(parts: [Part]) -> List<Map<Int, Integer>> {
  var tails: List<Map<Int, Integer>> = [Map.of_pairs([(0, Integer.from_int(1))])]
  for part in reverse parts { tails.push(with_one_more(tails[tails.size - 1], part)) }
  tails.reversed()
}

fn with_one_more(counts: Map<Int, Integer>, part: Part) -> Map<Int, Integer> {
  var longer = Map<Int, Integer>()
  for value in values_of(part) {
    for total, ways in counts {
      edit sum = longer.get_or_insert(total + value, Integer.from_int(0))
      sum = sum.add(ways)
    }
  }

  longer
}

// Returns the number of ascending splits of `total` into `size` parts like this one.
pub fn count_ascending(total: Int, part: Part, size: Int, is_distinct: Bool) -> Integer {
  // For each length, the lists of the values so far that make each total.
  var counts = List.filled(size + 1, Map<Int, Integer>())
  counts[0][0] = Integer.from_int(1)
  for value in values_of(part) {
    before = copy counts
    for length in 1..=size {
      shorter = copy if is_distinct { before[length - 1] } else { counts[length - 1] }
      for rest, ways in shorter {
        edit sum = counts[length].get_or_insert(rest + value, Integer.from_int(0))
        sum = sum.add(ways)
      }
    }
  }

  counts[size].get(total) else Integer.from_int(0)
}

// Returns the splits that no entry of `used` stands for.
pub fn without(valid: [List<Int>], used: [List<Int>], options: Options) -> List<List<Int>> {
  valid.filter(split => not used.any(entry => is_same_split(entry, split, options)))
}

fn is_same_split(a: [Int], b: [Int], options: Options) -> Bool {
  if not options.is_interchangeable { return a == b }
  a.size == b.size and a.all(value => a.count(v => v == value) == b.count(v => v == value))
}

// Returns the number of ordered, distinct splits of each total. Each value in turn goes to one of
// the parts that have none yet, or to no part.
pub fn count_distinct(parts: [Part]) -> Map<Int, Int> {
  var states = Map<List<Part>, Map<Int, Int>>()
  states[copy parts] = Map.of_pairs([(0, 1)])
  for value in Set.of(parts.flat_map(values_of)) {
    for waiting, counts in copy states {
      for part in Set.of(waiting) {
        if not values_of(part).has(value) { continue }
        var rest = copy waiting
        _ = rest.remove(rest.find(part) else panic("it's there"))
        edit later = states.get_or_insert(rest, Map())
        for total, ways in counts {
          later.get_or_insert(total + value, 0) += ways * waiting.count(other => other == part)
        }
      }
    }
  }

  states.get(List<Part>()) else Map()
}
