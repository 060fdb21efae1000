// A slow, plain version of the package, written from SPEC.md. It tries every combination of values,
// and calls none of the package's code.

import ./splits { Options, Part }

pub fn values_of(part: Part) -> List<Int> {
  var values = List<Int>(), value = i128(part.min)
  while value <= part.max {
    values.push(Int(value))
    value += part.step
  }

  values
}

// Returns the valid splits of every total, each once.
pub fn all_splits(parts: [Part], options: Options) -> List<List<Int>> {
  var found: List<List<Int>> = [[]]
  for part in parts {
    found = found.flat_map(start => values_of(part).map(value => start + [value]))
  }

  if options.is_distinct { found.retain(split => Set.of(split).size == split.size) }
  if options.is_interchangeable { Set.of(found.map(split => split.sorted())).keys() } else { found }
}

// The same, for every number of parts from `fewest` to `most`.
pub fn all_lengths(part: Part, options: Options, fewest: Int, most: Int) -> List<List<Int>> {
  var found = List<List<Int>>()
  for length in fewest..=most { found.append(all_splits(List.filled(length, part), options)) }
  found
}
