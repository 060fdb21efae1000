// Divides the values into regions, within which every value is allowed by the same parts.

import ../counting/progression { Progression }

// The values from `low` to `high` that a certain set of parts allows, and that no other part does.
pub data Region {
  low: i128,
  high: i128,
  // The positions of those parts.
  takers: List<Int>,
  // Where steps differ, a region is a progression with holes in it. This gives its values as a sum
  // of progressions, each taken a number of times that may be negative.
  pieces: Map<Progression, Int>,
}

pub fn Region.size(self) -> i128 { @pieces.map((piece, times) => piece.size() * times).sum() }

// Returns the region without its values below `low`.
pub fn Region.starting_at(self, low: i128) -> Region {
  var pieces = Map<Progression, Int>()
  for piece, times in @pieces {
    if piece.between(low, @high) is some(kept) { pieces.get_or_insert(kept, 0) += times }
  }

  Region { ..self, low, pieces }
}

// No region has values both below one of `cuts` and at or above it.
pub fn of_parts(parts: [Progression], cuts: [i128]) -> List<Region> {
  var edges = (cuts + parts.map(part => part.first) + parts.map(part => part.last + 1)).sorted()
  edges.dedup()
  var regions = List<Region>()
  for at in 1..edges.size { regions.append(between(parts, edges[at - 1], edges[at] - 1)) }
  regions
}

fn between(parts: [Progression], low: i128, high: i128) -> List<Region> {
  var overlaps = Set<Progression>()
  for part in parts {
    own = part.between(low, high) else continue
    overlaps.extend([own] + overlaps.filter_map(earlier => earlier.intersection(part)))
  }

  // A value belongs to the smallest overlap that has it, so the smaller ones are taken out of each.
  var regions = List<Region>()
  for overlap in overlaps.keys().sorted_by(each => each.size()) {
    takers = List.filled_by(parts.size, at => at).filter(at => parts[at].has_all(overlap))
    var pieces = Map.of_pairs([(overlap, 1)])
    for smaller in regions {
      if not takers.all(at => smaller.takers.has(at)) { continue }
      for piece, times in smaller.pieces { pieces.get_or_insert(piece, 0) -= times }
    }

    pieces.retain((_, times) => times != 0)
    region = Region { low, high, takers, pieces }
    if region.size() > 0 { regions.push(region) }
  }

  regions
}
