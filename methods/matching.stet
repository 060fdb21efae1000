// Deals values out to parts, so that each part gets one that it allows.

import ../counting/progression { Progression }

// Returns the values in the order of the parts that get them, or none if they can't be dealt. The
// same values in the same order are always dealt the same way.
pub fn deal(values: [i128], parts: [Progression]) -> List<i128>? {
  require values.size == parts.size

  // The search would give these answers too, but in time that grows with the square of the size.
  if values.size.all_below(at => parts[at].has(values[at])) { return copy values }
  if not values.all(value => parts.any(part => part.has(value))) { return none }

  // For each part, the position of the value that it holds.
  var held: List<Int?> = List.filled(parts.size, none)
  for newcomer in 0..values.size {
    var is_seen = List.filled(parts.size, false)
    if not find_place(newcomer, values, parts, edit held, edit is_seen) { return none }
  }

  held.map(position => values[position else panic("there's a value for every part")])
}

// Returns the lowest total of the parts if no two are equal, or none if they have too few values.
// Taking each value in ascending order, whenever room can be made for it, gives that total.
pub fn lowest_distinct(parts: [Progression]) -> i128? {
  var values = List<i128>(), held: List<Int?> = List.filled(parts.size, none)
  var floor = parts.map(part => part.first).min() else return 0

  // A search that fails has seen only parts that can never make room.
  var is_full = List.filled(parts.size, false)
  while values.size < parts.size {
    offers = List.filled_by(parts.size, at => at).filter_map(at => {
      if is_full[at] { none } else { parts[at].between(floor, parts[at].last)?.first }
    })

    value = try offers.min()
    values.push(value)
    var is_seen = copy is_full
    if not find_place(values.size - 1, values, parts, edit held, edit is_seen) {
      values.truncate(values.size - 1)
      is_full = is_seen
    }

    floor = value + 1
  }

  values.sum()
}

// Searches breadth first for a free part. To get there, a chain of values may have to move along.
fn find_place(
  newcomer: Int,
  values: [i128],
  parts: [Progression],
  edit held: [Int?],
  edit is_seen: [Bool],
) -> Bool {
  // Each entry is a value that needs a place, the part it would leave, and the entry that wants it.
  var queue: List<(Int, (Int, Int)?)> = [(newcomer, none)]
  var next = 0
  while next < queue.size {
    mover = queue[next].0
    for part, allowed in parts {
      if is_seen[part] or not allowed.has(values[mover]) { continue }
      is_seen[part] = true
      if held[part] is some(holder) {
        queue.push((holder, (part, next)))
        continue
      }

      held[part] = mover
      var entry = next
      while queue[entry].1 is some((left, wanting)) {
        held[left] = queue[wanting].0
        entry = wanting
      }

      return true
    }

    next += 1
  }

  false
}

test "a chain of values moves along to make room" {
  parts = [Progression(1, 2, 1), Progression(2, 3, 1), Progression(3, 4, 1)]
  expect deal([2, 3, 1], parts) == [1, 2, 3]
  expect deal([1, 1, 3], parts) is none
}
