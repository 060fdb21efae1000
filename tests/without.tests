// Worked examples of leaving splits out.

import random
import tasks
import ../splits { Options, Part, Splits }
import ./spreads { shown, ways, weighted }

const die = Part { min: 1, max: 6 }
const interchangeable = Options { is_interchangeable: true }

// The splits that a seed gives, by each of the two draws in turn.
fn draws(splits: Splits) -> List<List<Int>> {
  var rng = random.new(1), drawn = List<List<Int>>()
  for _ in 0..100 {
    drawn.push(splits.draw(() => rng.next()))
    drawn.push(splits.draw_from(rng.bytes(splits.enough_bytes())) catch _ { panic("ran out") })
  }

  drawn
}

fn outcomes(splits: Splits) -> List<List<Int>> { Set.of(draws(splits)).keys().sorted() }

test "two dice that make 7, without two of their splits" {
  all = Splits(7, [die, die])
  rest = all.without([[1, 6], [3, 4]])
  expect "{rest.count}" == "4" and outcomes(rest) == [[2, 5], [4, 3], [5, 2], [6, 1]]
  expect ways(rest.distribution(0)) == "2: 1, 4: 1, 5: 1, 6: 1"
  expect ways(rest.distribution(1)) == "1: 1, 2: 1, 3: 1, 5: 1"
  expect shown(rest.chances(0)) == "2: 1/4, 4: 1/4, 5: 1/4, 6: 1/4"
  expect shown(rest.chances(1)) == "1: 1/4, 2: 1/4, 3: 1/4, 5: 1/4"
  expect "{all.count}" == "6" and outcomes(all).has([1, 6])
}

test "interchangeable values may be listed in any order, and are left out once" {
  rest = Splits(6, [die, die, die], interchangeable).without([[3, 1, 2], [2, 3, 1]])
  expect "{rest.count}" == "2" and outcomes(rest) == [[1, 1, 4], [2, 2, 2]]
  expect ways(rest.distribution(2)) == "2: 1, 4: 1"
}

test "interchangeable values needn't fit the parts in the order that they're listed" {
  rest = Splits(7, [Part { min: 5, max: 6 }, die], interchangeable).without([[1, 6]])
  expect "{rest.count}" == "1" and outcomes(rest) == [[2, 5]]
}

test "entries that aren't splits are ignored" {
  all = Splits(8, [die, die], Options { is_distinct: true })
  others: List<List<Int>> = [[4, 4], [1, 7], [2, 5], [8], [], [Int.max_value(), Int.max_value()]]
  rest = all.without(others.first_items(each(others.size, 0)))
  expect "{rest.count}" == "4" and draws(rest) == draws(all)
}

test "any number of dice that make 4, without the only split of one length" {
  rest = Splits.any_number(4, die).without([[4], [1, 3]])
  expect "{rest.count}" == "6" and ways(rest.lengths()) == "2: 2, 3: 3, 4: 1"
  expect shown(rest.length_chances()) == "2: 1/3, 3: 1/2, 4: 1/6"
  expect ways(rest.distribution(0)) == "1: 3, 2: 2, 3: 1"
}

test "the last split can't be left out" {
  rest = Splits(3, [die, die]).without([[1, 2]])
  expect "{rest.count}" == "1" and outcomes(rest) == [[2, 1]]

  again = rest.without([[1, 2]])
  expect "{again.count}" == "1" and draws(again) == draws(rest)
  expect rest.without([[2, 1]]) fails :none_left
  expect outcomes(rest) == [[2, 1]]
}

test "evenly, a length with no split left is passed over, and the others keep equal chances" {
  rest = Splits.any_number(4, die, spread: :evenly).without([[4], [1, 3]])
  expect shown(rest.length_chances()) == "2: 1/3, 3: 1/3, 4: 1/3"
  expect shown(rest.chances(0)) == "1: 5/9, 2: 5/18, 3: 1/6"
  expect outcomes(rest) == [[1, 1, 1, 1], [1, 1, 2], [1, 2, 1], [2, 1, 1], [2, 2], [3, 1]]
}

test "by weight, the lengths that are left share the chance, and one with no weight is ignored" {
  all = Splits.any_number(4, die, spread: weighted([(1, 5), (2, 3), (3, 0), (4, 1)]))
  rest = all.without([[4], [2, 2], [1, 1, 2]])
  expect "{rest.count}" == "3" and shown(rest.length_chances()) == "2: 3/4, 4: 1/4"
  expect shown(rest.chances(0)) == "1: 5/8, 3: 3/8"

  pairs = rest.without([[1, 1, 1, 1]])
  expect shown(pairs.length_chances()) == "2: 1/1" and pairs.chances(2).is_empty()
  expect outcomes(pairs) == [[1, 3], [3, 1]]
}

// Only the last value is out of bounds, so a search for a deal would first place all the others.
test "a long entry that isn't a split is ignored quickly" {
  size = 50_000
  count = tasks.isolated(limits: tasks.Limits { cpu: :total(5s) }, () => {
    all = Splits(10 * size + 3, List.filled(size, Part { min: 10, max: 11 }), interchangeable)
    all.without([List.filled(size - 1, 10) + [13]]).count
  })

  expect "{count}" == "1"
}
