// Worked examples of the spreads, and of exact chances.

import ../splits { Chance, Part, Splits }

const die = Part { min: 1, max: 6 }

fn shown(chances: [Chance]) -> Text {
  chances.map(line => "{line.value}: {line.probability}").join(", ")
}

test "by splits, a chance is the ways over the count" {
  splits = Splits.any_number(4, die)
  expect shown(splits.chances(0)) == "1: 1/2, 2: 1/4, 3: 1/8, 4: 1/8"
  expect shown(splits.length_chances()) == "1: 1/8, 2: 3/8, 3: 3/8, 4: 1/8"
  expect shown(Splits(10, [die, die, die]).length_chances()) == "3: 1/1"
}
