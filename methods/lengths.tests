type First = Int where -300 <= it <= 300
type Step = Int where 1 <= it <= 200
type Gaps = Int where 0 <= it <= 30
type Length = Int where 0 <= it <= 40
type Near = Int where -3_000 <= it <= 3_000

test "searching the lengths agrees with a look at each one" (
  first: First,
  step: Step,
  gaps: Gaps,
  a: Length,
  b: Length,
  near: Near,
) {
  values = Progression(first, first + step * gaps, step)
  lengths = Lengths { fewest: min(a, b), most: max(a, b) }
  is_distinct = each(false, true)
  for from in near..near + 30 {
    for to in [from, from + 1, from + 7] {
      reaching = List.filled_by(lengths.most + 1, size => size).filter(size => {
        totals = Group { values, size, is_distinct }.totals()
        size >= lengths.fewest and totals?.between(from, to) is not none
      })

      expect lengths.reaches(values, is_distinct, from, to) == not reaching.is_empty()
      if from == to {
        expect lengths.longest(values, is_distinct, from) == reaching.last()
      }
    }
  }
}

// Each part is 1 more than a multiple of a billion, so only the number of parts sets the remainder.
test "one length in a billion can be the only one that reaches a total" {
  values = Progression(1, Int.max_value(), 1_000_000_000)
  total = 7_000_000_000 + 600_000_000
  expect Lengths { fewest: 1, most: 1_000_000_000 }.longest(values, false, total) == 600_000_000
  expect Lengths { fewest: 1, most: 599_999_999 }.longest(values, false, total) is none
}

test "the largest lengths, values and ranges don't overflow" {
  values = Progression(Int.min_value(), Int.max_value(), each(1, 3, Int.max_value()))
  lengths = Lengths { fewest: 0, most: Size.largest() }
  expect lengths.reaches(values, each(false, true), Int.min_value(), Int.max_value())
}
