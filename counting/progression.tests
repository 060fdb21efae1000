type Start = Int where -20 <= it <= 20
type Step = Int where 1 <= it <= 12

test "an intersection has the values that are in both" (a: Start, b: Start, s: Step, t: Step) {
  one = Progression(a, a + each(0, 15, 150), s)
  other = Progression(b, b + each(0, 15, 150), t)
  common = one.values().filter(value => other.values().has(value))
  expect (one.intersection(other)?.values() else []) == common
}

test "has_all agrees with a look at every value" (a: Start, b: Start, s: Step, t: Step) {
  one = Progression(a, a + each(0, 15, 150), s)
  other = Progression(b, b + each(0, 15, 150), t)
  expect one.has_all(other) == other.values().all(value => one.values().has(value))
}

test "the largest steps can be intersected" {
  step = i128(Int.max_value())
  one = Progression(-step, step, step)
  other = Progression(1, step, step - 1)
  expect one.intersection(other) == Progression(step, step, 1)
}
