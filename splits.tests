import ./model

// Parts that are small enough for the model, and close enough to overlap.
type Low = Int where -3 <= it <= 4
type Spread = Int where 0 <= it <= 7
type Step = Int where 1 <= it <= 4
data Shape { low: Low, spread: Spread, step: Step }
type Shapes = List<Shape> where it.size <= 4

fn Shape.part(self) -> Part { Part { min: @low, max: @low + @spread, step: @step } }

// Returns every total that the splits reach, and some on either side.
fn totals_around(all: [List<Int>]) -> List<Int> {
  reached = all.map(split => split.sum())
  low = (reached.min() else 0) - 3
  List.filled_by((reached.max() else 0) + 4 - low, offset => low + offset)
}

// Checks all that the package says about one total against `all`, the splits of every total.
fn check_total(total: Int, all: [List<Int>], make: fn() -> Splits fails Refusal) {
  valid = all.filter(split => split.sum() == total)
  if valid.is_empty() {
    reached = all.map(split => split.sum())
    below = reached.filter(other => other < total).max()
    above = reached.filter(other => other > total).min()
    expect make() fails :unreachable(Nearest { below, above })
    return
  }

  splits = make()
  expect splits.count.to_int() == valid.size
}

test "ordered parts agree with the model" (shapes: Shapes) {
  parts = shapes.map(shape => shape.part())
  all = model.all_splits(parts)
  for total in totals_around(all) { check_total(total, all, () => Splits(total, parts)) }
}

test "three dice make 10 in 27 ways" {
  expect "{Splits(10, List.filled(3, Part { min: 1, max: 6 })).count}" == "27"
}

test "a step counts from the minimum" {
  parts = [Part { min: 3, max: 15, step: 5 }]
  expect Splits(each(3, 8, 13), parts) succeeds
  expect Splits(each(5, 15), parts) fails :unreachable(_)
}

test "a part that makes no sense is refused" {
  bad = each(Part { min: 2, max: 1 }, Part { min: 1, max: 2, step: each(0, -1) })
  expect Splits(2, [Part { min: 1, max: 1 }, bad]) fails :bad_part(1)
}

const any_int = Part { min: Int.min_value(), max: Int.max_value() }

test "parts may span every Int" {
  expect "{Splits(-1, [any_int, any_int]).count}" == "18446744073709551616"
  expect "{Splits(Int.max_value(), [any_int, any_int]).count}" == "9223372036854775808"
}

test "the nearest totals can be far away" {
  parts = [Part { min: 0, max: 1_000_000 }, Part { min: 0, max: 1 << 62, step: 1 << 40 }]
  around_the_gap = Nearest { below: 1_000_000, above: 1 << 40 }
  expect Splits(1 << 39, parts) fails :unreachable(around_the_gap)
  expect Splits(Int.min_value(), parts) fails :unreachable(Nearest { below: none, above: 0 })
}

test "a total that doesn't fit in an Int isn't offered" {
  parts = List.filled(2, Part { min: Int.max_value() - 1, max: Int.max_value() })
  expect Splits(0, parts) fails :unreachable(Nearest { below: none, above: none })
}

fn message(below: Int?, above: Int?) -> Text { "{Refusal.unreachable(Nearest { below, above })}" }

test message {
  5, 10      => "no split has that total: the nearest are 5 and 10"
  5, none    => "no split has that total: the nearest is 5"
  none, 10   => "no split has that total: the nearest is 10"
  none, none => "no split has that total, or any other"
}
