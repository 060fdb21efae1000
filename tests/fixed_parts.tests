// Requests that have one value for each of a list of parts.

import ../splits { Nearest, Options, Part, Splits }
import ../support/against_model { check_parts }
import ../support/examples { all_different, both, die, interchangeable, shown }
import ../support/shapes { Shape, Shapes }

test "ordered parts agree with the model" (shapes: Shapes) {
  check_parts(shapes.map(shape => shape.part()), Options {})
}

test "distinct or interchangeable parts agree with the model" (shapes: Shapes) {
  for options in [all_different, interchangeable, both] {
    check_parts(shapes.map(shape => shape.part()), options)
  }
}

type FewParts = Int where 1 <= it <= 4

test "alike parts agree with the model" (shape: Shape, size: FewParts) {
  for options in [all_different, interchangeable, both] {
    check_parts(List.filled(size, shape.part()), options)
  }
}

test "two kinds of parts agree with the model, however they're interleaved" {
  kinds = [Part { min: 0, max: 4 }, Part { min: 1, max: 7, step: 2 }]
  parts = List.filled_by(4, _ => kinds[each(0, 1)])
  check_parts(parts, each(all_different, interchangeable, both))
}

test "three dice make 10 in 27 ways" { expect "{Splits(10, [die, die, die]).count}" == "27" }

test "three dice make 10 in 6 ways if their order doesn't matter, and 3 have no pair" {
  expect "{Splits(10, [die, die, die], interchangeable).count}" == "6"
  expect "{Splits(10, [die, die, die], both).count}" == "3"
  expect "{Splits(10, [die, die, die], all_different).count}" == "18"
}

test "a step counts from the minimum" {
  parts = [Part { min: 3, max: 15, step: 5 }]
  expect Splits(each(3, 8, 13), parts) succeeds
  expect Splits(each(5, 15), parts) fails :unreachable(_)
}

test "a list of no parts has one split, whose total is 0" {
  options = each(Options {}, all_different, interchangeable, both)
  splits = Splits(0, [], options)
  expect "{splits.count}" == "1" and shown(splits.length_chances()) == "0: 1/1"
  expect splits.distribution(0).is_empty()
  expect splits.without([List<Int>()]) fails :none_left
  expect Splits(5, [], options) fails :unreachable(Nearest { below: 0, above: none })
}
