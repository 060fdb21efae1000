// Gives small requests the methods that only large ones would get, and compares those with the
// model.

import random
import ../counting/progression { Progression }
import ../counting/work
import ../methods/choose
import ../methods/crowded { Crowded }
import ../methods/distinct { Distinct }
import ../methods/method { Method }
import ../methods/overlapping { Overlapping }
import ../model
import ../splits { Options, Part, Splits, progression_of, with_method }
import ../support/against_model { as_long, check_splits, check_total, totals_around }
import ../support/examples { all_different, both, interchangeable }
import ../support/shapes { Length, Shape, Shapes }

// Checks each total of these parts, by the method that `make` gives it.
fn check_method(parts: [Part], options: Options, make: fn([Progression], Int) -> Method) {
  all = model.all_splits(parts, options)
  for total in totals_around(all) {
    valid = all.filter(split => split.sum() == total)
    chosen = make(parts.map(progression_of), total)
    expect chosen.count().to_int() == valid.size
    if valid.is_empty() { continue }
    check_splits(with_method(Splits(total, parts, options), chosen), valid)
  }
}

test "counting distinct parts by their ties agrees with the model" (shapes: Shapes) {
  parts = shapes.map(shape => shape.part())
  check_method(parts, all_different, (values, total) => :distinct(Distinct(values, total)))
}

type ThreeShapes = List<Shape> where 1 <= it.size <= 3

test "keeping one kind of distinct parts apart agrees with the model" (
  shapes: ThreeShapes,
  seed: u64,
) {
  var rng = random.new(seed), parts = shapes.map(shape => shape.part())
  parts.grow_by(1 + rng.below(4 - parts.size), copy parts[0])
  rng.shuffle(edit parts)
  check_method(parts, all_different, (values, total) => {
    plain = Distinct(values, total)
    if Method.distinct(plain).count().is_zero() { return :distinct(plain) }
    :distinct(plain.grouped() else panic("two parts are alike"))
  })
}

test "counting interchangeable parts by their layouts agrees with the model" (shapes: Shapes) {
  parts = shapes.map(shape => shape.part())
  for options in [interchangeable, both] {
    check_method(parts, options, (values, total) => {
      :overlapping(Overlapping(values, options.is_distinct, total))
    })
  }
}

test "numbering the splits of crowded parts agrees with the model" (shapes: Shapes) {
  parts = shapes.map(shape => shape.part())
  for options in [all_different, interchangeable, both] {
    check_method(parts, options, (values, total) => {
      counter = choose.method_for(values, [values.size], options, total)
      if counter.count().is_zero() { return counter }
      :crowded(counter, Crowded(values, options, total, work.unlimited))
    })
  }
}

test "the method for long splits agrees with the model" (shape: Shape, a: Length, b: Length) {
  (part, fewest, most) = (shape.part(), min(a, b), max(a, b))
  all = model.all_lengths(part, Options {}, fewest, most)
  for total in totals_around(all) {
    check_total(total, all, () => {
      as_long(Splits.any_number(total, part, Options {}, fewest, most), part)
    })
  }
}
