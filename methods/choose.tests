import ../support/examples { all_different, both, interchangeable }

fn alike(size: Size, highest: Int) -> List<Progression> {
  List.filled(size, Progression(1, highest, 1))
}

fn chosen(parts: [Progression], options: Options, total: Int) -> Method {
  method_for(parts, [parts.size], options, total)
}

test "ordered parts that may be equal get a Long only if they're alike and too many" {
  expect chosen(alike(3, 6), Options {}, 10) is :ordered(_)
  expect chosen(alike(3, 6) + alike(1, 8), Options {}, 10) is :ordered(_)
  expect chosen(alike(3_000, 6), Options {}, 10_500) is :long(_)
}

test "distinct or interchangeable parts are swept if they differ and are small" {
  options = each(all_different, interchangeable, both)
  expect chosen(alike(3, 6), options, 10) is :alike(_)
  expect chosen(alike(3, 6) + alike(1, 8), options, 12) is :sweep(_)
}

test "wide parts that differ are drawn by tries, unless a crowd would make those lose" {
  wide = alike(1, 1 << 40) + alike(1, 1 << 41)
  expect chosen(wide, all_different, 1 << 40) is :distinct(_)
  expect chosen(wide, each(interchangeable, both), 1 << 40) is :overlapping(_)
  expect chosen(alike(50, 2) + wide, interchangeable, 1 << 40) is :crowded(_, _)
}

test "lengths are cut into batches only if they're far apart" {
  expect method_for(alike(12, 6), [2, 12], Options {}, 12) is :batches(_)
  expect method_for(alike(12, 6), [11, 12], Options {}, 12) is :ordered(_)
}

type Many = Int where 1 <= it <= 80
type Height = Int where 1 <= it <= 9

// Giving up any sooner would slow the draws of a request that fits.
test "an Ordered is given up just when its series don't fit" (size: Many, height: Height) {
  tall = height << each(0, 40)
  parts = List.filled(size, Progression(0, tall, 1))
  total = size * tall / 2
  bytes = F64(ordered.bytes_of(Ordered(parts, [size], total)))
  expect ordered_if_it_fits(parts, [size], total, bytes) is not none
  expect ordered_if_it_fits(parts, [size], total, bytes - 1.0) is none
}

test "an Ordered is given up for too many series only if they aren't tables" {
  plenty = F64.max_value()
  expect ordered_if_it_fits(alike(300, 6), [300], 1_000, plenty) is not none
  expect ordered_if_it_fits(alike(100, 1 << 40), [100], 1 << 41, plenty) is not none
  expect ordered_if_it_fits(alike(101, 1 << 40), [101], 1 << 41, plenty) is none
}
