type Many = Int where 1 <= it <= 80
type Height = Int where 1 <= it <= 9

// Giving up any sooner would slow the draws of a request that fits.
test "preparing gives up just when the series don't fit" (size: Many, height: Height) {
  tall = height << each(0, 40)
  parts = List.filled(size, Progression(0, tall, 1))
  total = size * tall / 2
  bytes = F64(Ordered(parts, [size], total).uncapped.sum(series => series.bytes()))
  expect prepare(parts, [size], total, bytes, size) is not none
  expect prepare(parts, [size], total, bytes - 1.0, size) is none
}

test "preparing gives up on too many series only if they aren't tables" {
  expect prepare(List.filled(9, Progression(1, 6, 1)), [9], 30, F64.infinity(), 3) is not none

  wide = List.filled(9, Progression(1, 1 << 40, 1))
  expect prepare(wide, [9], 1 << 41, F64.infinity(), 9) is not none
  expect prepare(wide, [9], 1 << 41, F64.infinity(), 8) is none
}
