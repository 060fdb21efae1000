type Many = Int where 1 <= it <= 80
type Height = Int where 1 <= it <= 9

// Giving up any sooner would slow the draws of a request that fits.
test "preparing gives up just when the series don't fit" (size: Many, height: Height) {
  tall = height << each(0, 40)
  parts = List.filled(size, Progression(0, tall, 1))
  total = size * tall / 2
  bytes = F64(Ordered(parts, [size], total).uncapped.sum(series => series.bytes()))
  expect prepare(parts, [size], total, bytes) is not none
  expect prepare(parts, [size], total, bytes - 1.0) is none
}
