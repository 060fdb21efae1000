import ../model
import ../splits { Part }

type Many = Int where 0 <= it <= 40
type Height = Int where 0 <= it <= 9
type Depth = Int where 0 <= it <= 200

test "a row has the model's counts, made directly or from the last" (
  most: Many,
  height: Height,
  depth: Depth,
) {
  tails = model.count_tails(List.filled(most, Part { min: 0, max: height }))
  var grown = Row(0, height, depth + most)
  for size in 0..=most {
    direct = Row(size, height, depth)
    for sum in -2..=size * height + 2 {
      if depth < sum < size * height - depth { continue }
      expected = tails[most - size].get(sum) else Integer.from_int(0)
      expect direct.ways(sum) == expected and grown.ways(sum) == expected
    }

    if size < most { grown = grown.next(depth + most - size - 1) }
  }
}

test "a row's digits take no more than most_bytes" (size: Many, height: Height, depth: Depth) {
  tall = height << each(0, 40)
  bits = Row(size + 1, tall, depth).counts.sum(count => count.magnitude.bit_length() - 1)
  expect F64(bits) / 8.0 <= most_bytes(size + 1, tall, depth)
}
