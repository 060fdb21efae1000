import ../model
import ../splits { Part }

type Many = Int where 0 <= it <= 40
type Height = Int where 0 <= it <= 9
type Depth = Int where 0 <= it <= 200

test "a row has the model's counts, made directly or from the last" (
  most: Many,
  height: Height,
  depth: Depth,
) {
  tails = model.count_tails(List.filled(most, Part { min: 0, max: height }))
  var grown = Row(0, height, depth + most)
  for size in 0..=most {
    direct = Row(size, height, depth)
    for sum in -2..=size * height + 2 {
      if depth < sum < size * height - depth { continue }
      expected = tails[most - size].get(sum) else Integer.from_int(0)
      expect direct.ways(sum) == expected and grown.ways(sum) == expected
    }

    if size < most { grown = grown.next(depth + most - size - 1) }
  }
}

test "a row's digits take no more than most_bytes" (size: Many, height: Height, depth: Depth) {
  tall = height << each(0, 40)
  bits = Row(size + 1, tall, depth).counts.sum(count => count.magnitude.bit_length() - 1)
  expect F64(bits) / 8.0 <= most_bytes(size + 1, tall, depth)
}

test "the formula and a part of a row have the model's counts" (
  size: Many,
  height: Height,
  a: Depth,
  b: Depth,
) {
  counts = model.count_tails(List.filled(size, Part { min: 0, max: height }))[0]
  ends = [a, b].map(end => end % (size * height + 1)).sorted()
  (shallowest, depth) = depths_of(size, height, ends[0], ends[1])
  rows = [Row.between(size, height, ends[0], ends[1]), Row(size, height, depth, shallowest)]
  for sum in ends[0]..=ends[1] {
    expect rows.all(part => part.ways(sum) == counts.get(sum))
    if size > 0 {
      expect by_formula(size, height, sum, size - 1) == counts.get(sum)
    }
  }

  up_to = counts.filter_map((sum, ways) => if sum <= a { ways } else { none })
  expect ways_up_to(size, height, a) == integers.sum(up_to)
}

test "a few counts from deep in a row are found without the rest" {
  deep = Row.between(3, 1 << 50, 1 << 40, (1 << 40) + 1)
  expect deep.ways(1 << 40).to_i128() == (i128(1 << 40) + 1) * ((1 << 40) + 2) / 2
  expect Row(40, 9, 150, shallowest: 140).counts.size <= 13
}
