// Checks all that the package says about a small request against the model's list of its splits.

import big { Integer, Nat }
import ../methods/lengths { Lengths }
import ../methods/long { Long }
import ../model
import ../splits {
  Chance, Nearest, Options, OutOfBits, Part, Refusal, Share, Splits, bits_per_try, method_of,
  pools_of, progression_of, with_method,
}

pub fn check_parts(parts: [Part], options: Options) {
  all = model.all_splits(parts, options)
  for total in totals_around(all) { check_total(total, all, () => Splits(total, parts, options)) }
}

// Checks all that the package says about one total against `all`, the splits of every total.
pub fn check_total(total: Int, all: [List<Int>], make: fn() -> Splits fails Refusal) {
  valid = all.filter(split => exact_sum(split) == total)
  if valid.is_empty() {
    reached = all.filter_map(split => Int.of(exact_sum(split)))
    below = reached.filter(other => other < total).max()
    above = reached.filter(other => other > total).min()
    expect make() fails :unreachable(Nearest { below, above })
    return
  }

  check_splits(make(), valid)
}

pub fn check_splits(splits: Splits, valid: [List<Int>]) {
  expect splits.count.to_int() == valid.size
  expect splits.lengths() == tally(valid.map(split => split.size))
  check_every_pattern(splits, valid)
  check_distributions(splits, valid)
}

pub fn check_distributions(splits: Splits, valid: [List<Int>]) {
  drawn = model.split_chances(valid, splits.spread)
  expect splits.length_chances() == model.chances_by(drawn, split => split.size)

  longest = valid.map(split => split.size).max() else 0
  for position in 0..=longest {
    expected = tally(valid.filter_map(split => split.get(position)))
    expect splits.distribution(position) == expected
    expect splits.distribution(position, 1, 3) == expected.filter(line => 1 <= line.value <= 3)

    chances = model.chances_by(drawn, split => split.get(position))
    expect splits.chances(position) == chances
    expect splits.chances(position, 1, 3) == chances.filter(line => 1 <= line.value <= 3)
  }
}

// Returns every total that the splits reach, and some on either side.
pub fn totals_around(all: [List<Int>]) -> List<Int> {
  reached = all.map(split => split.sum())
  low = (reached.min() else 0) - 3
  List.filled_by((reached.max() else 0) + 4 - low, offset => low + offset)
}

pub fn exact_sum(split: [Int]) -> i128 { split.sum(value => i128(value)) }

pub fn tally(values: [Int]) -> List<Share> {
  var different = values.sorted()
  different.dedup()
  different.map(value => Share { value, ways: Integer.from_int(values.count(v => v == value)) })
}

// A request that's small enough for the model would never get a Long, so this gives it one.
pub fn as_long(splits: Splits, part: Part) -> Splits {
  allowed = Lengths { fewest: splits.fewest, most: splits.parts.size }.list()
    .filter(size => model.weight_of(size, splits.spread) > 0)
  with_method(splits, :long(Long(progression_of(part), allowed, splits.total)))
}

// The bits for one pick, or for one try.
data Bits { width: Int, pattern: Int }

// Gives each public draw just these bits. Returns the split that both of them drew, or none if both
// asked for more.
fn draw_with(splits: Splits, given: [Bits]) -> List<Int>? {
  var bytes = List<u8>(), words = Deque<u64>()
  for bits in given {
    bytes.extend(u64(bits.pattern).be_bytes().last_items(bits.width.ceil_div(8)))
    if bits.width > 0 { words.push_back(u64(bits.pattern)) }
  }

  by_bytes: List<Int>? = splits.draw_from(bytes) catch OutOfBits {} { none }
  by_words: List<Int>? = splits.draw(
    () => words.pop_front() else fail OutOfBits {}
  ) catch OutOfBits {} {
    none
  }

  expect by_bytes == by_words
  by_bytes
}

// Tries every pattern of bits, and expects each valid split as often as the spread says, and
// nothing else.
fn check_every_pattern(splits: Splits, valid: [List<Int>]) {
  if splits.spread is :by_splits or valid.all(split => split.size == valid[0].size) {
    check_enough_bytes(splits, check_tries(splits, [], bits_per_try(splits), valid))
  } else {
    check_picks(splits, valid)
  }
}

// Follows `start` with every pattern for one try, and expects each valid split equally often.
// Returns how many of them won.
fn check_tries(splits: Splits, start: [Bits], width: Int, valid: [List<Int>]) -> Int {
  var times = Map<List<Int>, Int>()
  for pattern in 0..1 << width {
    if draw_with(splits, start + [Bits { width, pattern }]) is some(split) {
      times.increment(split)
    }
  }

  expect times.keys().sorted() == valid.sorted()
  expect times.all((_, seen) => seen == method_of(splits).tickets_per_split().to_int())
  times.values().sum()
}

fn check_picks(splits: Splits, valid: [List<Int>]) {
  width = pools_of(splits).bits_per_pick()
  var picked = List<Int>(), odds_of_tries = List<(Int, Int)>()
  for pattern in 0..1 << width {
    at = pools_of(splits).pick(Nat.from_u64(u64(pattern))) else continue
    pool = pools_of(splits).all[at]
    own = valid.filter(split => split.size == pool.length)
    wins = check_tries(splits, [Bits { width, pattern }], pool.bits_per_try(), own)
    picked.push(own[0].size)
    odds_of_tries.push((wins, pool.bits_per_try()))
  }

  seen = tally(picked).map(line => {
    Chance {
      value: line.value,
      probability: model.fraction(line.ways, Integer.from_int(picked.size)),
    }
  })

  expect seen == model.chances_by(model.split_chances(valid, splits.spread), split => split.size)

  // Each stage gets 46 times what it uses on average, and runs out less than once in 2^65.
  for_picks = (46 << width).ceil_div(picked.size) * width.ceil_div(8)
  for_tries = splits.enough_bytes() - for_picks
  expect seldom_runs_out(for_picks, picked.size, width, 65)
  expect odds_of_tries.all(
    ((wins, bits)) => bits == 0 or seldom_runs_out(for_tries, wins, bits, 65)
  )
  expect for_tries
    == odds_of_tries.map(((wins, bits)) => (46 << bits).ceil_div(wins) * bits.ceil_div(8)).max()
}

// Of the 2^(bits * tries) ways to fill the tries, fewer than one in 2^exponent lose them all.
fn seldom_runs_out(bytes: Int, wins: Int, bits: Int, exponent: Int) -> Bool {
  tries = bytes / bits.ceil_div(8)
  all_lost = Nat.from_u64(u64((1 << bits) - wins)).pow(tries)
  all_lost.shl(exponent).compare(Nat.from_u64(1).shl(bits * tries)) < 0
}

// `wins` is how many patterns of bits were seen to give a split.
fn check_enough_bytes(splits: Splits, wins: Int) {
  bits = bits_per_try(splits)
  if bits == 0 {
    expect splits.enough_bytes() == 0
    return
  }

  expect seldom_runs_out(splits.enough_bytes(), wins, bits, 64)

  // Nor does it ask for more than it means to, which is 45 times what an average draw uses.
  expect splits.enough_bytes() == (45 << bits).ceil_div(wins) * bits.ceil_div(8)
}
