// Breaks a whole number into random parts, with every valid split equally likely, or with a chosen
// chance for each number of parts.

pub module

import big { Integer, Nat }
import ./counting/fraction
import ./counting/group { Group }
import ./counting/progression { Progression }
import ./counting/sums
import ./methods/choose
import ./methods/lengths { Lengths, is_endless }
import ./methods/matching
import ./methods/method { Method }
import ./methods/options
import ./methods/share { Scales, Tally }
import ./methods/totals
import ./nearest
import ./odds { Risk }
import ./pools { Pool, Pools }
import ./spread as spreads

// What one part may be: `min`, `min + step`, `min + 2 * step` and so on, up to at most `max`.
pub data Part { min: Int, max: Int, step: Int = 1 }

// Has `is_interchangeable` and `is_distinct`, which are both false by default.
pub type Options = options.Options

// How likely each number of parts is: `:by_splits`, `:evenly` or `:by_weight(weights)`.
pub type Spread = spreads.Spread

// A `length`, and its `weight`.
pub type Weight = spreads.Weight

// What's wrong with some weights: `:negative(length)`, `:repeated(length)` or `:none_allowed`.
pub type BadWeights = spreads.BadWeights

// A `value`, and the number of `ways`: the splits in which some part has that value.
pub type Share = share.Share

// A `numerator` and a `denominator`, which are each a `big.Integer`. It prints as in "1/4".
pub type Fraction = fraction.Fraction

// A value or a length, and the exact probability that a draw has it, in lowest terms.
pub data Chance { value: Int, probability: Fraction }

// The nearest totals that can be reached, as `below` and `above`. Each is none if there isn't one.
pub type Nearest = nearest.Nearest

pub type Refusal =
  // The part at this position has a `min` above its `max`, or a `step` below 1.
  | bad_part(Int)
  // `fewest` is above `most`.
  | bad_lengths
  // Parts that can add up to 0 could be added without end, so their number needs a `most`.
  // A request by weight never does, since its list ends.
  | needs_most
  | bad_weights(BadWeights)
  | unreachable(Nearest)
  // `without` would leave out every split.
  | none_left

Refusal is Shown {
  fn text(self) -> Text {
    match self {
      :bad_part(position) => "part {position} needs min <= max and step >= 1"
      :bad_lengths => "the number of parts needs fewest <= most"
      :needs_most => "these parts can add up to 0, so their number needs a `most`"
      :bad_weights(problem) => "{problem}"
      :unreachable(nearby) => match (nearby.below, nearby.above) {
        (some(below), some(above)) => "no split has that total: the nearest are {below} and {above}"
        (some(only), none) | (none, some(only)) => "no split has that total: the nearest is {only}"
        (none, none) => "no split has that total, or any other"
      }
      :none_left => "no split would remain if those were left out"
    }
  }
}

pub data OutOfBits {}

OutOfBits is Shown {
  fn text(self) -> Text { "the random bytes ran out before a split was drawn" }
}

// All the valid splits of one total. There's at least one. Make this once, and draw from it often.
pub type Splits {
  pub readonly total: Int,
  // A split has a value for at least the first `fewest` of these parts, and at most all of them.
  // By weight, its length also has a weight above 0.
  pub readonly parts: List<Part>,
  pub readonly fewest: Size,
  pub readonly options: Options,
  pub readonly spread: Spread,
  // Exactly how many valid splits there are.
  pub readonly count: Integer,
  // This can take a gigabyte, so copies of a request share it.
  method: Frozen<Method>,
  pools: Pools,
  // The method still counts and draws these, but `count` and the pools' counts don't include them.
  left_out: Set<List<Int>> = Set(),
}
  claim @parts.all(part => part.makes_sense())
  claim @pools.follow(@spread)
  claim if @spread is :by_splits { @pools.all.all(pool => pool.count.value() == @count.value()) }

// Returns the splits of `total` that have one value for each of `parts`.
pub fn Splits.new(total: Int, parts: [Part], options: Options = Options {}) -> Splits
    fails Refusal {
  claim if succeeds {
    result.total == total and result.parts == parts and result.options == options
  }

  claim if succeeds { result.fewest == parts.size and result.count.value() != 0 }
  claim if succeeds { result.spread is :by_splits }

  // If every part makes sense, only the total can be refused.
  claim if parts.all(part => part.makes_sense()) {
    succeeds or fails :unreachable(_)
  } else {
    fails :bad_part(position) and 0 <= position < parts.size and not parts[position].makes_sense()
  }

  values = progressions(parts)
  (lowest, highest) = totals.extremes(values, options.is_distinct)
    else fail :unreachable(Nearest { below: none, above: none })
  candidates = Progression(lowest, highest, sums.unit_of(values))
  if candidates.has(total) {
    splits = prepare(total, parts, [parts.size], parts.size, options, :by_splits)
    if not splits.count.is_zero() { return splits }
  }

  fail :unreachable(nearest.search(total, candidates, (from, to) => {
    from == lowest or to == highest or totals.reaches(values, options.is_distinct, from, to)
  }))
}

// Returns the splits of `total` into any number of parts like `part`, from `fewest` to `most`.
// `spread` says how likely each number is. Splits of the same length are always equally likely.
pub fn Splits.any_number(
  total: Int,
  part: Part,
  options: Options = Options {},
  fewest: Size = 1,
  most: Size? = none,
  spread: Spread = :by_splits,
) -> Splits fails Refusal {
  claim if succeeds {
    result.total == total and result.options == options and result.spread == spread
  }

  claim if succeeds {
    result.fewest == fewest and result.parts.all(each => each == part)
  }

  claim if succeeds and most is some(limit) { result.parts.size <= limit }

  // Each of the other refusals comes exactly when its comment says.
  claim (fails :bad_part(_)) == not part.makes_sense()
  claim (fails :bad_lengths) == (part.makes_sense() and most is some(limit) and limit < fewest)
  claim (fails :needs_most)
    == (most is none
      and not options.is_distinct
      and part.spans_zero()
      and spread is not :by_weight(_))
  claim (fails :bad_weights(_))
    == (part.makes_sense()
      and fewest <= (most else Size.largest())
      and spread is :by_weight(weights)
      and not spreads.are_good(weights, fewest, most else Size.largest()))

  values = progressions([part])[0]
  is_distinct = options.is_distinct
  if most is some(limit) and limit < fewest { fail :bad_lengths }

  allowed = Lengths { fewest, most: most else Size.largest() }
  lengths = if spread is :by_weight(weights) {
    listed = spreads.allowed_lengths(weights, allowed.fewest, allowed.most) catch problem {
      fail :bad_weights(problem)
    }

    those_that_reach(listed, values, is_distinct, total)
  } else {
    if most is none and is_endless(values, is_distinct) { fail :needs_most }
    up_to_longest(allowed, values, is_distinct, total)
  }

  prepare(total, List.filled(lengths[lengths.size - 1], part), lengths, fewest, options, spread)
}

// Draws one split. Each call of `next_bits` has to return 64 random bits, as in
// `splits.draw(() => rng.next())`. It's called until a split turns up, so a source that's stuck on
// one value may be called forever.
pub fn Splits.draw<E>(self, next_bits: fn() -> u64 fails E) -> List<Int> fails E {
  claim if succeeds { @is_valid(result) and @recognizes(result) }

  // Each pick and each try gets the next words that no other has had, and enough of them.
  claim before Pools.pick(_, bits) {
    Splits.try_once never called
      and is_next_words(bits, Pools.pick.calls.size * @per_pick(64), @per_pick(64))
  }

  claim before Splits.try_once(_, at, bits) {
    start = Pools.pick.calls.size * @per_pick(64) + Splits.try_once.calls.size * @per_try(at, 64)
    is_next_words(bits, start, @per_try(at, 64))
  }

  // The first pick that wins sets the pool for every try, and the first try that wins is the
  // answer.
  claim before Pools.pick(_, _) { @picked() is none }
  claim before Splits.try_once(_, at, _) { @picked() == at and has_only_lost() }
  claim if succeeds {
    last Splits.try_once returned some(values) and values == result
  }

  var picked = @only_pool()
  while picked is none {
    invariant words_taken().size == Pools.pick.calls.size * @per_pick(64)

    picked = @pools.pick(take_bits(@pools.bits_per_pick(), next_bits))
  }

  at = picked else panic("the loop has ended")
  loop {
    invariant words_taken().size
      == Pools.pick.calls.size * @per_pick(64) + Splits.try_once.calls.size * @per_try(at, 64)

    bits = take_bits(@pools.all[at].bits_per_try(), next_bits)
    if @try_once(at, bits) is some(values) { return values }
  }
}

// Draws one split from the start of these random bytes, and fails if they run out. No split is
// likelier than another to be lost that way, except that evenly or by weight, one length may be.
// `enough_bytes` says how many to pass.
pub fn Splits.draw_from(self, bytes: [u8]) -> List<Int> fails OutOfBits {
  claim if succeeds { @is_valid(result) and @recognizes(result) }

  // Each pick and each try gets the next bytes that no other has had, and enough of them.
  claim before Pools.pick(_, bits) {
    Splits.try_once never called
      and is_next_bytes(bits, bytes, Pools.pick.calls.size * @per_pick(8), @per_pick(8))
  }

  claim before Splits.try_once(_, at, bits) {
    start = Pools.pick.calls.size * @per_pick(8) + Splits.try_once.calls.size * @per_try(at, 8)
    is_next_bytes(bits, bytes, start, @per_try(at, 8))
  }

  // The first pick that wins sets the pool for every try, and the first try that wins is the
  // answer.
  claim before Pools.pick(_, _) { @picked() is none }
  claim before Splits.try_once(_, at, _) { @picked() == at and has_only_lost() }
  claim if succeeds {
    last Splits.try_once returned some(values) and values == result
  }

  // The draw fails only once every whole pick has lost, or every whole try after the pick.
  claim if fails { has_only_lost() }
  claim if fails and @picked() is none { bytes.size < (Pools.pick.calls.size + 1) * @per_pick(8) }
  claim if fails and @picked() is some(at) {
    used = Pools.pick.calls.size * @per_pick(8) + Splits.try_once.calls.size * @per_try(at, 8)
    used <= bytes.size < used + @per_try(at, 8)
  }

  var rest = bytes, picked = @only_pool()
  while picked is none {
    invariant rest == bytes[Pools.pick.calls.size * @per_pick(8)..]

    size = @pools.bits_per_pick().ceil_div(8)
    if rest.size < size { fail OutOfBits {} }
    picked = @pools.pick(Nat.from_bytes(rest[..size]))
    rest = rest[size..]
  }

  at = picked else panic("the loop has ended")
  size = @pools.all[at].bits_per_try().ceil_div(8)
  spec start = Pools.pick.calls.size * @per_pick(8)
  prove @picked() == at and size == @per_try(at, 8)
  while rest.size >= size {
    invariant rest == bytes[start + Splits.try_once.calls.size * size..]

    if @try_once(at, Nat.from_bytes(rest[..size])) is some(values) { return values }
    rest = rest[size..]
  }

  fail OutOfBits {}
}

// With this many random bytes, `draw_from` fails less than once in 2^64 calls. This panics if tries
// win so seldom that the number doesn't fit in an Int.
pub fn Splits.enough_bytes(self) -> Int {
  // With one pool, the tries have all the bytes and all the risk.
  claim if @pools.all is [only] { is_enough(result, @winners(only), only.bits_per_try(), 64) }

  // Otherwise the picks overrun their share less than once in 2^65, and whichever pool is picked,
  // its tries overrun the rest no more often.
  spec share = @bytes_to_pick()

  claim if @pools.all.size != 1 {
    is_enough(share, @pools.total_weight.value(), @pools.bits_per_pick(), 65)
      and every pool in @pools.all {
        is_enough(result - share, @winners(pool), pool.bits_per_try(), 65)
      }
  }

  if @pools.all is [only] { return @bytes_to_try(only, :whole) }
  most = @pools.all.map(pool => @bytes_to_try(pool, :half)).max() else panic("there's a split")
  @bytes_to_pick() + most
}

// Returns each value that the part at `position` can have, in ascending order, with the number of
// splits that give it that value. For its probability, see `chances`. The list is empty if no split
// has a part there. If parts are interchangeable, position 0 is the smallest. If their number is
// free, the splits that are too short for the position aren't counted.
//
// If a part has too many values to list, ask for just those from `from` to `to`.
pub fn Splits.distribution(
  self,
  position: Size,
  from: Int = Int.min_value(),
  to: Int = Int.max_value(),
) -> List<Share> {
  if position < @parts.size { @shares(position, from, to, Scales {}) } else { [] }
}

// Returns each number of parts that a split can have, in ascending order, with how many splits do.
pub fn Splits.lengths(self) -> List<Share> {
  @less_left_out(@method.lengths(), Scales {}, split => split.size)
}

// Returns the same values as `distribution`, each with the chance that a draw has it at `position`.
// With no range, these add up to the chance that a split is long enough to have that position.
pub fn Splits.chances(
  self,
  position: Size,
  from: Int = Int.min_value(),
  to: Int = Int.max_value(),
) -> List<Chance> {
  if position >= @parts.size { return [] }
  (scales, whole) = @pools.split_chances(position)
  @shares(position, from, to, scales).map(line => chance_of(line.value, line.ways, whole))
}

// Returns the same lengths as `lengths`, each with the chance that a draw has that many parts.
pub fn Splits.length_chances(self) -> List<Chance> {
  if @spread is :by_splits {
    return @lengths().map(line => chance_of(line.value, line.ways, @count))
  }

  @pools.all.map(pool => {
    length = pool.length else panic("each length has its own pool")
    chance_of(length, Integer.from_int(pool.weight), @pools.total_weight)
  })
}

// Returns the same request, except that the splits in `used` are no longer valid. An entry that
// isn't one of its splits is ignored. If parts are interchangeable, an entry's values may be in any
// order. This request is unchanged, and the two share what was prepared.
pub fn Splits.without(take self, used: [List<Int>]) -> Splits fails Refusal {
  claim if succeeds {
    identical(result, Splits {
      ..old self,
      count: result.count,
      pools: result.pools,
      left_out: result.left_out,
    })
  }

  // Just the entries that are splits are left out, along with those that already were.
  claim if succeeds {
    every split: List<Int> {
      result.left_out.has(split)
        == ((old @left_out).has(split)
          or ((old self).recognizes(split)
            and used.any(entry => (old @options).arrange(entry) == split)))
    }
  }

  // Every draw is recognized, so with these, no entry can get past by seeming not to be a split.
  claim if succeeds {
    every split: List<Int> { result.recognizes(split) == (old self).recognizes(split) }
  }

  claim if succeeds {
    every split: List<Int> {
      if (old self).recognizes(split) and not result.left_out.has(split) {
        is_new(split, used, old @options)
      }
    }
  }

  // Each of them comes off the count once.
  claim if succeeds {
    result.count.value() + result.left_out.size == (old @count).value() + (old @left_out).size
  }

  claim if succeeds { result.count.value() != 0 } else { fails :none_left }
  claim if used.size < (old @count).value() { succeeds }

  var lengths = List<Int>()
  for entry in used {
    split = @options.arrange(entry)
    if @recognizes(split) and @left_out.add(split) { lengths.push(split.size) }
  }

  @count = @count.sub_int(lengths.size)
  if @count.is_zero() { fail :none_left }
  @pools = @pools.without(lengths)
  self
}

// The public calls end here. These helpers prepare a request.

fn progressions(parts: [Part]) -> List<Progression> fails Refusal {
  if parts.find_where(part => part.min > part.max or part.step < 1) is some(position) {
    fail :bad_part(position)
  }

  parts.map(part => part.values())
}

fn Part.values(self) -> Progression {
  // What's counted is what the caller allowed, no more and no less.
  claim every value: Int { result.has(value) == @allows(value) }

  Progression(@min, @max, @step)
}

const any_total = Progression(Int.min_value(), Int.max_value(), 1)

// Lists the allowed lengths, up to the longest that reaches the total.
fn up_to_longest(allowed: Lengths, values: Progression, is_distinct: Bool, total: Int) -> List<Size>
    fails Refusal {
  longest = allowed.longest(values, is_distinct, total)
    else fail :unreachable(nearest.search(total, any_total, (from, to) => {
      allowed.reaches(values, is_distinct, from, to)
    }))

  Lengths { ..allowed, most: longest }.list()
}

fn those_that_reach(
  allowed: [Size],
  values: Progression,
  is_distinct: Bool,
  total: Int,
) -> List<Size> fails Refusal {
  reaching = allowed.filter(size => Group { values, size, is_distinct }.reaches(total, total))
  if reaching.is_empty() {
    fail :unreachable(nearest.search(total, any_total, (from, to) => {
      allowed.any(size => Group { values, size, is_distinct }.reaches(from, to))
    }))
  }

  reaching
}

// The result has no splits if the total is out of reach.
fn prepare(
  total: Int,
  parts: [Part],
  lengths: [Size],
  fewest: Size,
  options: Options,
  spread: Spread,
) -> Splits {
  proved require parts.all(part => part.makes_sense())
  claim result.total == total and result.parts == parts
  claim result.fewest == fewest and result.options == options and result.spread == spread

  chosen = choose.method_for(parts.map(part => part.values()), lengths, options, total)
  Splits {
    total,
    parts,
    fewest,
    options,
    spread,
    count: chosen.count(),
    pools: Pools(chosen, spread),
    method: Frozen.of(chosen),
  }
}

// These draw a split, and check it.

// If there's no choice of pool, no bits are spent on it.
fn Splits.only_pool(self) -> Size? {
  if @pools.all.size == 1 { 0 } else { none }
}

// Takes enough whole words for this many bits.
fn take_bits<E>(bits: Int, next_bits: fn() -> u64 fails E) -> Nat fails E {
  spec start = words_taken().size
  var words = List<u64>()
  for taken in 0..bits.ceil_div(64) {
    invariant words_taken().size == start + taken and words == words_taken()[start..]

    words.push(take_word(next_bits))
  }

  Nat.from_limbs(words)
}

// A claim can't name a closure's calls, so `draw` makes them all through this.
fn take_word<E>(next_bits: fn() -> u64 fails E) -> u64 fails E { next_bits() }

// A number that's too large is thrown away, since folding it into range would favor some splits.
// So is a ticket for a split that's left out.
fn Splits.try_once(self, at: Size, bits: Nat) -> List<Int>? {
  require at < @pools.all.size
  claim if result is some(values) { @is_valid(values) and @recognizes(values) }

  // The ticket is the lowest bits as they are, counted from the pool's first, and the try wins
  // exactly when its method gives a split that isn't left out.
  spec tried = @pools.all[at]
  spec number = bits.value() % big.power(2, tried.bits_per_try())

  claim before Method.redeem(_, offered) {
    offered.value() - tried.first_ticket.value() == number < tried.tickets.value()
  }

  claim if number < tried.tickets.value() { Method.redeem called }
  claim if result is not none { Method.redeem returned some(_) }
  claim if last Method.redeem returned some(won) {
    split = @options.arrange(won.map(value => Int(value)))
    if @left_out.has(split) { result is none } else { result == split }
  }

  claim if result is some(values) and tried.length is some(length) { values.size == length }

  pool = @pools.all[at]
  var ticket = bits.low_bits(pool.bits_per_try()).to_integer()
  if ticket.compare(pool.tickets) >= 0 { return none }
  if not pool.first_ticket.is_zero() { ticket = ticket.add(pool.first_ticket) }
  drawn = try @method.redeem(ticket)
  if pool.length is some(length) and drawn.size != length { panic("drew the wrong length") }
  split = @options.arrange(drawn.map(value => Int(value)))
  if not @recognizes(split) { panic("drew a split that isn't valid") }
  if @left_out.has(split) { none } else { split }
}

// Whether these values, which may be any at all, are a split as a draw gives it, even one that's
// left out. If they're interchangeable, they're checked in the order of some parts that allow them.
fn Splits.recognizes(self, values: [Int]) -> Bool {
  claim if result { @fits(values) }

  if not @options.is_interchangeable { return @passes_check(values) }
  if values.size > @parts.size { return false }
  allowed = @parts[..values.size].map(part => part.values())
  deal = matching.deal(values.map(value => i128(value)), allowed) else return false
  dealt = deal.map(value => Int(value))
  dealt.sorted() == values and @passes_check(dealt)
}

// This looks only at what the caller asked for, so a slip in the counting can't get past it.
fn Splits.passes_check(self, values: [Int]) -> Bool {
  claim result == @fits_in_place(values)

  if not (@fewest <= values.size <= @parts.size) { return false }
  if @spread is :by_weight(weights)
      and not weights.any(line => line.length == values.size and line.weight > 0) {
    return false
  }

  var sum: i128 = 0
  for at, value in values {
    part = @parts[at]
    if not (part.min <= value <= part.max and part.step >= 1) { return false }
    if (i128(value) - part.min) % part.step != 0 { return false }
    if @options.is_distinct and values[..at].has(value) { return false }
    sum += value
  }

  sum == @total
}

// These work out how many bytes are enough.

fn Splits.bytes_to_pick(self) -> Int {
  bytes_to_win(@pools.total_weight, @pools.bits_per_pick(), :half)
}

fn Splits.bytes_to_try(self, pool: Pool, risk: Risk) -> Int {
  claim is_enough(result, @winners(pool), pool.bits_per_try(), risk.exponent)

  bytes_to_win(pool.count.mul(@method.tickets_per_split()), pool.bits_per_try(), risk)
}

fn bytes_to_win(winners: Integer, bits: Size, risk: Risk) -> Int {
  claim is_enough(result, winners.value(), bits, risk.exponent)

  odds.enough_tries(winners, bits, risk).mul_int(bits.ceil_div(8)).to_int()
    else panic("a draw needs more bytes than an Int can count")
}

// These list ways and chances.

fn Splits.shares(self, position: Size, from: Int, to: Int, scales: Scales) -> List<Share> {
  lines = @method.distribution(position, from, to, scales)
  @less_left_out(lines, scales, split => split.get(position))
}

// Takes the splits that are left out from the method's `lines`, each from the line for its value.
fn Splits.less_left_out(
  self,
  take lines: List<Share>,
  scales: Scales,
  value_of: fn([Int]) -> Int?,
) -> List<Share> {
  var gone = Tally {}
  for split in @left_out {
    value = value_of(split) else continue
    gone.add_scaled(value, Integer.from_int(1), split.size, scales)
  }

  gone.taken_from(lines)
}

fn chance_of(value: Int, part: Integer, whole: Integer) -> Chance {
  Chance { value, probability: fraction.reduced(part, whole) }
}

// The claims above are written in terms of these definitions, which are never compiled.

pub spec fn Part.makes_sense(self) -> Bool { @min <= @max and @step >= 1 }

// The part's lowest value is at most 0, and its highest is at least 0.
pub spec fn Part.spans_zero(self) -> Bool {
  @makes_sense() and @min <= 0 <= @min + (@max - @min) / @step * @step
}

pub spec fn Part.allows(self, value: Int) -> Bool {
  @min <= value <= @max and @step >= 1 and (value - @min) % @step == 0
}

// The values make the total, each is allowed by the part in its place, and they differ if they
// must.
pub spec fn Splits.fits_in_place(self, values: [Int]) -> Bool {
  @fewest <= values.size <= @parts.size
    and @spread.allows(values.size)
    and values.sum() == @total
    and (every at, value in values { @parts[at].allows(value) })
    and (not @options.is_distinct or every at, value in values { not values[..at].has(value) })
}

pub spec fn Splits.is_valid(self, values: [Int]) -> Bool {
  @fits(values) and not @left_out.has(values)
}

pub spec fn Splits.fits(self, values: [Int]) -> Bool {
  if not @options.is_interchangeable { return @fits_in_place(values) }
  values.is_sorted()
    and values.sum() == @total
    and any dealt: List<Int> { is_permutation(dealt, values) and @fits_in_place(dealt) }
}

// No entry of `used` is this split.
pub spec fn is_new(split: [Int], used: [List<Int>], options: Options) -> Bool {
  every entry in used {
    if options.is_interchangeable { not is_permutation(entry, split) } else { entry != split }
  }
}

// That this many of a pool's tickets really do win is only tested.
spec fn Splits.winners(self, pool: Pool) -> Int {
  pool.count.value() * @method.tickets_per_split().value()
}

// The bytes hold so many tries of this many bits that they all lose less than once in 2^exponent.
spec fn is_enough(bytes: Int, winners: Int, bits: Int, exponent: Int) -> Bool {
  patterns = big.power(2, bits)
  not (1 <= winners <= patterns) or any tries: Int {
    tries * ((bits + 7) / 8) <= bytes and odds.is_almost_sure(winners, patterns, tries, exponent)
  }
}

// How many bytes or words, of `width` bits each, a pick takes.
spec fn Splits.per_pick(self, width: Int) -> Int { (@pools.bits_per_pick() + width - 1) / width }

// The same for a try in one pool.
spec fn Splits.per_try(self, at: Int, width: Int) -> Int {
  (@pools.all[at].bits_per_try() + width - 1) / width
}

// The pool that the draw has settled on so far.
spec fn Splits.picked(self) -> Size? {
  if last Pools.pick returned some(at) { at } else { @only_pool() }
}

spec fn is_next_bytes(bits: Nat, bytes: [u8], start: Int, size: Int) -> Bool {
  start + size <= bytes.size and bits.value() == big_endian(bytes[start..start + size])
}

spec fn is_next_words(bits: Nat, start: Int, size: Int) -> Bool {
  words_taken().size == start + size and bits.value() == big.limbs_value(words_taken()[start..])
}

spec fn words_taken() -> [u64] { take_word.calls.map(call => call.result else 0) }

spec fn has_only_lost() -> Bool {
  every Splits.try_once returned outcome { outcome is none }
}
