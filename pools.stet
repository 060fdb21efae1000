// Shares out a method's tickets as a spread asks. A draw first picks a *pool*, by weight, and then
// tries that pool's tickets until one wins. It never picks again after a losing ticket, since that
// would favor the pools that lose least.

import big { Integer, Nat }
import ./counting/integers
import ./methods/method { Method }
import ./methods/share { Scales }
import ./spread { Spread }

// Some splits that are equally likely: those of one `length`, or if that's none, all there are.
// They're won by some of the method's `tickets` tickets from `first_ticket` on.
pub data Pool { length: Int?, weight: Int, count: Integer, first_ticket: Integer, tickets: Integer }
  where weight >= 1

pub type Pools { pub readonly all: List<Pool>, pub readonly total_weight: Integer }
  claim @total_weight.value() == @all.sum(pool => pool.weight)

// The method has to have just the lengths that the spread allows.
pub fn Pools.new(method: Method, spread: Spread) -> Pools {
  claim result.follow(spread)

  all: List<Pool> = match spread {
    :by_splits => [one_for_all(method)]
    :evenly => one_for_each_length(method, _ => 1)
    :by_weight(weights) => {
      listed = Map.of(weights, line => (Int(line.length), line.weight))
      one_for_each_length(method, length => listed.get(length) else panic("the length is allowed"))
    }
  }

  weighed(all)
}

// Takes away one split for each of these lengths. A pool keeps its tickets and its weight, unless
// it has no split left, since then no try in it could ever win.
pub fn Pools.without(self, lengths: [Int]) -> Pools {
  claim every spread: Spread {
    if @follow(spread) and not result.all.is_empty() { result.follow(spread) }
  }

  // Just the pools that have a split left are kept, and only their counts change.
  claim every pool in @all {
    left = pool.count.value() - pool.share_of(lengths)
    left == 0 or any kept in result.all {
      kept.count.value() == left and identical(kept, Pool { ..pool, count: kept.count })
    }
  }

  claim every kept in result.all { kept.count.value() != 0 }

  var gone = Map<Int, Int>()
  for at, length in lengths {
    invariant every other: Int {
      (gone.get(other) else 0) == lengths[..at].count(n => n == other)
    }

    gone.increment(length)
  }

  weighed(@all.filter_map(pool => {
    own = if pool.length is some(length) { gone.get(length) else 0 } else { lengths.size }
    count = pool.count.sub_int(own)
    if count.is_zero() { none } else { Pool { ..pool, count } }
  }))
}

// How many of the splits that have these lengths are in this pool.
spec fn Pool.share_of(self, lengths: [Int]) -> Int {
  if @length is some(length) { lengths.count(n => n == length) } else { lengths.size }
}

fn weighed(take all: List<Pool>) -> Pools {
  Pools { total_weight: Integer.from_i128(all.sum(pool => i128(pool.weight))), all }
}

// Each pool has the weight that the caller chose for its length.
pub spec fn Pools.follow(self, spread: Spread) -> Bool {
  match spread {
    :by_splits => @all is [only] and only.length is none and only.first_ticket.value() == 0
    :evenly => every pool in @all { pool.length is not none and pool.weight == 1 }
    :by_weight(weights) => every pool in @all {
      any line in weights { line.length == pool.length and line.weight == pool.weight }
    }
  }
}

fn one_for_all(method: Method) -> Pool {
  first_ticket = Integer.from_int(0)
  Pool { length: none, weight: 1, count: method.count(), first_ticket, tickets: method.tickets() }
}

fn one_for_each_length(method: Method, weight_of: fn(Int) -> Int) -> List<Pool> {
  tickets = method.tickets_by_length()
  var pools = List<Pool>(), first_ticket = Integer.from_int(0)
  for at, line in method.lengths() {
    (length, weight) = (line.value, weight_of(line.value))
    pools.push(Pool { length, weight, count: line.ways, first_ticket, tickets: tickets[at] })
    first_ticket = first_ticket.add(tickets[at])
  }

  pools
}

// Returns the position of the pool that these bits pick, or none if they spell too large a number.
pub fn Pools.pick(self, bits: Nat) -> Size? {
  // Each pool is picked by just as many numbers as its weight.
  spec number = bits.value() % big.power(2, @bits_per_pick())

  claim (result is not none) == (number < @total_weight.value())
  claim if result is some(at) {
    at < @all.size and 0 <= number - @all[..at].sum(pool => pool.weight) < @all[at].weight
  }

  var rest = bits.low_bits(@bits_per_pick()).to_integer().to_i128()
    else panic("a list of Ints has a smaller sum")
  for at, pool in @all {
    if rest < pool.weight { return at }
    rest -= pool.weight
  }

  none
}

pub fn Pools.bits_per_pick(self) -> Int {
  claim is_fewest_bits(result, @total_weight.value())

  @total_weight.sub_int(1).magnitude.bit_length()
}

pub fn Pool.bits_per_try(self) -> Int {
  claim is_fewest_bits(result, @tickets.value())

  @tickets.sub_int(1).magnitude.bit_length()
}

// These are the fewest bits that can spell this many numbers.
pub spec fn is_fewest_bits(bits: Int, numbers: Int) -> Bool {
  numbers < 1 or numbers <= big.power(2, bits) < 2 * numbers
}

// Gives the chances of the splits that have this position a common denominator. Returns each
// length's numerator for one split, and that denominator.
pub fn Pools.split_chances(self, position: Size) -> (Scales, Integer) {
  if @all is [only] { return (Scales {}, only.count) }

  var common = Integer.from_int(1), scales = Scales {}
  for pool in @all {
    if pool.length is some(length) and position < length {
      common = integers.lcm(common, pool.count)
    }
  }

  for pool in @all {
    if pool.length is some(length) and position < length {
      scales.by_length[length] = integers.divide(common, pool.count).0.mul_int(pool.weight)
    }
  }

  (scales, common.mul(@total_weight))
}
