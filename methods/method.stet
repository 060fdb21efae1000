// Picks the way to count and draw that suits a request, and gives them all one interface.
//
// A draw is a lottery. A method has some number of *tickets*, and each either wins a split or
// loses. Every split has the same number of winning tickets, so they're all equally likely.

import big { Integer }
import ../counting/group { Group }
import ../counting/integers
import ../counting/progression { Progression }
import ../counting/series
import ../counting/sums
import ./alike { Alike }
import ./batches { Batches }
import ./crowded { Crowded }
import ./distinct { Distinct }
import ./lengths { Lengths }
import ./long { Long }
import ./matching
import ./options { Options }
import ./ordered { Ordered }
import ./overlapping { Overlapping }
import ./share { Scales, Share }
import ./sweep { Sweep }

pub type Method =
  | ordered(Ordered)
  | long(Long)
  | alike(Alike)
  | sweep(Sweep)
  | distinct(Distinct)
  | overlapping(Overlapping)
  // Counts by the inner method, which would lose too many tries if it drew.
  | crowded(Method, Crowded)
  | batches(Batches)

// A draw that takes no more tries than this on average is about as quick as a Crowded one.
const few_tries = 100.0

// A try that keeps one kind of parts apart takes about as long as this many quick ones.
const quick_tries_per_grouped = 200.0

// A Crowded may count this many terms for each try that it saves a draw, up to `most_terms`, which
// is some seconds' work. Beside quick tries, the terms of wide parts count for more.
const terms_per_try = 10.0
const most_terms = 1_000_000.0

// A sweep of ordered parts can take gigabytes where counting takes a moment, so it's given up at
// `few_entries` until the tries are known. Then it may have this many entries for each try that it
// saves a draw, up to `most_entries`, or any number if a draw would need over `hopeless_tries`.
const few_entries = 200_000.0
const entries_per_try = 10_000.0
const most_entries = 3_000_000.0
const hopeless_tries = 1_000_000.0

// An Ordered draws fastest, so it's used for as long as its series fit in this many bytes.
const most_series_bytes = F64(1 << 30)

// But a series that isn't a table gets slower with each part, so past this many parts a Long is
// used unless there can be tables.
const many_parts = 100

// `sizes` are the lengths that a split may have, in ascending order. The last is the number of
// parts, and there can be others only if the parts are all alike.
pub fn Method.new(parts: [Progression], sizes: [Size], options: Options, total: i128) -> Method {
  cuts = batches.cut(sizes)
  if cuts.size == 1 {
    return one_method(parts, sizes, options, total, most_series_bytes)
  }

  :batches(Batches(cuts.map(own => {
    one_method(parts[..own[own.size - 1]], own, options, total, most_series_bytes / F64(cuts.size))
  })))
}

// `most_bytes` is this method's share of `most_series_bytes`.
fn one_method(
  parts: [Progression],
  sizes: [Size],
  options: Options,
  total: i128,
  most_bytes: F64,
) -> Method {
  if not options.is_distinct and not options.is_interchangeable {
    return ordered_method(parts, sizes, total, most_bytes)
  }

  if common_values(parts) is some(values) { return :alike(Alike(values, sizes, options, total)) }

  if first_sweep(parts, options, total, total) is some(swept) { return :sweep(swept) }

  method: Method = if options.is_interchangeable {
    :overlapping(Overlapping(parts, options.is_distinct, total))
  } else {
    :distinct(Distinct(parts, total))
  }

  if method.count().is_zero() or method.tries() <= few_tries { return method }
  if second_sweep(parts, options, total, method.tries()) is some(swept) { return :sweep(swept) }

  with_fewer_tries(method, parts, options, total)
}

fn with_fewer_tries(
  take method: Method,
  parts: [Progression],
  options: Options,
  total: i128,
) -> Method {
  // A try of ordered parts just looks up counts, if they can be in tables.
  is_quick = method is :distinct(_) and sums.depth(parts, total, total) <= series.largest_table
  var tries = method.tries()
  if method is :distinct(plain) and plain.grouped() is some(apart) {
    grouped = Method.distinct(apart)
    equal_tries = grouped.tries() * if is_quick { quick_tries_per_grouped } else { 1.0 }
    if equal_tries < tries { (tries, method) = (equal_tries, grouped) }
  }

  cost = if is_quick { crowded.term_cost(parts, total) } else { 1.0 }
  numbered = crowded.prepare(parts, options, total, min(tries * terms_per_try / cost, most_terms))
    else return method
  :crowded(method, numbered)
}

// How many tries a draw takes on average. There has to be a split.
fn Method.tries(self) -> F64 {
  @tickets().divide_to_float(@count().mul(@tickets_per_split())) else F64.infinity()
}

// Returns a sweep if it's the best way whatever the tries would be.
fn first_sweep(parts: [Progression], options: Options, from: i128, to: i128) -> Sweep? {
  if not sweep.is_worthwhile(parts, from, to) { return none }
  is_needed = options.is_interchangeable or sweep.is_packed(parts, from, to)
  sweep.prepare(parts, options, from, to, if is_needed { F64.infinity() } else { few_entries })
}

// Returns a larger sweep, if it's worth saving a draw this many tries.
fn second_sweep(parts: [Progression], options: Options, total: i128, tries: F64) -> Sweep? {
  if not sweep.is_worthwhile(parts, total, total) { return none }
  entries = min(tries * entries_per_try, most_entries)
  sweep.prepare(
    parts,
    options,
    total,
    total,
    if tries > hopeless_tries { F64.infinity() } else { entries },
  )
}

fn ordered_method(parts: [Progression], sizes: [Size], total: i128, most_bytes: F64) -> Method {
  values = common_values(parts) else return :ordered(Ordered(parts, sizes, total))
  if parts.size > many_parts and least_table_bytes(values, sizes, total) > most_bytes {
    return :long(Long(values, sizes, total))
  }

  method = ordered.prepare(parts, sizes, total, most_bytes, many_parts)
    else return :long(Long(values, sizes, total))
  :ordered(method)
}

// An Ordered's tables have counts that grow by at least `bits` with each part.
fn least_table_bytes(values: Progression, sizes: [Size], total: i128) -> F64 {
  (size, depth) = (F64(sizes[sizes.size - 1]), F64(long.deepest(values, sizes, total)))
  bits = min(F64(values.size()), 1.0 + depth / size).log2()
  depth * size * (size - 1.0) / 2.0 * bits / 8.0
}

fn common_values(parts: [Progression]) -> Progression? {
  first = try parts.first()
  if parts.all(part => part == first) { first } else { none }
}

// Returns the lowest and the highest total that a split has, or none if there's no split at all.
pub fn extremes(parts: [Progression], is_distinct: Bool) -> (i128, i128)? {
  if not is_distinct { return sums.extremes(parts) }
  if common_values(parts) is some(values) {
    totals = try Group { values, size: parts.size, is_distinct }.totals()
    return (totals.first, totals.last)
  }

  lowest = try matching.lowest_distinct(parts)
  (lowest, -(try matching.lowest_distinct(parts.map(part => part.negated()))))
}

// Whether some split has a total from `from` to `to`. The order of the parts makes no difference.
pub fn reaches(parts: [Progression], is_distinct: Bool, from: i128, to: i128) -> Bool {
  if common_values(parts) is some(values) {
    return Lengths { fewest: parts.size, most: parts.size }.reaches(values, is_distinct, from, to)
  }

  count = if not is_distinct {
    sums.ways_between(parts, from, to)
  } else if first_sweep(parts, Options { is_distinct }, from, to) is some(swept) {
    swept.count()
  } else {
    distinct.ways_between(parts, from, to)
  }

  not count.is_zero()
}

// How many splits have each number of parts.
pub fn Method.lengths(self) -> List<Share> {
  match self {
    :ordered(method) => method.lengths()
    :long(method) => method.lengths()
    :alike(method) => method.lengths()
    :sweep(method) => method.lengths()
    :distinct(method) => method.lengths()
    :overlapping(method) => method.lengths()
    :crowded(method, _) => method.lengths()
    :batches(method) => method.lengths()
  }
}

pub fn Method.count(self) -> Integer { integers.sum(@lengths().map(line => line.ways)) }

pub fn Method.tickets(self) -> Integer {
  match self {
    :ordered(_) | :long(_) | :sweep(_) => @count()
    :alike(method) => method.tickets()
    :distinct(method) => method.tickets()
    :overlapping(method) => method.staircase.tickets()
    :crowded(_, method) => method.count()
    :batches(method) => method.tickets()
  }
}

// How many tickets are for each line of `lengths()`. They're numbered in that order.
pub fn Method.tickets_by_length(self) -> List<Integer> {
  match self {
    :ordered(_) | :long(_) => @lengths().map(line => line.ways)
    :alike(method) => method.tickets_by_length()
    :batches(method) => method.tickets_by_length()
    :sweep(_) | :distinct(_) | :overlapping(_) | :crowded(_, _) => [@tickets()]
  }
}

pub fn Method.tickets_per_split(self) -> Integer {
  match self {
    :ordered(_) | :long(_) | :sweep(_) | :distinct(_) | :crowded(_, _) => Integer.from_int(1)
    :alike(method) => method.tickets_per_split
    :batches(method) => method.tickets_per_split
    :overlapping(method) => method.staircase.tickets_per_split()
  }
}

// Returns the split that a ticket from 0 to `tickets() - 1` wins, or none if it loses.
// The claims about a try cover every call of this, so a method that passes a ticket on to another
// calls `split_won_by`.
pub fn Method.redeem(self, ticket: Integer) -> List<i128>? { @split_won_by(ticket) }

pub fn Method.split_won_by(self, ticket: Integer) -> List<i128>? {
  match self {
    :ordered(method) => method.nth(ticket)
    :long(method) => method.nth(ticket)
    :alike(method) => method.redeem(ticket)
    :sweep(method) => method.nth(ticket)
    :distinct(method) => method.redeem(ticket)
    :overlapping(method) => method.redeem(ticket)
    :crowded(_, method) => method.nth(ticket)
    :batches(method) => method.redeem(ticket)
  }
}

// Returns the shares of the values from `from` to `to`, at a position that some split has.
// `scales` is for a request with several lengths, so only the methods for alike parts read it.
pub fn Method.distribution(
  self,
  position: Int,
  from: i128,
  to: i128,
  scales: Scales,
) -> List<Share> {
  match self {
    :ordered(method) => method.distribution(position, from, to, scales)
    :long(method) => method.distribution(position, from, to, scales)
    :alike(method) => method.distribution(position, from, to, scales)
    :sweep(method) => method.distribution(position).filter(line => from <= line.value <= to)
    :distinct(method) => method.distribution(position, from, to)
    :overlapping(method) => method.distribution(position, from, to)
    :crowded(method, _) => method.distribution(position, from, to, scales)
    :batches(method) => method.distribution(position, from, to, scales)
  }
}
