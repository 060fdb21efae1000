// Decides which method a request gets.
//
// | The parts are               | All alike          | With individual bounds                     |
// |-----------------------------|--------------------|--------------------------------------------|
// | ordered, and may be equal   | Ordered, else Long | Ordered                                    |
// | ordered and distinct        | Alike              | Sweep, else Distinct, Grouped or Crowded   |
// | interchangeable             | Alike              | Sweep, else Overlapping or Crowded         |
//
// Every method is exact and fair, so the constants here only weigh time against memory. But methods
// number the splits differently, so changing one can change the split that some bits give.

import ../counting/progression { Progression }
import ../counting/series
import ../counting/sums
import ../counting/work { TooMuch }
import ./alike { Alike }
import ./batches { Batches }
import ./crowded { Crowded }
import ./distinct { Distinct }
import ./long { Long }
import ./method { Method }
import ./options { Options }
import ./ordered { Ordered }
import ./overlapping { Overlapping }
import ./sweep { Sweep }

// An Ordered draws fastest, so it's used for as long as its series fit in this many bytes.
const most_series_bytes = F64(1 << 30)

// `lengths` are those that a split may have, in ascending order. The last is the number of parts,
// and there can be others only if the parts are all alike. Lengths that are far apart are cut into
// batches, and each batch gets a method of its own.
pub fn method_for(parts: [Progression], lengths: [Size], options: Options, total: i128) -> Method {
  cuts = batches.cut(lengths)
  most_bytes = most_series_bytes / F64(cuts.size)
  if cuts.size == 1 {
    return one_method(parts, lengths, options, total, most_bytes)
  }

  :batches(Batches(cuts.map(own => {
    one_method(parts[..own[own.size - 1]], own, options, total, most_bytes)
  })))
}

fn one_method(
  parts: [Progression],
  lengths: [Size],
  options: Options,
  total: i128,
  most_bytes: F64,
) -> Method {
  is_plain = not options.is_distinct and not options.is_interchangeable
  match (is_plain, sums.common_values(parts)) {
    (true, some(values)) => match ordered_if_it_fits(parts, lengths, total, most_bytes) {
      some(fitted) => :ordered(fitted)
      none => :long(Long(values, lengths, total))
    }
    (true, none) => :ordered(Ordered(parts, lengths, total))
    (false, some(values)) => :alike(Alike(values, lengths, options, total))
    (false, none) => for_individual_bounds(parts, options, total)
  }
}

// A series that isn't a table gets slower with each part, so one for over 100 parts has to be a
// table. Once a series is one, so are all that follow.
fn needs_table(parts: Int) -> Bool { parts > 100 }

// The parts are all alike.
fn ordered_if_it_fits(
  parts: [Progression],
  lengths: [Size],
  total: i128,
  most_bytes: F64,
) -> Ordered? {
  if needs_table(parts.size) and least_table_bytes(parts[0], lengths, total) > most_bytes {
    return none
  }

  var bytes = 0.0
  ordered.prepare(parts, lengths, total, (next, size) => {
    if needs_table(size) and not next.is_table() { fail TooMuch {} }

    // The series grow, so counting this one for each part to come gives up long before the limit.
    bytes += F64(next.bytes())
    if bytes + F64(parts.size - size) * F64(next.bytes()) > most_bytes { fail TooMuch {} }
  }) catch TooMuch {} {
    none
  }
}

// An Ordered's tables have counts that grow by at least `bits` with each part.
fn least_table_bytes(values: Progression, lengths: [Size], total: i128) -> F64 {
  (size, depth) = (F64(lengths[lengths.size - 1]), F64(long.deepest(values, lengths, total)))
  bits = min(F64(values.size()), 1.0 + depth / size).log2()
  depth * size * (size - 1.0) / 2.0 * bits / 8.0
}

// A draw that takes no more tries than this on average is about as quick as one that never loses.
const few_tries = 100.0

// The parts are distinct or interchangeable. A Distinct or an Overlapping can count them at any
// total, but most of its tries lose if they're crowded. So three ways to save tries are offered in
// turn, each of which may take more work the more tries it would save.
fn for_individual_bounds(parts: [Progression], options: Options, total: i128) -> Method {
  if sweep_outright(parts, options, total, total) is some(swept) { return :sweep(swept) }

  var best: Method = if options.is_interchangeable {
    :overlapping(Overlapping(parts, options.is_distinct, total))
  } else {
    :distinct(Distinct(parts, total))
  }

  if best.count().is_zero() { return best }
  var tries = average_tries(best)
  if tries <= few_tries { return best }

  if sweep_to_save_tries(parts, options, total, tries) is some(swept) { return :sweep(swept) }

  // A try of ordered parts just looks up counts, if they can be in tables.
  is_quick = best is :distinct(_) and sums.depth(parts, total, total) <= series.largest_table
  if group_to_save_tries(best, tries, is_quick) is some((grouped, fewer)) {
    (best, tries) = (grouped, fewer)
  }

  numbered = number_to_save_tries(parts, options, total, tries, is_quick) else return best
  :crowded(best, numbered)
}

// There has to be a split.
fn average_tries(method: Method) -> F64 {
  method.tickets().divide_to_float(method.count().mul(method.tickets_per_split()))
    else F64.infinity()
}

// A sweep of ordered parts can take gigabytes where counting takes a moment, so until the tries are
// known, it's given up at this many entries.
const few_entries = 200_000.0

// Returns a sweep of the totals from `from` to `to`, if that's best whatever the tries would be.
pub fn sweep_outright(parts: [Progression], options: Options, from: i128, to: i128) -> Sweep? {
  if not sweep.is_worthwhile(parts, from, to) { return none }
  if options.is_interchangeable or sweep.is_packed(parts, from, to) {
    return Sweep(parts, options, from, to, work.unlimited)
  }

  work.up_to(few_entries, limit => Sweep(parts, options, from, to, limit))
}

// A larger sweep may have this many entries for each try that it saves a draw, up to
// `most_entries`, or any number if a draw would need over `hopeless_tries`.
const entries_per_try = 10_000.0
const most_entries = 3_000_000.0
const hopeless_tries = 1_000_000.0

fn sweep_to_save_tries(parts: [Progression], options: Options, total: i128, tries: F64) -> Sweep? {
  if not sweep.is_worthwhile(parts, total, total) { return none }
  if tries > hopeless_tries { return Sweep(parts, options, total, total, work.unlimited) }
  entries = min(tries * entries_per_try, most_entries)
  work.up_to(entries, limit => Sweep(parts, options, total, total, limit))
}

// A try that keeps one kind of parts apart takes about as long as this many quick ones.
const quick_tries_per_grouped = 200.0

// Returns a Distinct that draws from a Grouped, if that's quicker, and how many of the plain
// method's tries its draw is worth.
fn group_to_save_tries(method: Method, tries: F64, is_quick: Bool) -> (Method, F64)? {
  :distinct(plain) = method else return none
  grouped = Method.distinct(try plain.grouped())
  worth = average_tries(grouped) * if is_quick { quick_tries_per_grouped } else { 1.0 }
  if worth < tries { (grouped, worth) } else { none }
}

// A Crowded may count this many terms for each try that it saves a draw, up to `most_terms`, which
// is some seconds' work. Beside quick tries, the terms of wide parts count for more.
const terms_per_try = 10.0
const most_terms = 1_000_000.0

fn number_to_save_tries(
  parts: [Progression],
  options: Options,
  total: i128,
  tries: F64,
  is_quick: Bool,
) -> Crowded? {
  cost = if is_quick { crowded.term_cost(parts, total) } else { 1.0 }
  terms = min(tries * terms_per_try / cost, most_terms)
  work.up_to(terms, limit => Crowded(parts, options, total, limit))
}
