// Exact coefficients of a power series that's a product and quotient of factors 1 - x^gap.
//
// A part that takes k values, s apart, has the series (1 - x^(k s)) / (1 - x^s), and in the product
// of several parts' series, the coefficient of x^t is the number of ways for them to add up to t.
// Most counts in this package come down to that. Those of row.stet and methods/sweep.stet are
// worked out without a Series.
//
// There are three ways to work out a coefficient. They give the same answers, and a series picks
// whichever looks cheapest.

import big { Integer }
import ./integers
import ./polynomial { Polynomial }
import ./table { Table }
import ./wide
import ./work

// No table gets more entries than this. Past it, a slower method is used that needs less memory.
pub const largest_table = 1 << 23

// Roughly what one operation on an Integer costs, where a table's pass costs 1 for each entry.
const integer_cost = 25.0

pub type Series {
  // The highest power that may be asked for.
  last: i128,
  // About how many coefficients will be asked for. This affects only speed and memory.
  lookups: i128,
  // What the factors multiply, if that isn't 1.
  start: Polynomial? = none,
  // The gaps of the factors that multiply, and of those that divide. A table doesn't need them, so
  // it keeps none, and a copy of it is small however many factors there have been.
  above: List<i128> = [],
  below: List<i128> = [],
  form: Form,
}

type Form = tabulated(Table) | periodic(Polynomial, Periodic) | halving(Polynomial)

// Returns the series 1.
pub fn Series.one(last: i128, lookups: i128) -> Series {
  require last >= 0

  Series { last, lookups, form: :halving(Polynomial.one()) }
}

// Returns `start` divided by 1 - x^gap for each gap in `below`. It has no negative powers.
pub fn Series.of(take start: Polynomial, below: [i128], last: i128, lookups: i128) -> Series {
  require last >= 0

  var series = Series { last, lookups, start, form: :halving(start) }
  series.multiply([], below)
  series
}

// Multiplies by 1 - x^gap for each gap in `above`, and divides by it for each in `below`.
pub fn Series.multiply(edit self, above: [i128], below: [i128]) {
  (new_above, new_below) = cancel(above, below, @last)
  if edit @form is :tabulated(table) {
    apply(edit table, new_above, new_below)
  } else if @form is :periodic(numerator, _) | :halving(numerator) {
    @above.extend(new_above)
    @below.extend(new_below)
    @form = @cheapest_form(numerator, new_above)
    if @form is :tabulated(_) { (@start, @above, @below) = (none, [], []) }
  }
}

// Returns the coefficient of x^power, which is 0 for a negative power.
pub fn Series.at(self, power: i128) -> Integer {
  require power <= @last

  if power < 0 { return Integer.from_int(0) }
  match @form {
    :tabulated(table) => table.at(Int(power))
    :halving(numerator) => by_halving(numerator, @below, power, work.unlimited)
    :periodic(numerator, periodic) => {
      var sum = Integer.from_int(0)
      for term, own in numerator.powers {
        if own > power { break }
        sum = sum.add(numerator.coefficient(term).mul(periodic.at(power - own)))
      }

      sum
    }
  }
}

// Whether a coefficient is just looked up.
pub fn Series.is_table(self) -> Bool { @form is :tabulated(_) }

// At least how much memory a copy of the series takes.
pub fn Series.bytes(self) -> Int {
  16 * (@above.size + @below.size) + match @form {
    :tabulated(table) => table.bytes()
    :halving(numerator) => numerator.bytes()
    :periodic(numerator, periodic) => numerator.bytes() + periodic.differences.bytes()
  }
}

// Leaves out the factors that are on both sides, and those that change no power up to `last`.
fn cancel(above: [i128], below: [i128], last: i128) -> (List<i128>, List<i128>) {
  var exponents = Map<i128, Int>()
  for gap in above { exponents.get_or_insert(gap, 0) += 1 }
  for gap in below { exponents.get_or_insert(gap, 0) -= 1 }

  var kept_above = List<i128>(), kept_below = List<i128>()
  for gap, exponent in exponents {
    if gap > last { continue }
    if exponent > 0 {
      kept_above.grow_by(exponent, gap)
    } else {
      kept_below.grow_by(-exponent, gap)
    }
  }

  (kept_above, kept_below)
}

// `known` is the product of the factors above, apart from those in `pending`.
fn Series.cheapest_form(self, known: Polynomial, pending: [i128]) -> Form {
  var numerator = copy known
  for gap in pending {
    // Each factor can double the terms, so this gives up once a table costs less than reading them.
    if @table_cost() < F64(@lookups * numerator.powers.size) * integer_cost {
      return :tabulated(@tabulate())
    }

    numerator = numerator.times_binomial(:minus, gap, @last)
  }

  halving_cost = @halving_cost(numerator)
  if period_of(@below) is some(period)
      and @periodic_cost(numerator, period) < min(halving_cost, @table_cost()) {
    if @halves_within(numerator, @samples_cost(period)) { return :halving(numerator) }
    return :periodic(numerator, Periodic(@below, period))
  }

  if halving_cost <= @table_cost() or @halves_within(numerator, @table_cost()) {
    return :halving(numerator)
  }

  :tabulated(@tabulate())
}

fn Series.table_cost(self) -> F64 {
  if @last >= largest_table { return F64.infinity() }
  F64(@last + 1) * F64(@above.size + @below.size + 1)
}

// Halving's estimate is far too high where wide gaps have a common factor, since their multiples
// then coincide. So before a table is built, this spends a fraction of its `cost` on a real lookup.
fn Series.halves_within(self, numerator: Polynomial, cost: F64) -> Bool {
  most_terms = cost / F64(@lookups + 3) / integer_cost
  work.up_to(most_terms, limit => by_halving(numerator, @below, @last, limit)) is not none
}

fn Series.samples_cost(self, period: Int) -> F64 { 2.0 * F64(@below.size).powi(2) * F64(period) }

fn Series.periodic_cost(self, numerator: Polynomial, period: Int) -> F64 {
  per_lookup = F64(numerator.powers.size) * 4.0 * F64(@below.size) * integer_cost
  @samples_cost(period) + F64(@lookups) * per_lookup
}

// Halving smears each term over as many powers as the gaps add up to, and close terms share those.
fn Series.halving_cost(self, numerator: Polynomial) -> F64 {
  smear = @below.sum() + 1
  var powers: i128 = 0, next = @last + 1
  for power in reverse numerator.powers {
    if power > @last { continue }
    powers += min(next - power, smear)
    next = power
  }

  // But a gap that has few multiples to use fills only a few of those powers, however wide it is.
  var combinations = 1.0
  for gap in @below {
    if combinations >= F64(powers) { break }
    combinations *= 2.0 * F64(min(@multiples(gap), gap))
  }

  terms = min(F64(powers), combinations * F64(@above.size + (@start?.powers.size else 1)))
  F64(@lookups) * F64(@last + 2).log2() * F64(@below.size + 1) * terms * integer_cost / 2.0
}

// About how many multiples of a gap below are used, before a factor above cuts them off.
fn Series.multiples(self, gap: i128) -> i128 {
  (@above.filter(other => other % gap == 0).min() else @last + gap) / gap
}

fn Series.tabulate(self) -> Table {
  var table = if @start is some(start) { start.tabulate(Int(@last)) } else { Table.one(Int(@last)) }
  apply(edit table, @above, @below)
  table
}

fn apply(edit table: Table, above: [i128], below: [i128]) {
  for gap in below { table.divide(Int(gap)) }
  for gap in above { table.multiply(Int(gap)) }
}

// A series with n factors below and none above. Along every `period`th power, its coefficients
// follow a polynomial of degree less than n, so n samples of each give all the rest.
type Periodic {
  period: Int,
  order: Int,
  // The entry at start + j * period is the jth forward difference of the samples from `start`.
  differences: Table,
}

// Returns the gaps' least common multiple, or none if a Periodic can't be made for them.
fn period_of(gaps: [i128]) -> Int? {
  if gaps.is_empty() { return none }
  var period: i128 = 1
  for gap in gaps {
    if gap > largest_table { return none }
    period = period / wide.gcd(period, gap) * gap
    if period * gaps.size > largest_table { return none }
  }

  Int(period)
}

fn Periodic.new(gaps: [i128], period: Int) -> Periodic {
  var differences = Table.one(gaps.size * period - 1)
  apply(edit differences, [], gaps)
  for degree in 1..gaps.size { differences.take_differences(period, degree * period) }
  Periodic { period, order: gaps.size, differences }
}

// This is Newton's forward formula, in Horner's form. It's scaled by a factorial, so that there's
// just one division.
fn Periodic.at(self, power: i128) -> Integer {
  start = Int(power % @period)
  periods = power / @period
  degree = Int(min(periods, i128(@order - 1)))
  var sum = @differences.at(start + degree * @period), scale = Integer.from_int(1)
  for j in reverse 0..degree {
    scale = scale.mul_int(j + 1)
    sum = sum.mul(Integer.from_i128(periods - j))
      .add(@differences.at(start + j * @period).mul(scale))
  }

  integers.divide(sum, scale).0
}

// This is the method of Bostan and Mori. Multiplying both sides of the fraction by 1 + x^gap for
// each odd gap leaves only even powers below. Then only the numerator's powers of one parity
// matter, and every power can be halved.
//
// `limit` is on the terms that this goes through.
fn by_halving<E>(
  numerator: Polynomial,
  below: [i128],
  power: i128,
  limit: fn(F64) fails E,
) -> Integer fails E {
  var top = copy numerator, gaps = copy below, wanted = power, terms = 0
  while wanted > 0 and not gaps.is_empty() {
    decreases wanted

    gaps.retain(gap => gap <= wanted)
    for edit gap in gaps {
      terms += top.powers.size
      limit(F64(terms))
      if gap % 2 == 0 { gap /= 2 } else { top = top.times_binomial(:plus, gap, wanted) }
    }

    top = top.halved(wanted % 2)
    wanted /= 2
  }

  top.at(wanted)
}
