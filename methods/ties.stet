// Counts ordered, distinct parts by inclusion and exclusion over the ways that they could tie.
//
// One part ties with some of the others, and the rest are then counted in the same way. A tie of n
// parts has the weight (-1)^(n - 1) (n - 1)!, which cancels every split that has equal parts. Each
// further different part triples the work, and a larger total hardly adds to it.

import big { Integer }
import ../counting/integers
import ../counting/polynomial { Polynomial }
import ../counting/progression { Progression }
import ../counting/quotients { Quotients, sum_of }
import ../counting/sums
import ../counting/work

// Some parts that are all equal, and the values that they have in common.
pub data Tie { values: Progression, size: Int }

// The ways to make each total with the parts that aren't in a tie, times the tie's weight.
pub data Beside { tie: Tie, rest: Quotients }

// How many parts there are of each kind.
type Counts = List<Int>

// One way to tie a part with others, and the parts that it leaves.
type Choice { tie: Tie, rest: Counts, weight: Integer }

type Ties {
  part: Progression,
  kinds: List<Progression>,
  others: Counts,
  // Every set of the others that some ties can leave, with the smallest first.
  sets: List<Counts> = [],
}

// Returns the ways for one or more parts to make each total up to `last`. `limit` is on the ties to
// try, which are all found before any is counted.
pub fn ways<E>(parts: [Progression], last: i128, limit: fn(F64) fails E) -> Quotients fails E {
  sorted = parts.sorted_by(part => part.sort_key())
  var sum = Quotients.zero()
  plan(sorted[0], sorted[1..], limit).visit(last, beside => {
    sum.add(beside.rest.with_part(beside.tie.values.multiplied_by(beside.tie.size), last))
  })

  sum
}

// Returns each tie that `part` can be in. The counts go far enough for `total`.
pub fn besides<E>(
  part: Progression,
  others: [Progression],
  total: i128,
  limit: fn(F64) fails E,
) -> List<Beside> fails E {
  var all = List<Beside>()
  plan(part, others, limit).visit(total, beside => all.push(beside))
  all
}

fn plan<E>(part: Progression, others: [Progression], limit: fn(F64) fails E) -> Ties fails E {
  kinds = sums.kinds(others).sorted_by(kind => kind.values.sort_key())
  var ties = Ties {
    part,
    kinds: kinds.map(kind => kind.values),
    others: kinds.map(kind => kind.count),
  }

  var waiting = ties.choices(part, ties.others, limit)
  var seen = Set<Counts>(), tried = waiting.size
  while waiting.pop() is some(choice) {
    if not seen.add(choice.rest) { continue }
    more = ties.choices_within(choice.rest, found => limit(F64(tried) + found))
    tried += more.size
    waiting.append(more)
  }

  ties.sets = seen.keys().sorted_by(counts => counts.sum())
  ties
}

// Returns the ways to tie `part` with some of the others.
fn Ties.choices<E>(self, part: Progression, others: Counts, limit: fn(F64) fails E) -> List<Choice>
    fails E {
  alone = Tie { values: part, size: 1 }
  var found: List<Choice> = [Choice { tie: alone, rest: others, weight: Integer.from_int(1) }]
  for kind, count in others {
    if count == 0 { continue }
    for at in 0..found.size {
      values = found[at].tie.values.intersection(@kinds[kind]) else continue
      var choice = copy found[at]
      for joined in 1..=count {
        weight = choice.weight.mul_int(-choice.tie.size * choice.rest[kind])
        choice.weight = integers.divide(weight, Integer.from_int(joined)).0
        choice.tie = Tie { values, size: choice.tie.size + 1 }
        choice.rest[kind] -= 1
        found.push(choice)
      }

      limit(F64(found.size))
    }
  }

  found
}

// The same for a set's first part.
fn Ties.choices_within<E>(self, set: Counts, limit: fn(F64) fails E) -> List<Choice> fails E {
  first = set.find_where(count => count > 0) else return []
  var others = copy set
  others[first] -= 1
  @choices(@kinds[first], others, limit)
}

// Calls `visit` with each tie that the part can be in.
fn Ties.visit(self, total: i128, visit: fn(Beside)) {
  slack = total - @part.first - @extremes(@others).0
  unit = sums.unit_of(@kinds)
  var known = Map<Counts, Quotients>()
  for set in @sets {
    choices = @choices_within(set, work.unlimited)
    if choices.is_empty() {
      known[set] = Quotients.of(Polynomial.one(), [])
      continue
    }

    (lowest, highest) = @extremes(set)
    groups = by_tie(choices)
    ways = sum_of(0, groups.size, at => {
      tie = groups[at][0].tie
      totals = tie.values.multiplied_by(tie.size)
      weighed(groups[at], known, lowest + slack - totals.first).with_part(totals, lowest + slack)
    })

    // If there are few totals, a count for each is shorter.
    last = min(lowest + slack, highest)
    known[set] = if ways.terms() > (last - lowest) / unit { ways.expanded(last) } else { ways }
  }

  for group in by_tie(@choices(@part, @others, work.unlimited)) {
    tie = group[0].tie
    visit(Beside { tie, rest: weighed(group, known, total - tie.values.first * tie.size) })
  }
}

fn Ties.extremes(self, set: Counts) -> (i128, i128) {
  var lowest: i128 = 0, highest: i128 = 0
  for kind, count in set {
    lowest += @kinds[kind].first * count
    highest += @kinds[kind].last * count
  }

  (lowest, highest)
}

fn by_tie(choices: [Choice]) -> List<List<Choice>> {
  choices.group_by(choice => choice.tie).into_list().map(((_, group)) => group)
}

// Adds up the counts for the parts that these choices leave.
fn weighed(choices: [Choice], known: Map<Counts, Quotients>, last: i128) -> Quotients {
  sum_of(0, choices.size, at => known[choices[at].rest].scaled(choices[at].weight, last))
}
