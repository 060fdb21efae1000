// Counts ordered, distinct parts by handing out their values a run at a time.
//
// A run's values are all allowed by the same parts, so some number of them is one Gaussian
// binomial. Parts that allow the same later runs needn't be told apart any more. So the work stays
// small for many parts of a few kinds, and for parts whose ranges lie inside one another.
//
// A *plan* is made first. It has a stage for each run, whose nodes are the sets of parts that may
// still need a value after it. That shows how much work counting would be, before any is done.

import big { Integer }
import ../counting/group { Group }
import ../counting/integers
import ../counting/polynomial { Polynomial }
import ../counting/progression { Progression }
import ../counting/quotients { Quotients }
import ../counting/sums { Kind }
import ./regions { Region }
import ./ties { Beside, Tie }

// How many parts of each kind still need a value.
type Needs = List<Int>

// Some values, and the kinds that allow them. A hole takes its values back out of another run.
// Its series is the inverse of a run's: the values may repeat, and each brings a minus sign.
type Run {
  values: Progression,
  takers: List<Int>,
  is_hole: Bool,
  // How many parts have to be served from this run, or none if any number may be. `besides` sets
  // this on the hole for a part's value, so that it can count each size of tie by itself.
  exactly: Int? = none,
}

// One way to serve some parts from a run: how many values are `taken`, in how many ways they can be
// dealt to the parts, and what that leaves.
type Choice { taken: Int, weight: Integer, needs: Needs }

// Gives `taken` values of a run to parts, in `weight` ways, starting from a node of the last stage.
type Move { from: Int, taken: Int, weight: Integer }

// The parts that have been served add up to something from `lowest` to `highest`, and the rest to
// at least `least`.
type Node { moves: List<Move> = [], lowest: i128, highest: i128, least: i128 }

// `gaps` has the factors 1 - x^gap that the run's series divides by, if it's the first to need
// them.
type Stage { run: Run, gaps: List<i128>, nodes: List<Node> }

// Counts the totals up to `last`, by going through about `terms` terms.
type Plan { last: i128, least: i128, unit: i128, stages: List<Stage>, terms: F64 }

// Counts the other parts when `joined` of them have the same value as a part, in this region.
type Tied { region: Region, joined: Int, plan: Plan }

// Returns the ways to make each total up to `last`. `limit` is on the terms to go through, which
// are estimated before any is counted.
pub fn ways<E>(parts: [Progression], last: i128, limit: fn(F64) fails E) -> Quotients fails E {
  kinds = sums.kinds(parts)
  plan(kinds, runs_of(kinds), last, limit).ways()
}

// The same for each tie that `part` can be in. The counts go far enough for `total`.
pub fn besides<E>(
  part: Progression,
  others: [Progression],
  total: i128,
  limit: fn(F64) fails E,
) -> List<Beside> fails E {
  kinds = sums.kinds(others)
  runs = runs_of(kinds)
  alone = plan(kinds, runs, total - part.first, limit)

  // The part's value is a hole for the others, and those that take it from there are in its tie.
  // The region's lowest value stands for each of the rest.
  var tied = List<Tied>(), planned = alone.terms
  for region in regions.of_parts(kinds.map(kind => kind.values) + [part], []) {
    if not region.takers.has(kinds.size) { continue }
    takers = region.takers.filter(kind => kind < kinds.size)
    values = Progression(region.low, region.low, 1)
    for joined in 1..=takers.sum(kind => kinds[kind].count) {
      hole = Run { values, takers, is_hole: true, exactly: joined }
      own = plan(kinds, runs[..] + [hole], total - region.low, terms => limit(planned + terms))
      planned += own.terms
      tied.push(Tied { region, joined, plan: own })
    }
  }

  var all: List<Beside> = [Beside { tie: Tie { values: part, size: 1 }, rest: alone.ways() }]
  for Tied { region, joined, plan: own } in tied {
    taken = region.low * joined
    last = own.last - taken
    rest = own.ways().with_part(Progression(-taken, -taken, 1), last)
    for values, times in region.pieces {
      tie = Tie { values, size: joined + 1 }
      all.push(Beside { tie, rest: rest.scaled(Integer.from_int(times), last) })
    }
  }

  all
}

fn runs_of(kinds: [Kind]) -> List<Run> {
  var runs = List<Run>()
  for region in regions.of_parts(kinds.map(kind => kind.values), []) {
    for values, times in region.pieces {
      run = Run { values, takers: region.takers, is_hole: times < 0 }
      for _ in 0..times.abs() {
        at = runs.find_where(earlier => earlier.joined(run) is not none) else {
          runs.push(run)
          continue
        }

        runs[at] = runs[at].joined(run) else panic("it was found")
      }
    }
  }

  runs
}

// Returns the two runs as one, if the next carries on just where this one ends.
fn Run.joined(self, next: Run) -> Run? {
  step = max(@values.step, next.values.step)
  if @takers != next.takers
      or @is_hole != next.is_hole
      or next.values.first != @values.last + step {
    return none
  }

  values = Progression(@values.first, next.values.last, step)
  if values.size() == @values.size() + next.values.size()
      and values.has_all(next.values)
      and values.has_all(@values) {
    Run { ..self, values }
  } else {
    none
  }
}

// The totals of this many of a run's values.
fn Run.totals(self, taken: Int) -> Progression {
  Group { values: @values, size: taken, is_distinct: not @is_hole }.totals()
    else panic("the run has enough values")
}

// A run of one value is taken to have its kinds' step.
fn Run.step(self, kinds: [Kind]) -> i128 {
  max(@values.step, @takers.map(kind => kinds[kind].values.step).max() else 1)
}

fn plan<E>(kinds: [Kind], take runs: List<Run>, last: i128, limit: fn(F64) fails E) -> Plan
    fails E {
  put_in_order(edit runs, kinds)
  least = kinds.sum(kind => kind.values.first * kind.count)
  var estimate = Estimate(kinds, last - least), stages = List<Stage>()
  var starts: List<Start> = [Start { needs: kinds.map(kind => kind.count), lowest: 0, highest: 0 }]
  for at, run in runs {
    later = Later(runs[at + 1..], kinds.size)
    reached = run.nodes_from(starts, later, last, edit estimate, limit)
    starts =
      reached.map((needs, node) => Start { needs, lowest: node.lowest, highest: node.highest })
    stages.push(Stage { run, gaps: new_gaps(runs, at, kinds), nodes: reached.values() })
  }

  unit = sums.unit_of(kinds.map(kind => kind.values))
  Plan { last, least, unit, stages, terms: estimate.terms }
}

// Large steps go first, since their series are short. Then the runs that the fewest kinds allow do,
// since after those the other kinds look alike.
fn put_in_order(edit runs: [Run], kinds: [Kind]) {
  runs.sort_by(run => (-run.step(kinds), run.takers.size, run.values.size()))
}

// A node of the stage before, as the next run sees it.
type Start { needs: Needs, lowest: i128, highest: i128 }

// Builds a stage's nodes, by what they need. Each move is added to the estimate as it's made, so
// that a plan that's too large stops early.
fn Run.nodes_from<E>(
  self,
  starts: [Start],
  later: Later,
  last: i128,
  edit estimate: Estimate,
  limit: fn(F64) fails E,
) -> Map<Needs, Node> fails E {
  var reached = Map<Needs, Node>()
  for from, start in starts {
    for choice in @choices(start.needs, later, found => limit(found * move_cost)) {
      (totals, least) = (@totals(choice.taken), later.least_total(choice.needs))
      (lowest, highest) =
        (start.lowest + totals.first, min(start.highest + totals.last, last - least))
      if lowest > highest { continue }
      edit node = reached.get_or_insert(later.merged(choice.needs), Node { lowest, highest, least })
      (node.lowest, node.highest) = (min(node.lowest, lowest), max(node.highest, highest))
      node.moves.push(Move { from, taken: choice.taken, weight: choice.weight })
      estimate.add_move(self, highest - lowest)
      limit(estimate.terms)
    }
  }

  reached
}

// Returns each way to serve some parts from this run. `limit` is on the number of choices.
fn Run.choices<E>(self, needs: Needs, later: Later, limit: fn(F64) fails E) -> List<Choice>
    fails E {
  var found: List<Choice> = [Choice { taken: 0, weight: Integer.from_int(1), needs }]
  for kind in @takers {
    for at in 0..found.size {
      var choice = copy found[at]
      for served in 1..=needs[kind] {
        if choice.taken == @exactly or (not @is_hole and choice.taken == @values.size()) { break }

        // The parts are chosen from their kind, and then the values are dealt to them in any order.
        choice.taken += 1
        places = if @is_hole { -choice.taken } else { choice.taken }
        weight = choice.weight.mul_int(choice.needs[kind] * places)
        choice.weight = integers.divide(weight, Integer.from_int(served)).0
        choice.needs[kind] -= 1
        found.push(choice)
      }
    }

    if later.floors[kind] is none { found.retain(choice => choice.needs[kind] == 0) }
    limit(F64(found.size))
  }

  found.filter(choice => @exactly is none or choice.taken == @exactly)
}

// What the runs after a stage have left for each kind.
type Later {
  // The lowest value that the kind can still get, or none if it has no later run.
  floors: List<i128?>,
  // The first kind that allows just the same later runs.
  stand_ins: List<Int>,
}

fn Later.new(runs: [Run], kinds: Int) -> Later {
  floors = List.filled_by(kinds, kind => {
    runs.filter(run => run.takers.has(kind)).map(run => run.values.first).min()
  })

  var firsts = Map<List<Bool>, Int>()
  stand_ins = List.filled_by(kinds, kind => {
    firsts.get_or_insert(runs.map(run => run.takers.has(kind)), kind)
  })

  Later { floors, stand_ins }
}

// Moves each kind's needs to its stand-in.
fn Later.merged(self, needs: Needs) -> Needs {
  var merged = List.filled(needs.size, 0)
  for kind, count in needs { merged[@stand_ins[kind]] += count }
  merged
}

// The parts that still need a value add up to at least this.
fn Later.least_total(self, needs: Needs) -> i128 {
  var least: i128 = 0
  for kind, count in needs {
    if count == 0 { continue }
    least += count * (@floors[kind] else panic("a kind is served by its last run"))
  }

  least
}

// Returns the gaps that the run at this position is the first to need. They're a common denominator
// for any way to share the parts among the runs that have its step.
fn new_gaps(runs: [Run], at: Int, kinds: [Kind]) -> List<i128> {
  step = runs[at].values.step
  if runs.find_where(run => run.values.step == step and run.values.size() > 1) != at { return [] }
  takers = Set.of(runs.filter(run => run.values.step == step).flat_map(run => copy run.takers))
  untied = kinds.sum(kind => kind.count) - runs.sum(run => run.exactly else 0)
  List.filled_by(min(takers.keys().sum(kind => kinds[kind].count), untied), nth => step * (nth + 1))
}

// A move takes about as long as this many terms, even if it has none.
const move_cost = 50.0

// It also goes through its terms about this many times.
const passes_per_move = 3.0

// About how many `terms` a plan's moves go through. No count has more than `widest`.
type Estimate { kinds: List<Kind>, widest: F64, terms: F64 = 0.0 }

// A count has a cluster of terms for each sum of the parts' widths, and a cluster grows with the
// square of their number.
fn Estimate.new(kinds: [Kind], slack: i128) -> Estimate {
  parts = F64(kinds.sum(kind => kind.count))
  Estimate { kinds, widest: most_clusters(kinds, slack) * parts.powi(2) / 2.0 }
}

// `width` is how far the move's highest total is above its lowest.
fn Estimate.add_move(edit self, run: Run, width: i128) {
  @terms += move_cost + passes_per_move * min(F64(width / run.step(@kinds)), @widest)
}

// About how many different sums the parts' widths make within the slack, up to a few thousand.
fn most_clusters(kinds: [Kind], slack: i128) -> F64 {
  var found = Set.of([i128(0)])
  for _ in 0..kinds.sum(kind => kind.count) {
    for sum in found.keys() {
      if found.size > 5_000 { return F64(found.size) }
      found.extend(
        kinds.map(kind => sum + kind.values.last - kind.values.first).filter(own => own <= slack)
      )
    }
  }

  F64(found.size)
}

// The count for each node of one stage, up to that node's last total.
//
// Each is kept multiplied by the common denominators, whose gaps are in `below`. Then every
// division is exact, and leaves only a cluster of terms for each sum of the runs' ends, however
// large the total is.
type Counts { of_nodes: List<Polynomial>, lasts: List<i128>, below: List<i128> = [] }

fn Plan.ways(self) -> Quotients {
  if @ways_sparing_memory() is some(found) { return found }

  // If any node is left, it has no needs.
  var counts = @counts_after(@stages)
  Quotients.of(counts.of_nodes.pop() else Polynomial.zero(), counts.below)
}

// The counts of the last stage but one are the largest, and each is read once. So this adds each to
// the answer as it's made, and doesn't keep them. Returns none if the plan doesn't end that simply.
fn Plan.ways_sparing_memory(self) -> Quotients? {
  [.., largest, final] = @stages else return none
  [end] = final.nodes else return none
  if not final.gaps.is_empty() { return none }

  var counts = @counts_after(@stages[..@stages.size - 2])
  @multiply_by_gaps(edit counts, largest.gaps)
  sum = final.run.arrivals(end.moves, @last, (move, shift) => {
    @count_at(largest, move.from, counts.of_nodes).scaled(move.weight, shift, @last)
  })

  Quotients.of(sum, counts.below)
}

// `stages` are the first of the plan's.
fn Plan.counts_after(self, stages: [Stage]) -> Counts {
  var counts = Counts { of_nodes: [Polynomial.one()], lasts: [@last - @least] }
  for stage in stages {
    @multiply_by_gaps(edit counts, stage.gaps)
    counts.lasts = stage.nodes.map(node => @last - node.least)
    counts.of_nodes = List.filled_by(stage.nodes.size, at => @count_at(stage, at, counts.of_nodes))
  }

  counts
}

// Makes these gaps part of the common denominator, unless that would save nothing.
fn Plan.multiply_by_gaps(self, edit counts: Counts, gaps: [i128]) {
  if counts.lasts.size.any_below(at => @would_fill(counts.of_nodes[at], gaps, counts.lasts[at])) {
    return
  }

  for at, last in counts.lasts {
    for gap in gaps {
      counts.of_nodes[at] = counts.of_nodes[at].times_binomial(:minus, gap, last)
    }
  }

  counts.below.extend(gaps)
}

// Returns the count for one node, from those of the stage before.
fn Plan.count_at(self, stage: Stage, at: Int, earlier: [Polynomial]) -> Polynomial {
  last = @last - stage.nodes[at].least
  stage.run.arrivals(stage.nodes[at].moves, last, (move, shift) => {
    earlier[move.from].scaled(move.weight, shift, last)
  })
}

// Whether clusters for these gaps would fill much of the powers that any count can have.
fn Plan.would_fill(self, count: Polynomial, gaps: [i128], last: i128) -> Bool {
  width = gaps.sum() / (gaps.first() else return false)
  var terms: i128 = 0, next = last + @unit
  for power in reverse count.powers {
    terms += min((next - power) / @unit, width)
    next = power
  }

  4 * terms > (@last - @least) / @unit
}

// Adds up what some moves bring to a node. `weighed` gives the count that a move starts from, times
// its weight and a power of x. Each Gaussian binomial is two factors more than the one before, so
// they're multiplied in by Horner's rule.
fn Run.arrivals(
  self,
  moves: [Move],
  last: i128,
  weighed: fn(Move, i128) -> Polynomial,
) -> Polynomial {
  most = moves.map(move => move.taken).max() else 0
  var sum = Polynomial.zero()
  for taken in reverse 0..=most {
    totals = @totals(taken)
    for move in moves {
      if move.taken == taken { sum = sum.plus(weighed(move, totals.first)) }
    }

    above = @values.size() + if @is_hole { taken - 1 } else { 1 - taken }
    if taken > 0 and above != taken {
      sum = sum.times_binomial(:minus, above * @values.step, last)
        .divided(taken * @values.step, last)
    }
  }

  sum
}
