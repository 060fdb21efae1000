// Distinct or interchangeable parts with individual bounds.
//
// This sweeps through the possible values in ascending order, and decides at each how many parts
// get it. Each split is one path through the resulting graph, so counting paths counts splits. The
// work grows with the number of values times the number of sums.
//
// A path fills the ordered parts of one kind from left to right, and stands for every way to
// shuffle them afterward.

import big { Integer }
import ../counting/integers { factorial }
import ../counting/progression { Progression }
import ../counting/sums
import ./options { Options }
import ./share { Share }

// How many parts of each kind still need a value.
type Needs = List<Int>

// Every Needs that the values so far could have left, in ascending order. If they can be dealt to
// interchangeable parts in several ways, that's still one path, with several Needs.
type State = List<Needs>

// Gives the current value to these positions of the split, and goes to a node of the next stage.
type Move { positions: List<Int>, next: Int }

type Node {
  moves: List<Move> = [],
  // The extremes of what the paths to here add up to.
  least_spent: i128,
  most_spent: i128,
  // For each sum, how many paths from here to the end add up to it.
  ways: Map<i128, Integer> = Map(),
}

pub type Sweep {
  size: Int,
  // The totals whose splits it has. It takes just one total to draw or to list a distribution.
  from: i128,
  to: i128,
  // The positions of each kind of part, if the parts are ordered.
  shuffled: List<List<Int>> = [],
  values: List<i128> = [],
  // There's a stage before each value, and one after the last.
  stages: List<List<Node>> = [[]],
}

// Whether a sweep may be cheaper than inclusion and exclusion. Either is exact and fair, but they
// number the splits differently, so this decides which split some bits give.
pub fn is_worthwhile(parts: [Progression], from: i128, to: i128) -> Bool {
  narrowed = sums.narrowed(parts, from, to) else return true
  kinds = sums.kinds(narrowed)
  values = F64(kinds.sum(kind => kind.values.size()))
  totals = F64(sums.depth(narrowed, from, to) + 1)

  // The other methods are slow to count many kinds of parts, and to draw parts that are crowded.
  values * totals <= max(20_000.0, 4.0.powi(kinds.size + 2))
    or totals <= F64(parts.size).powi(3) / 16.0
}

// Whether the parts have so little to share out that hardly any split has no two of them equal.
pub fn is_packed(parts: [Progression], from: i128, to: i128) -> Bool {
  narrowed = sums.narrowed(parts, from, to) else return true
  F64(sums.depth(narrowed, from, to) + 1) <= F64(parts.size).powi(3) / 48.0
}

// Finds the splits of every total from `from` to `to`. `limit` is on the entries, which are the
// moves and the counts, and take about 100 bytes each.
pub fn Sweep.new<E>(
  parts: [Progression],
  options: Options,
  from: i128,
  to: i128,
  limit: fn(F64) fails E,
) -> Sweep fails E {
  require options.is_distinct or options.is_interchangeable

  var sweep = Sweep { size: parts.size, from, to }
  if sums.narrowed(parts, from, to) is some(narrowed) {
    moves = sweep.add_stages(narrowed, options, limit)
    sweep.count_paths(counts => limit(F64(moves) + counts))
  }

  sweep
}

// Returns how many moves it added.
fn Sweep.add_stages<E>(
  edit self,
  parts: [Progression],
  options: Options,
  limit: fn(F64) fails E,
) -> Int fails E {
  kinds = sums.kinds(parts)
  kind_values = kinds.map(kind => kind.values)
  if not options.is_interchangeable {
    everywhere = List.filled_by(parts.size, position => position)
    @shuffled = kind_values.map(kind => everywhere.filter(position => parts[position] == kind))
  }

  @values = kind_values.flat_map(kind => kind.values()).sorted()
  @values.dedup()
  @stages = [[Node { least_spent: 0, most_spent: 0 }]]

  var states: List<State> = [[kinds.map(kind => kind.count)]], moves = 0
  for stage, value in @values {
    var reached = Map<State, Node>()
    for at, state in states {
      choices = @choices(state, kind_values, value, options)
      edit node = @stages[stage][at]
      for (positions, after) in take choices {
        // A kind whose last value has gone by can't be served any more.
        var open = after
        open.retain(
          needs => needs.size.all_below(k => needs[k] == 0 or kind_values[k].last > value)
        )
        if open.is_empty() { continue }
        least_spent = node.least_spent + value * positions.size
        most_spent = node.most_spent + value * positions.size
        next = reached.position_or_insert(open, Node { least_spent, most_spent })
        edit target = reached.value_at(next)
        target.least_spent = min(target.least_spent, least_spent)
        target.most_spent = max(target.most_spent, most_spent)
        node.moves.push(Move { positions, next })
      }

      moves += node.moves.size
      limit(F64(moves))
    }

    states = reached.keys()
    @stages.push(reached.values())
  }

  moves
}

// Returns each choice of the positions that get `value`, with the state that it leaves.
fn Sweep.choices(
  self,
  state: State,
  kinds: [Progression],
  value: i128,
  options: Options,
) -> List<(List<Int>, State)> {
  var found: List<(List<Int>, State)> = [([], state)]
  takers = List.filled_by(kinds.size, kind => kind).filter(kind => kinds[kind].has(value))
  if not options.is_interchangeable {
    for kind in takers {
      needs = served(state[0], kind) else continue
      found.push(([@shuffled[kind][@shuffled[kind].size - state[0][kind]]], [needs]))
    }

    return found
  }

  filled = @size - state[0].sum()
  for copies in 1..=if options.is_distinct { 1 } else { @size - filled } {
    before = found[copies - 1].1
    var after = before.flat_map(needs => takers.filter_map(kind => served(needs, kind))).sorted()
    after.dedup()
    if after.is_empty() { break }
    found.push((List.filled_by(copies, offset => filled + offset), after))
  }

  found
}

// Returns what's needed once a part of this kind has a value, or none if they all have one.
fn served(needs: Needs, kind: Int) -> Needs? {
  if needs[kind] == 0 { return none }
  var after = copy needs
  after[kind] -= 1
  after
}

// `limit` is on the counts that this stores.
fn Sweep.count_paths<E>(edit self, limit: fn(F64) fails E) fails E {
  (from, to) = (@from, @to)
  for edit end in @stages[@values.size] {
    if from <= end.most_spent and end.least_spent <= to { end.ways[0] = Integer.from_int(1) }
  }

  var counts = 0
  for stage, value in reverse @values {
    @stages.edit_two(stage, stage + 1, (edit nodes, edit later) => {
      for edit node in nodes {
        for move in node.moves {
          for rest, ways in later[move.next].ways {
            sum = rest + value * move.positions.size
            if from - node.most_spent <= sum <= to - node.least_spent {
              integers.add_to(edit node.ways, sum, ways)
            }
          }
        }
      }
    })

    counts += @stages[stage].sum(node => node.ways.size)
    limit(F64(counts))
  }
}

// The number of splits, of all the totals that were asked for.
pub fn Sweep.count(self) -> Integer {
  integers.sum(@stages[0].flat_map(start => start.ways.values())).mul(@shuffles())
}

// How many splits each path stands for.
fn Sweep.shuffles(self) -> Integer {
  var product = Integer.from_int(1)
  for positions in @shuffled { product = product.mul(factorial(positions.size)) }
  product
}

pub fn Sweep.lengths(self) -> List<Share> { [Share { value: @size, ways: @count() }] }

fn Sweep.total(self) -> i128 {
  require @from == @to

  @from
}

// Returns the split that has this rank, counting from 0.
pub fn Sweep.nth(self, rank: Integer) -> List<i128> {
  (path, shuffle) = integers.divide(rank, @shuffles())
  var split = @follow(path), orders = shuffle
  for positions in @shuffled {
    (rest, order) = integers.divide(orders, factorial(positions.size))
    var values = positions.map(position => split[position])
    integers.rearrange(edit values, order)
    for at, position in positions { split[position] = values[at] }
    orders = rest
  }

  split
}

// Returns the values along the path that has this rank.
fn Sweep.follow(self, rank: Integer) -> List<i128> {
  var split = List.filled(@size, i128(0)), at = 0, left = @total(), rank_left = copy rank
  for stage, value in @values {
    for move in @stages[stage][at].moves {
      rest = left - value * move.positions.size
      ways = @stages[stage + 1][move.next].ways.get(rest) else continue
      if rank_left.compare(ways) < 0 {
        for position in move.positions { split[position] = value }
        (at, left) = (move.next, rest)
        break
      }

      rank_left = rank_left.sub(ways)
    }
  }

  split
}

// Returns the shares of all the values at one position.
pub fn Sweep.distribution(self, position: Int) -> List<Share> {
  // A shuffle is as likely to bring any position of the same kind to this one.
  sources = @shuffled.first_where(positions => positions.has(position)) else [position]
  weight = integers.divide(@shuffles(), Integer.from_int(sources.size)).0
  var shares = List<Share>()

  // For each node of the stage, how many paths lead to it with each sum still to be spent.
  var paths: List<Map<i128, Integer>> = [Map.of_pairs([(@total(), Integer.from_int(1))])]
  for stage, value in @values {
    later = @stages[stage + 1]
    var next_paths = List.filled(later.size, Map<i128, Integer>()), ways = Integer.from_int(0)
    for at, node in @stages[stage] {
      for move in node.moves {
        for left, leading in paths[at] {
          rest = left - value * move.positions.size
          following = later[move.next].ways.get(rest) else continue
          if move.positions.any(filled => sources.has(filled)) {
            ways = ways.add(leading.mul(following))
          }

          integers.add_to(edit next_paths[move.next], rest, leading)
        }
      }
    }

    if not ways.is_zero() {
      shares.push(Share { value: Int(value), ways: ways.mul(weight) })
    }

    paths = next_paths
  }

  shares
}
