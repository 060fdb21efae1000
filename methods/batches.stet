// Alike parts whose lengths are far apart, with a method for each batch of lengths that are close.
//
// One method's series have to be as long as its longest split, and as deep as its deepest. So 2
// parts with a million to share out and 10,000 parts with nothing are each quick, but not together.

import big { Integer }
import ../counting/integers
import ./method { Method }
import ./share { Scales, Share, Tally }

// Each ticket of a method is repeated `copies` times, so that every split has equally many.
pub type Batches { all: List<Batch>, pub readonly tickets_per_split: Integer }

type Batch { method: Method, copies: Integer, tickets: Integer }

// Cuts ascending lengths wherever one is over about twice the last. A range is never cut.
pub fn cut(lengths: [Size]) -> List<List<Size>> {
  var batches = List<List<Size>>(), start = 0
  for end in 1..=lengths.size {
    if end == lengths.size or lengths[end] / 2 > lengths[end - 1] {
      batches.push(lengths[start..end])
      start = end
    }
  }

  batches
}

// The methods are in ascending order of their lengths.
pub fn Batches.new(take methods: List<Method>) -> Batches {
  var tickets_per_split = Integer.from_int(1), all = List<Batch>()
  for method in methods {
    tickets_per_split = integers.lcm(tickets_per_split, method.tickets_per_split())
  }

  for method in take methods {
    copies = integers.divide(tickets_per_split, method.tickets_per_split()).0
    all.push(Batch { tickets: method.tickets().mul(copies), copies, method })
  }

  Batches { all, tickets_per_split }
}

pub fn Batches.lengths(self) -> List<Share> { @all.flat_map(batch => batch.method.lengths()) }

pub fn Batches.tickets_by_length(self) -> List<Integer> {
  @all.flat_map(batch => batch.method.tickets_by_length().map(own => own.mul(batch.copies)))
}

pub fn Batches.tickets(self) -> Integer { integers.sum(@all.map(batch => batch.tickets)) }

// Returns the split that a ticket wins, or none if it's a losing one.
pub fn Batches.redeem(self, ticket: Integer) -> List<i128>? {
  (at, place) = integers.locate(ticket, @all.map(batch => batch.tickets))
  @all[at].method.split_won_by(integers.divide(place, @all[at].copies).0)
}

// Returns the shares of the values from `from` to `to` at one position.
pub fn Batches.distribution(
  self,
  position: Int,
  from: i128,
  to: i128,
  scales: Scales,
) -> List<Share> {
  var tally = Tally {}
  for batch in @all {
    if not batch.method.lengths().any(line => position < line.value) { continue }
    for line in batch.method.distribution(position, from, to, scales) {
      tally.add(line.value, line.ways)
    }
  }

  tally.shares()
}

expect cut([0, 1, 2, 3]) == [[0, 1, 2, 3]] and cut([0, 2, 5, 12, 13]) == [[0], [2, 5], [12, 13]]
