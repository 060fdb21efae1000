// One interface for all the ways to count and draw. choose.stet says which a request gets.
//
// A draw is a lottery. A method has some number of *tickets*, and each either wins a split or
// loses. Every split has the same number of winning tickets, so they're all equally likely.

import big { Integer }
import ../counting/integers
import ./alike { Alike }
import ./batches { Batches }
import ./crowded { Crowded }
import ./distinct { Distinct }
import ./long { Long }
import ./ordered { Ordered }
import ./overlapping { Overlapping }
import ./share { Scales, Share }
import ./sweep { Sweep }

pub type Method =
  | ordered(Ordered)
  | long(Long)
  | alike(Alike)
  | sweep(Sweep)
  | distinct(Distinct)
  | overlapping(Overlapping)
  // Counts by the inner method, which would lose too many tries if it drew.
  | crowded(Method, Crowded)
  | batches(Batches)

// How many splits have each number of parts.
pub fn Method.lengths(self) -> List<Share> {
  match self {
    :ordered(method) => method.lengths()
    :long(method) => method.lengths()
    :alike(method) => method.lengths()
    :sweep(method) => method.lengths()
    :distinct(method) => method.lengths()
    :overlapping(method) => method.lengths()
    :crowded(method, _) => method.lengths()
    :batches(method) => method.lengths()
  }
}

pub fn Method.count(self) -> Integer { integers.sum(@lengths().map(line => line.ways)) }

pub fn Method.tickets(self) -> Integer {
  match self {
    :ordered(_) | :long(_) | :sweep(_) => @count()
    :alike(method) => method.tickets()
    :distinct(method) => method.tickets()
    :overlapping(method) => method.staircase.tickets()
    :crowded(_, method) => method.count()
    :batches(method) => method.tickets()
  }
}

// How many tickets are for each line of `lengths()`. They're numbered in that order.
pub fn Method.tickets_by_length(self) -> List<Integer> {
  match self {
    :ordered(_) | :long(_) => @lengths().map(line => line.ways)
    :alike(method) => method.tickets_by_length()
    :batches(method) => method.tickets_by_length()
    :sweep(_) | :distinct(_) | :overlapping(_) | :crowded(_, _) => [@tickets()]
  }
}

pub fn Method.tickets_per_split(self) -> Integer {
  match self {
    :ordered(_) | :long(_) | :sweep(_) | :distinct(_) | :crowded(_, _) => Integer.from_int(1)
    :alike(method) => method.tickets_per_split
    :batches(method) => method.tickets_per_split
    :overlapping(method) => method.staircase.tickets_per_split()
  }
}

// Returns the split that a ticket from 0 to `tickets() - 1` wins, or none if it loses.
// The claims about a try cover every call of this, so a method that passes a ticket on to another
// calls `split_won_by`.
pub fn Method.redeem(self, ticket: Integer) -> List<i128>? { @split_won_by(ticket) }

pub fn Method.split_won_by(self, ticket: Integer) -> List<i128>? {
  match self {
    :ordered(method) => method.nth(ticket)
    :long(method) => method.nth(ticket)
    :alike(method) => method.redeem(ticket)
    :sweep(method) => method.nth(ticket)
    :distinct(method) => method.redeem(ticket)
    :overlapping(method) => method.redeem(ticket)
    :crowded(_, method) => method.nth(ticket)
    :batches(method) => method.redeem(ticket)
  }
}

// Returns the shares of the values from `from` to `to`, at a position that some split has.
// `scales` is for a request with several lengths, so only the methods for alike parts read it.
pub fn Method.distribution(
  self,
  position: Int,
  from: i128,
  to: i128,
  scales: Scales,
) -> List<Share> {
  match self {
    :ordered(method) => method.distribution(position, from, to, scales)
    :long(method) => method.distribution(position, from, to, scales)
    :alike(method) => method.distribution(position, from, to, scales)
    :sweep(method) => method.distribution(position).filter(line => from <= line.value <= to)
    :distinct(method) => method.distribution(position, from, to)
    :overlapping(method) => method.distribution(position, from, to)
    :crowded(method, _) => method.distribution(position, from, to, scales)
    :batches(method) => method.distribution(position, from, to, scales)
  }
}
