// Picks the way to count and draw that suits a request, and gives them all one interface.

import big { Integer }
import ../counting/progression { Progression }
import ../counting/sums
import ./options { Options }
import ./ordered { Ordered }
import ./share { Share }
import ./sweep { Sweep }

pub type Method = ordered(Ordered) | sweep(Sweep, i128)

pub fn Method.new(parts: [Progression], options: Options, total: i128) -> Method {
  if not options.is_distinct and not options.is_interchangeable {
    return :ordered(Ordered(parts, total))
  }

  :sweep(Sweep(parts, options, total, total), total)
}

// Whether some split has a total from `from` to `to`.
pub fn reaches(parts: [Progression], options: Options, from: i128, to: i128) -> Bool {
  // Order changes how many splits a total has, but not whether it has any.
  count = if options.is_distinct {
    Sweep(parts, Options { is_interchangeable: true, is_distinct: true }, from, to).count()
  } else {
    sums.ways_between(parts, from, to)
  }

  not count.is_zero()
}

pub fn Method.count(self) -> Integer {
  match self {
    :ordered(method) => method.count()
    :sweep(method, _) => method.count()
  }
}

// Returns the split that has this rank, which is from 0 to `count() - 1`.
pub fn Method.nth(self, rank: Integer) -> List<i128> {
  match self {
    :ordered(method) => method.nth(rank)
    :sweep(method, total) => method.nth(total, rank)
  }
}

// Returns the shares of the values from `from` to `to`, at a position that some split has.
pub fn Method.distribution(self, position: Int, from: i128, to: i128) -> List<Share> {
  match self {
    :ordered(method) => method.distribution(position, from, to)
    :sweep(method, total) =>
      method.distribution(total, position).filter(line => from <= line.value <= to)
  }
}
