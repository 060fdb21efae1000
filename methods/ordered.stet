// Parts that keep their places and may be equal. The splits are numbered in dictionary order, so
// drawing one means drawing its number, or *rank*.

import big { Integer }
import ../counting/group
import ../counting/progression { Progression }
import ../counting/series { Series }
import ../counting/sums { Sums }
import ./share { Share, Tally }

pub type Ordered {
  parts: List<Progression>,
  total: i128,
  unit: i128,
  // How far the total is above the lowest one, in units. It's none if that's out of reach.
  slack: i128?,
  // For each part, the ways for it and the later ones to use up some slack, if this one had no
  // maximum. The difference of two of these counts the splits where it's in a range of values.
  uncapped: List<Series>,
}

// `lookups` is about how many counts will be read from each series. The default suits a few draws.
pub fn Ordered.new(take parts: List<Progression>, total: i128, lookups: Int = 100) -> Ordered {
  unit = sums.unit_of(parts)
  slack = slack_of(parts, total, unit)
  var uncapped = List<Series>()
  if slack is some(last) {
    var series = Series.one(last, lookups), cap = List<i128>()
    for part in reverse parts {
      series.multiply(cap, [stride(part, unit)])
      uncapped.push(series)
      cap = [part.size() * stride(part, unit)]
    }
  }

  uncapped.reverse()
  Ordered { parts, total, unit, slack, uncapped }
}

fn slack_of(parts: [Progression], total: i128, unit: i128) -> i128? {
  (lowest, highest) = sums.extremes(parts)
  if lowest <= total <= highest and (total - lowest) % unit == 0 {
    (total - lowest) / unit
  } else {
    none
  }
}

// A part's step in units. For a part with one value, any would do.
fn stride(part: Progression, unit: i128) -> i128 {
  if part.size() == 1 { 1 } else { part.step / unit }
}

pub fn Ordered.count(self) -> Integer {
  slack = @slack else return Integer.from_int(0)
  part = @parts.first() else return Integer.from_int(1)
  @uncapped[0].at(slack).sub(@uncapped[0].at(slack - part.size() * stride(part, @unit)))
}

// Returns the split that has this rank, which is from 0 to `count() - 1`.
pub fn Ordered.nth(self, rank: Integer) -> List<i128> {
  var slack = @slack else panic("there are no splits to rank")
  var rank_left = copy rank, values = List<i128>()
  var later_room = @parts.sum(part => (part.last - part.first) / @unit)
  for at, part in @parts {
    step = stride(part, @unit)
    later_room -= (part.size() - 1) * step

    // Raising this part to `index` skips uncapped(slack) - uncapped(slack - index * step) splits.
    // Find the highest index that skips no more than the rank.
    threshold = @uncapped[at].at(slack).sub(rank_left)
    var low = max(slack - later_room, 0) / step, high = min(part.size() - 1, slack / step)
    while low < high {
      decreases high - low

      middle = high - (high - low) / 2
      if @uncapped[at].at(slack - middle * step).compare(threshold) >= 0 {
        low = middle
      } else {
        high = middle - 1
      }
    }

    slack -= low * step
    rank_left = @uncapped[at].at(slack).sub(threshold)
    values.push(part.at(low))
  }

  values
}

// Returns the shares of one part's values from `from` to `to`.
pub fn Ordered.distribution(self, position: Int, from: i128, to: i128) -> List<Share> {
  narrowed = sums.narrowed(@parts, @total, @total) else return []
  values = narrowed[position].between(from, to) else return []
  others = group.singles(@parts[..position] + @parts[position + 1..])
  rest = Sums(others, @total - values.last, @total - values.first, Int(values.size()))
  var tally = Tally {}
  for value in values.values() { tally.add(value, rest.ways(@total - value)) }
  tally.shares()
}
