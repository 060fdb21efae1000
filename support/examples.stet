// Parts, options and shorthands that the worked examples share.
import ../splits { Chance, Options, Part, Share, Spread, Weight }

pub const die = Part { min: 1, max: 6 }
pub const any_int = Part { min: Int.min_value(), max: Int.max_value() }

pub const all_different = Options { is_distinct: true }
pub const interchangeable = Options { is_interchangeable: true }
pub const both = Options { is_interchangeable: true, is_distinct: true }

pub fn weighted(pairs: [(Int, Int)]) -> Spread {
  :by_weight(pairs.map(((length, weight)) => Weight { length, weight }))
}

pub fn ways(shares: [Share]) -> Text { shares.map(line => "{line.value}: {line.ways}").join(", ") }

pub fn shown(chances: [Chance]) -> Text {
  chances.map(line => "{line.value}: {line.probability}").join(", ")
}
