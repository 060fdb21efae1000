// Parts and options that many tests and scripts use.
import ../splits { Options, Part }

pub const die = Part { min: 1, max: 6 }
pub const any_int = Part { min: Int.min_value(), max: Int.max_value() }

pub const all_different = Options { is_distinct: true }
pub const interchangeable = Options { is_interchangeable: true }
pub const both = Options { is_interchangeable: true, is_distinct: true }
