// This file is only here for its proofs, which are about several calls. Users can't import it.
import random
import ./splits { Splits, is_new }

// A split that was left out is never drawn, even after more have been.
pub fn draw_without(
  all: Splits,
  used: [List<Int>],
  later: [List<Int>],
  edit rng: random.Rng,
) -> List<Int> {
  claim if succeeds {
    is_new(result, used, all.options) and is_new(result, later, all.options)
  }

  all.without(used).without(later).draw(() => rng.next())
}

// The same for the other way to draw.
pub fn draw_from_without(
  all: Splits,
  used: [List<Int>],
  later: [List<Int>],
  bytes: [u8],
) -> List<Int> {
  claim if succeeds {
    is_new(result, used, all.options) and is_new(result, later, all.options)
  }

  all.without(used).without(later).draw_from(bytes)
}
