// How many tries a draw needs, so that it almost never loses them all.

part proofs/odds

import big { Integer }

// `winners` is how many of the patterns of `bits` bits win a try.
pub fn enough_tries(winners: Integer, bits: Size) -> Integer {
  claim if 1 <= winners.value() <= big.power(2, bits) {
    is_almost_sure(winners.value(), big.power(2, bits), result.value())
  }

  // A try wins with some chance p, so 45 / p tries all lose with a chance below e^-45.
  tries = Integer.from_int(45).shl(bits).div_rounded(winners, :ceiling) else panic("no try can win")
  proof if 1 <= winners.value() <= big.power(2, bits) {
    seldom_all_lost(winners.value(), big.power(2, bits), tries.value(), 2048)
  }

  tries
}

// Of all the ways to fill this many tries, fewer than one in 2^64 lose every one of them.
pub spec fn is_almost_sure(winners: Int, patterns: Int, tries: Int) -> Bool {
  tries >= 1 and (patterns - winners).power(tries) * (1 << 64) < patterns.power(tries)
}
