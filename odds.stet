// How many tries a draw needs, so that it almost never loses them all.

part proofs/odds

import big { Integer }

// A draw may run out once in 2^64. If it has two stages, each takes half of that risk. A risk is 1
// in 2^exponent, and e^-factor is below it.
pub table Risk | exponent: Int | factor: Int {
  whole        | 64            | 45
  half         | 65            | 46
}

// `winners` is how many of the patterns of `bits` bits win a try.
pub fn enough_tries(winners: Integer, bits: Size, risk: Risk) -> Integer {
  claim if 1 <= winners.value() <= big.power(2, bits) {
    is_almost_sure(winners.value(), big.power(2, bits), result.value(), risk.exponent)
  }

  // A try wins with some chance p, so factor / p tries all lose with a chance below e^-factor.
  tries = Integer.from_int(risk.factor).shl(bits).div_rounded(winners, :ceiling)
    else panic("no try can win")
  proof if 1 <= winners.value() <= big.power(2, bits) {
    seldom_all_lost(winners.value(), big.power(2, bits), tries.value(), risk.factor, risk.exponent)
  }

  tries
}

// Of all the ways to fill this many tries, fewer than one in 2^exponent lose every one of them.
pub spec fn is_almost_sure(winners: Int, patterns: Int, tries: Int, exponent: Int) -> Bool {
  tries >= 1 and (patterns - winners).power(tries) * Int(2).power(exponent) < patterns.power(tries)
}
