// Checks what the two public draws do with a caller's bits, at every width that a try can have.
//
// There are too many patterns to try them all. So these requests have splits that spell out their
// own ticket in binary, which shows where each bit went. A draw is fair if each try takes all of
// its ticket from bits that no other try uses, and if the first try that wins decides.

import random
import ../splits { OutOfBits, Part, Splits }

// These are all the widths up to three words and a byte.
const widest = 200

// The tickets have `width` bits, and those that start with two ones lose. The first part is a
// ticket's top two bits, each later part is one more bit, and the last makes up the total.
fn spelling(width: Int) -> Splits {
  digits = [Part { min: 0, max: 2 }] + List.filled(width - 2, Part { min: 0, max: 1 })
  Splits(0, digits + [Part { min: -width, max: 0 }])
}

// Returns the split that a try wins, or none if it loses. Its bits are given highest first.
fn spelled(bits: [Int], width: Int) -> List<Int>? {
  ticket = bits.last_items(width)
  if ticket[0] == 1 and ticket[1] == 1 { return none }
  digits = [2 * ticket[0] + ticket[1]] + ticket[2..]
  digits + [-digits.sum()]
}

// Returns the random bits of some tries that lose, and then of one that wins. Each is `size` long.
fn tries_until_a_win(edit rng: random.Rng, width: Int, size: Int, losses: Int) -> List<List<Int>> {
  var tries = List<List<Int>>()
  while tries.size <= losses {
    bits = List.filled_by(size, _ => rng.below(2))
    if (spelled(bits, width) is none) == (tries.size < losses) { tries.push(bits) }
  }

  tries
}

fn number(bits: [Int]) -> u64 {
  var sum: u64 = 0
  for bit in bits { sum = sum * 2 + u64(bit) }
  sum
}

test "draw_from reads each try from the next whole bytes, highest first" {
  for width in 2..=widest {
    splits = spelling(width)
    var rng = random.new(u64(width))
    for losses in 0..4 {
      tries = tries_until_a_win(edit rng, width, width.round_up(8), losses)
      bytes = tries.flat_map(bits => bits.chunks(8).map(byte => u8(number(byte))))
      expected = spelled(tries[losses], width)
      expect splits.draw_from(bytes) == expected
      expect splits.draw_from(bytes + rng.bytes(60)) == expected

      // Part of a try is no try, since padding it would favor some splits.
      expect splits.draw_from(bytes[..bytes.size - 1]) fails OutOfBits {}
    }
  }
}

test "draw reads each try from the next whole words, lowest first" {
  for width in 2..=widest {
    splits = spelling(width)
    var rng = random.new(u64(width))
    for losses in 0..4 {
      tries = tries_until_a_win(edit rng, width, width.round_up(64), losses)
      words = tries.flat_map(bits => bits.chunks(64).map(number).reversed())
      var used = 0
      drawn = splits.draw(() => {
        used += 1
        words.get(used - 1) else fail OutOfBits {}
      })

      expect drawn == spelled(tries[losses], width)
      expect used == words.size
    }
  }
}

// A draw that gave up and settled for something would favor that split.
test "neither draw gives up after a long run of losses" {
  splits = spelling(16)
  expected = spelled(List.filled(16, 0), 16)
  expect splits.draw_from(List.filled(2 * 5_000, u8(255)) + [0, 0]) == expected

  var used = 0
  drawn = splits.draw(() => {
    used += 1
    if used <= 5_000 { ~u64(0) } else { 0 }
  })

  expect drawn == expected and used == 5_001
}
