# splits
Breaks a whole number into random parts, each with its own minimum, maximum and step, with every valid split exactly as likely as every other. Use it for test data that has to add up, such as invoice lines that make a known total. If the number of parts is free, you can instead choose how likely each number is.

Add it to a Stet project with `stet add PATH_TO_THIS_FOLDER local/splits`.

```stet
import random
import local/splits { Options, Part, Splits }

fn main() {
  var rng = random.new(2027)

  // Three invoice lines, in cents, that come to $250.00.
  labor = Part { min: 50_00, max: 200_00, step: 25_00 }
  goods = Part { min: 1_00, max: 150_00 }
  invoice = Splits(250_00, [labor, goods, goods])
  Console.print("{invoice.draw(() => rng.next())} is one of {invoice.count}")
  for share in invoice.distribution(0) {
    Console.print("labor is {share.value} in {share.ways} of them")
  }

  // Any number of different dice that make 10, in no particular order.
  options = Options { is_interchangeable: true, is_distinct: true }
  dice = Splits.any_number(10, Part { min: 1, max: 6 }, options)
  Console.print("{dice.draw_from(rng.bytes(dice.enough_bytes()))} is one of {dice.count}")

  // This prints "no split has that total: the nearest are 7500 and 10000".
  _ = Splits(80_00, [labor]) catch refusal {
    Console.print("{refusal}")
    return
  }
}
```

demo/main.stet is a longer program.

| Call | What it does |
|-|-|
| `Part { min, max, step }` | Allows `min`, `min + step` and so on, up to at most `max`. The step is 1 by default. |
| `Splits(total, parts, options)` | Prepares the splits that have one value for each part. Do this once, and draw often. |
| `Splits.any_number(total, part, options, fewest, most, spread)` | The same for a free number of alike parts, by default 1 or more. The `spread`, below, says how likely each length is. |
| `count` | The exact number of splits, as a `big.Integer`. |
| `draw(next_bits)` | Draws a split, calling `next_bits` for 64 random bits at a time. It retries until it has one, so a source that's stuck may hang it. |
| `draw_from(bytes)` | Draws a split from random bytes, and fails with `OutOfBits` if they run out. With `enough_bytes()` of them, that happens less than once in 2^64 draws. |
| `distribution(position, from, to)` | Lists each `value` of one part, with the `ways`: how many splits give it that value. `from` and `to` are optional, for a part with too many values to list. |
| `lengths()` | The same for the number of parts. |
| `chances(position, from, to)` | Lists the same values as `distribution`, each with its exact `probability`: a `numerator` and a `denominator` in lowest terms, which print as in `1/4`. With no range, they add up to the chance that a split is long enough to have the position. |
| `length_chances()` | The same for the number of parts. |
| `without(used)` | Returns a request that leaves out a list of splits, as shown below. |

Both options are off by default. With `is_distinct`, no two parts are equal. With `is_interchangeable`, rearrangements are one outcome, which is given in ascending order, so position 0 is the smallest value. If such parts have different bounds, the values fit them in some order, which needn't be that one.

**The same request and bits give the same split within one version,** whatever was drawn before. A later version may give another, so a test that keeps a seed may get a different split when you upgrade.

A total that can't be reached fails with `:unreachable(nearest)`, where `nearest.below` and `nearest.above` are the closest that can be, or none. The other refusals are `:bad_part(position)`, `:bad_lengths`, `:bad_weights(problem)`, and `:needs_most` for a free number of parts that could add up to 0.

## Leaving out splits that you've used
```stet
import random
import local/splits { Part, Splits }

fn main() {
  var rng = random.new(2027)
  die = Part { min: 1, max: 6 }

  // This prints the other four throws that make 7, once each.
  var unused = Splits(7, [die, die]).without([[1, 6], [3, 4]])
  loop {
    split = unused.draw(() => rng.next())
    Console.print("{split}")
    unused = unused.without([split]) catch :none_left { break }
  }
}
```

A split that's left out is never drawn, counted or reported. `without` fails with `:none_left` if no split would remain. The request that you started from is unchanged, and the two share what was prepared. Repeats, and entries that aren't splits of this request, are ignored. Interchangeable values may be in any order. Evenly or by weight, a length with no split left is passed over, and the rest share its chance. Ask the new request for its own `enough_bytes()`, which may be more.

## How likely each number of parts is
Nearly all invoices of 1 to 10 lines that make $1,000.00 have 10 lines. To see short ones too, draw them evenly, or by weight:

```stet
import random
import local/splits { Part, Splits, Weight }

fn main() {
  var rng = random.new(2027)
  line = Part { min: 1_00, max: 1_000_00 }

  // Each length from 1 to 10 has a chance of 1/10.
  invoices = Splits.any_number(1_000_00, line, most: 10, spread: :evenly)
  for _ in 0..5 { Console.print("{invoices.draw(() => rng.next())}") }

  // This prints 3/4 for 1 line, and 1/4 for 10.
  weights = [Weight { length: 1, weight: 3 }, Weight { length: 10, weight: 1 }]
  mostly_short = Splits.any_number(1_000_00, line, spread: :by_weight(weights))
  for chance in mostly_short.length_chances() {
    Console.print("{chance.value}: {chance.probability}")
  }
}
```

| Spread | A length's chance |
|-|-|
| `:by_splits`, the default | Its share of all the splits, so every split is equally likely. |
| `:evenly` | The same for every length that has a split. |
| `:by_weight(weights)` | Its weight, over the sum of the weights of the allowed lengths that have a split. |

Splits of one length are always equally likely. `count` and `ways` stay plain numbers of splits, so evenly or by weight, `ways` over `count` isn't a chance: ask for `chances`. Under those two, running out of bytes may fall more on one length than another, but never more on one split than another of its length.

By weight, a length is allowed only if it's listed with a weight above 0, and is within `fewest` and `most`, so the empty split needs `fewest: 0`. No `most` is needed. Splits of other lengths are never drawn, counted or reported, and the nearest totals are those that an allowed length can reach. The `problem` with bad weights is `:negative(length)`, `:repeated(length)` or `:none_allowed`. A bad part is reported first, then bad lengths, then bad weights, and last an unreachable total.

## How large a request can be
Any Int can be a total or a bound, and no request is refused for its size. But exact counting is hard in general, so a request that's far larger than these may take very long or run out of memory. The times are from one core, and are only a guide.

| Parts | Total | To prepare | To draw |
|-|-|-|-|
| 20 alike, ordered or not | 10^12 | under 0.1 s | 10 ms |
| 1,000 dice, ordered | 3,500 | 0.4 s, 400 MB | 1 ms |
| Any number from 100 to 5,000, ordered | 10^5 | 0.2 s | 40 ms |
| 10 with individual bounds | 10^8 | under 1 ms | 15 ms |
| 10 with individual bounds, distinct | 500 to 10^5 | 0.1 to 1 s | 0.1 ms |
| 7 with individual bounds, interchangeable | 10^5 | 0.4 s | 3 ms |

These limits are settled, and will stay:
- **A source of bits that's stuck may hang a draw, even one that worked before its split was left out.** For two dice that make 7, `draw(() => 0)` gives [1, 6], and after `without([[1, 6]])` it never returns. So use a seeded generator in place of a constant, or use `draw_from`.
- **One different part among thousands of alike ones can take gigabytes.** 2,000 dice and one part up to 8 take 3.3 GB.
- **Twenty distinct or interchangeable parts that all differ can be out of reach,** even at a tiny total.
- **For any number of interchangeable parts, one line of a distribution can take as long as the whole list.**
- **Crowded parts beside unrelated steps can use up memory as well as time.** Twelve interchangeable parts from 1 to 12, with four from 0 to 20,000 in steps of 2, 3, 5 and 7, making 50,000, ran out of 8 GB.
- **Thirteen distinct, interchangeable parts of three kinds with different steps can take over 30 s** at a total of 1,000,000.

[SIZES.md](SIZES.md) has the full tables and the other limits.

## What's proved and what's tested
**Checked on every draw.** A drawn split adds up to exactly your total, has an allowed number of parts, keeps to each part's bounds and step, and has no equal parts if you asked for distinct ones. Interchangeable parts come in ascending order, and meet those rules in some order. It's proved that no draw returns a split that breaks these rules. That holds because each split is checked before it's returned, and a wrong one would panic. That it never does panic is only tested.

**Proved,** for calls that return. A draw is a series of *tries*. Each reads some bits as a number, its *ticket*, which either wins a split or loses. Evenly or by weight, if several lengths have splits, a series of *picks* comes first. Each reads some bits as a number, which either chooses the length or loses.
- **A split that you left out is never drawn,** by either draw, whatever the order of its interchangeable values, and even after you leave out more. A try that finds any other split still wins. That every other split can still be drawn, and equally often, is only tested.
- **`without` leaves out only splits that you listed,** and each one that it leaves out comes off the `count` once. That it recognizes every listed split, and so takes them all off the `count`, is only tested. The total, parts, options and spread stay the same.
- **`without` never returns a request whose count is 0.** Its only refusal is `:none_left`, which never comes for a list that's shorter than the count.
- **No bits are used twice.** In both draws, each pick and each try gets the next unused bits, and enough of them to spell any of its numbers. A number that's too large loses. The answer is the first try that wins, and `draw_from` fails only when too few bytes remain for the next pick or try. Which split a ticket wins is only tested. So is the one line through which `draw` calls your source.
- **Lengths are picked by their weights.** Each length on offer is chosen by exactly as many numbers as its weight, or by one number if you draw evenly. The first pick that wins stands, however many tries then lose. That the split has that length is checked on every draw. Which lengths are on offer is only tested: they should be the allowed ones that have a split left, once each, both before and after `without`.
- **With `enough_bytes()` of fair bytes, a draw runs out less than once in 2^64.** If there are picks, they and the tries each have a share of the bytes, which runs out less than once in 2^65 for any length. This relies on the package's own count of the winning tickets, which is only tested.
- **A bad request gets the right refusal.** `:bad_part`, `:bad_lengths`, `:needs_most` and `:bad_weights` are given for just the requests that call for them, and a problem that's reported in your weights is one that they have. Which totals are `:unreachable` is only tested.

The proofs about `draw` are checked with this package's own sources of bits, and suppose that yours doesn't itself draw a split. Nothing proves that a call ends, or that it doesn't panic or run out of memory.

**Only tested.** The counts, the distributions, the chances that you're told, the nearest totals, which totals are refused, and that every split has equally many winning tickets. So that all splits are equally likely, or evenly and by weight all those of one length, rests on these tests, as well as on the proofs above.
- Small requests of every kind are compared with a model that tries all combinations. Each is drawn with every pattern of bits for one try, through both `draw` and `draw_from`, to see that each split comes up equally often. The patterns that lose give the exact chance that `enough_bytes()` runs out.
- Small requests that are drawn evenly or by weight get the same, with every pattern for one try after each pick that wins. Their chances are compared exactly with the model's. tests/spreads.tests has worked examples, and test/spreads.stet compares the chances of larger requests with samples from both draws.
- Small requests of every kind and spread get the same after lists of splits and near misses are left out. That tests what's counted and reported afterward, that `:none_left` comes just when no split would remain, and that a list that leaves nothing out changes no answer or draw. It also checks the request that you started from, which the language keeps `without` from changing. tests/without.tests has worked examples, and test/without.stet draws every invoice once, and limits the time and memory that leaving out takes.
- tests/bits.tests follows each bit through both draws, for tries of 2 to 200 bits, and past losing tries.
- tests/many_parts.tests compares up to 32 parts with a model that adds up counts. For ordered parts that may be equal, it checks the count, a distribution and which split some tickets win. For alike, interchangeable ones it checks the count.
- The method for long, ordered splits is given small requests too, and compared with the first model for every pattern of bits. Up to 40 parts, methods/long.tests checks its counts, its distributions and which split some tickets win. tests/long.tests makes every call on thousands of parts within 200 MB.
- methods/distinct.tests compares up to 12 ordered, distinct parts with a model that hands out one value at a time. It checks counts and shares, by both ways of counting.
- Parts that are too wide to list are compared with the model where their splits are few: near either end of their totals, or beside parts with few values. Some tests also limit the time, memory or tries that a request may take.
- Larger requests are compared with some known counts. test/large.stet checks that their distributions agree with their counts and totals, and with samples from both draws. A sample shows only a large bias.
- test/alike_parts.stet, test/distinct_parts.stet and test/refusals.stet check known counts, distributions and refusals of hundreds of alike parts and of distinct ones, within 10 or 30 s and 1 GB. They and slow/distinct_parts.stet also draw requests like those, and check their time and memory, and that their answers agree with each other. The slow one takes over a minute, so run it by hand, like the next.
- slow/long.stet checks the counts, draws and memory of the longest requests, such as any number of parts that make 10,000, by splits and evenly. It takes a minute, so run it by hand: `stet build slow/long.stet -o tmp/long && tmp/long`.

## How it works
counting/ finds exact coefficients of the parts' generating functions. methods/ has a way to count and draw for each kind of request, and methods/method.stet picks among them. A draw turns bits into a ticket number, and throws away losing tickets in place of rounding them, so nothing is biased. Ordered, distinct parts are counted by methods/ties.stet or methods/runs.stet, whichever is less work. Where most tickets would lose, methods/grouped.stet keeps one kind of them apart, or methods/crowded.stet numbers the splits directly. Where tables for every part wouldn't fit, methods/long.stet draws the sum of each half in turn, or one part at a time by a formula. Weighted lengths that are far apart are counted separately, by methods/batches.stet. spread.stet checks the weights, and pools.stet picks a length by them. The tickets of a split that's left out lose, and proved.stet shows that no draw gives it. odds.stet works out how many tries are enough, and proofs/odds.stet shows why.
