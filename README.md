# splits
Breaks a whole number into random parts, each with its own minimum, maximum and step, with every valid split exactly as likely as every other. Use it for test data that has to add up, such as invoice lines that make a known total. If the number of parts is free, you can instead choose how likely each number is.

Add it to a Stet project with `stet add PATH_TO_THIS_FOLDER local/splits`.

```stet
import random
import local/splits { Options, Part, Splits }

fn main() {
  var rng = random.new(2027)

  // Three invoice lines, in cents, that come to $250.00.
  labor = Part { min: 50_00, max: 200_00, step: 25_00 }
  goods = Part { min: 1_00, max: 150_00 }
  invoice = Splits(250_00, [labor, goods, goods])
  Console.print("{invoice.draw(() => rng.next())} is one of {invoice.count}")
  for share in invoice.distribution(0) {
    Console.print("labor is {share.value} in {share.ways} of them")
  }

  // Any number of different dice that make 10, in no particular order.
  options = Options { is_interchangeable: true, is_distinct: true }
  dice = Splits.any_number(10, Part { min: 1, max: 6 }, options)
  Console.print("{dice.draw_from(rng.bytes(dice.enough_bytes()))} is one of {dice.count}")

  // This prints "no split has that total: the nearest are 7500 and 10000".
  _ = Splits(80_00, [labor]) catch refusal {
    Console.print("{refusal}")
    return
  }
}
```

demo/main.stet is a longer program.

| Call | What it does |
|-|-|
| `Part { min, max, step }` | Allows `min`, `min + step` and so on, up to at most `max`. The step is 1 by default. |
| `Splits(total, parts, options)` | Prepares the splits that have one value for each part. Do this once, and draw often. |
| `Splits.any_number(total, part, options, fewest, most, spread)` | The same for a free number of alike parts, by default 1 or more. The `spread`, below, says how likely each length is. |
| `count` | The exact number of splits, as a `big.Integer`. |
| `draw(next_bits)` | Draws a split, calling `next_bits` for 64 random bits at a time. It retries until it has one, so a source that's stuck may hang it. |
| `draw_from(bytes)` | Draws a split from random bytes, and fails with `OutOfBits` if they run out. With `enough_bytes()` of them, that happens less than once in 2^64 draws. |
| `distribution(position, from, to)` | Lists each `value` of one part, with the `ways`: how many splits give it that value. `from` and `to` are optional, for a part with too many values to list. |
| `lengths()` | The same for the number of parts. |
| `chances(position, from, to)` | Lists the same values as `distribution`, each with its exact `probability`: a `numerator` and a `denominator` in lowest terms, which print as in `1/4`. With no range, they add up to the chance that a split is long enough to have the position. |
| `length_chances()` | The same for the number of parts. |
| `without(used)` | Returns a request that leaves out a list of splits, as shown below. |

Both options are off by default. With `is_distinct`, no two parts are equal. With `is_interchangeable`, rearrangements are one outcome, which is given in ascending order, so position 0 is the smallest value. If such parts have different bounds, the values fit them in some order, which needn't be that one.

**The same request and bits give the same split within one version,** whatever was drawn before. A later version may give another, so a test that keeps a seed may get a different split when you upgrade.

A total that can't be reached fails with `:unreachable(nearest)`, where `nearest.below` and `nearest.above` are the closest that can be, or none. The other refusals are `:bad_part(position)`, `:bad_lengths`, `:bad_weights(problem)`, and `:needs_most` for a free number of parts that could add up to 0.

## Leaving out splits that you've used
```stet
import random
import local/splits { Part, Splits }

fn main() {
  var rng = random.new(2027)
  die = Part { min: 1, max: 6 }

  // This prints the other four throws that make 7, once each.
  var unused = Splits(7, [die, die]).without([[1, 6], [3, 4]])
  loop {
    split = unused.draw(() => rng.next())
    Console.print("{split}")
    unused = unused.without([split]) catch :none_left { break }
  }
}
```

A split that's left out is never drawn, counted or reported. `without` fails with `:none_left` if no split would remain. The request that you started from is unchanged, and the two share what was prepared. Repeats, and entries that aren't splits of this request, are ignored. Interchangeable values may be in any order. Evenly or by weight, a length with no split left is passed over, and the rest share its chance. Ask the new request for its own `enough_bytes()`, which may be more.

**A source of bits that's stuck may hang a draw, even one that worked before its split was left out.** For two dice that make 7, `draw(() => 0)` gives [1, 6], and after `without([[1, 6]])` it never returns. So don't stub the bits with a constant: use a seeded generator, or `draw_from`, which fails when its bytes run out.

## How likely each number of parts is
Nearly all invoices of 1 to 10 lines that make $1,000.00 have 10 lines. To see short ones too, draw them evenly, or by weight:

```stet
import random
import local/splits { Part, Splits, Weight }

fn main() {
  var rng = random.new(2027)
  line = Part { min: 1_00, max: 1_000_00 }

  // Each length from 1 to 10 has a chance of 1/10.
  invoices = Splits.any_number(1_000_00, line, most: 10, spread: :evenly)
  for _ in 0..5 { Console.print("{invoices.draw(() => rng.next())}") }

  // This prints 3/4 for 1 line, and 1/4 for 10.
  weights = [Weight { length: 1, weight: 3 }, Weight { length: 10, weight: 1 }]
  mostly_short = Splits.any_number(1_000_00, line, spread: :by_weight(weights))
  for chance in mostly_short.length_chances() {
    Console.print("{chance.value}: {chance.probability}")
  }
}
```

| Spread | A length's chance |
|-|-|
| `:by_splits`, the default | Its share of all the splits, so every split is equally likely. |
| `:evenly` | The same for every length that has a split. |
| `:by_weight(weights)` | Its weight, over the sum of the weights of the allowed lengths that have a split. |

Splits of one length are always equally likely. `count` and `ways` stay plain numbers of splits, so evenly or by weight, `ways` over `count` isn't a chance: ask for `chances`. Under those two, running out of bytes may fall more on one length than another, but never more on one split than another of its length.

By weight, a length is allowed only if it's listed with a weight above 0, and is within `fewest` and `most`, so the empty split needs `fewest: 0`. No `most` is needed. Splits of other lengths are never drawn, counted or reported, and the nearest totals are those that an allowed length can reach. The `problem` with bad weights is `:negative(length)`, `:repeated(length)` or `:none_allowed`. A bad part is reported first, then bad lengths, then bad weights, and last an unreachable total.

## How large a request can be
Any Int can be a total or a bound, and the package sets no limits. But exact counting is hard in general, so a request far past these sizes will take very long or run out of memory. The times are from one core, and are only a guide.

| Parts | Total | To prepare | To draw |
|-|-|-|-|
| 10 alike, ordered or not | 10^5 | under 5 ms | 0.5 ms |
| 20 alike, ordered or not | 10^12 | under 0.1 s | 10 ms |
| 100 alike, ordered | 10^8 | 10 ms | 0.7 s |
| 100 alike, interchangeable | 10^6 | 8 s | 0.5 s |
| 365 from 100 to 5,479, ordered | 10^6 | 5 ms | 1.5 s, 35 MB |
| 1,000 from 1 to 1,000, ordered | 500,000 | 50 ms | 1.5 s, 20 MB |
| 1,000 dice, ordered | 3,500 | 0.4 s, 400 MB | 1 ms |
| 3,000 dice, ordered | 10,500 | 10 ms | 20 ms |
| 20,000 dice, ordered | 70,000 | 0.4 s | 0.5 s |
| 5,000 from 1 to 5, ordered | 21,000 | 10 ms | 20 ms |
| 10,000 coins, ordered | 5,000 | 10 ms | 25 ms |
| 800 to 2,000 from 1 up, ordered | 10^5 | under 10 ms | 0.3 s |
| Any number from 1 up, ordered | 1,000 | 0.1 s, 170 MB | 2 ms |
| Any number from 1 up, ordered | 3,000 | 0.4 s, 40 MB | 5 ms |
| Any number from 1 up, ordered | 10^4 | 9 s, 35 MB | 50 ms |
| Any number from 100 to 5,000, ordered | 10^5 | 0.2 s | 40 ms |
| Any number up to a `most` of 100, ordered | 10^8 | 10 ms | 30 ms |
| Any number from 1 up, ordered and distinct | 10^4 | 30 ms | 3 ms |
| Any number from 1 up, interchangeable | 10^4 | 0.7 s | 70 ms |
| 1 to 10 evenly, with any options | 10^5 | under 10 ms | 0.05 ms |
| Any number from 1 up evenly, ordered | 10^4 | 8 s, 70 MB | 30 ms |
| Any number from 100 to 5,000 evenly, ordered | 10^5 | 0.2 s | 50 ms |
| Any number from 1 up evenly, interchangeable | 10^4 | 0.6 s | 0.25 s |
| 10 with individual bounds | 10^8 | under 1 ms | 15 ms |
| 20 with individual bounds | 10^8 | 0.2 s | 5 s |
| 50 with individual bounds | 10^6 | 2 s, 1.7 GB | 1 ms |
| 10 with individual bounds, distinct | 500 to 10^5 | 0.1 to 1 s, up to 75 MB | 0.1 ms |
| 20 with individual maximums of 300 to 490, distinct | 2,000 | 0.2 s, 30 MB | 1 ms |
| 10 each of two kinds, distinct | 10^5 | 0.2 s | 10 ms |
| 20 each of two kinds, distinct | 300,000 | 1 to 7 s, 330 MB | 10 ms |
| 40 alike and one other, distinct | 10^6 | 1.5 s, 160 MB | 30 ms |
| 700 from 1 to 700, distinct | 245,350 | 1 ms | 1 ms |
| 7 with individual bounds, interchangeable | 10^5 | 0.4 s | 3 ms |
| 100 dice and 2 wide parts, interchangeable | 10^12 | 3 ms | 3 ms |
| 20 from 1 to 20 and 2 wide parts, distinct | 10^6 | 5 ms | 0.2 ms |

**Ordered, alike parts that may be equal use up to about 1.1 GB to make their draws quick.** Past that, which is at about 1,400 dice, or a total of 1,900 for any number from 1 up, they use less memory and draw more slowly. These limits remain:
- The time for a draw grows with the count's digits times the total's distance, in steps, from the nearer end of its range. Two years of daily amounts that make 2,000,000 take 5 s a draw. 50,000 dice that make 175,000 take 2.5 s to prepare and as long to draw, and twice as many take four times that.
- With a free number of parts, the time to prepare also grows with the number of lengths. For parts from 1 up, it's 9 s at a total of 10,000 and 2 minutes at 20,000. A `most`, a `fewest` or a higher `min` helps. A distribution does that work again, and a whole one takes 22 s at 10,000.
- Hundreds of parts with a total of many millions are slow to draw, and thousands are out of reach. 365 parts that make 10^8 take 10 s a draw.

**One different part among thousands of alike ones can take gigabytes.** 2,000 dice and one part up to 8 take 3.3 GB, where 2,001 dice take megabytes.

**Twenty distinct or interchangeable parts that all differ can be out of reach, even at a tiny total.** Twenty interchangeable percentages with their own bounds, making 100, aren't prepared in a minute. Ordered, distinct parts have these limits:
- If their minimums and their maximums all differ, each further part doubles or triples the work, and a distribution takes at least as long again. With 300 values each, twelve take 4 s to prepare, and fourteen take 12 s and 300 MB. At a total of 10^5, eleven take 5 s, and twelve take 16 s and 560 MB. Parts that share a minimum or a maximum go further, unless they're crowded: from 1 to 20, 1 to 21 and so on to 1 to 39, making 230, they take 5 s and 380 MB.
- 40 alike and one other, making 10^6, take up to 15 s and 430 MB if the other has a step, or lies strictly inside their range. 50 and three such others, making 1,500,000, take about a minute.
- Kinds with different steps are quick only while the total is within about 8 million of their lowest or their highest. At 10^8, eight each of two kinds take 5 s, and ten of each take a minute or more.
- Hundreds of alike ones are slow if they have far more values than parts. In the middle of their totals, 700 from 1 to 1,000 take 3 s to prepare and as long to draw, and 700 from 1 to 1,400 take over 30 s for each.

**Distinct parts that have too few values between them are refused at once,** whatever other parts there are, and so is a total that's below the lowest or above the highest. Any other refusal takes a few times as long as preparing would, or more if the nearest totals are far away.

**Evenly or by weight, the exact chances of values are slow over many lengths,** since their common denominator grows with each length. For ordered parts from 100 up that make 100,000, all of one position's chances take 0.5 s over 10 lengths, 5 s over 30, and over 2 minutes and 1.1 GB over 100. So ask for a range. Over hundreds of lengths even that is slow: with the 981 lengths of parts from 100 to 5,000, one value takes 26 s and 400 MB, and its denominator has 875,000 digits. The chances of the lengths themselves are quick, and a weighted length that can't reach the total is passed over at once.

**Many narrow parts beside wide ones that have several unrelated steps can be slow to draw,** if they're distinct or interchangeable, since nearly every try loses. Ordered, distinct parts are spared that for one kind of narrow part. But beside four parts with steps of 2, 3, 5 and 7, nine from 1 to 9 together with nine from 10 to 18 take 2 s a draw, and twelve of each take far longer. `enough_bytes()` grows with the work, and shows it before you draw. It panics if the number doesn't fit in an Int.

**Draws slow down as the splits run out,** since a try that finds one that's left out loses. With half of them left out, a draw takes twice the time and twice the `enough_bytes()`. Evenly or by weight, that goes for each length. Leaving out 1,000 of the 71,507 invoices above and drawing 1,000 takes 6 ms, and drawing them all, one by one, takes 3 s. With only one left, a draw takes 0.3 s, and `enough_bytes()` is 18 MB. If you go on using a request after calling `without` on it, that call copies the splits that it already leaves out.

With individual bounds, each further *different* part can multiply the work. Ordered parts that may be equal are spared that if their total is within a few million of their lowest or their highest, but their memory then grows with every part, as above. Several large steps with no common factor are slow too, if their parts have many values.

| A whole distribution of | Total | Takes |
|-|-|-|
| 10 alike, ordered | 10^5 | 20 ms |
| 365 from 100 to 5,479, ordered | 10^6 | 1 s |
| 10 with individual bounds, distinct | 10^5 | 0.2 to 4 s |
| 10 each of two kinds, distinct | 10^5 | 2 s, but a minute or more with steps of 5 and 7 |
| 40 alike and one other, distinct | 10^6 | 25 s for the other, and a minute or so for one of the 40 |
| 700 from 1 to 700, distinct | 245,350 | 1 ms |
| 700 from 1 to 1,000, distinct | 350,000 | 2 s |
| 20 alike, interchangeable | 10^6 | 12 s |
| Any number from 1 up, interchangeable | 1,000 | 1 s |
| Any number from 1 up, interchangeable | 3,000 | 26 s |

Long stretches of values that no split has are skipped in bulk. For interchangeable parts with individual bounds and a large total, each value that's listed takes at least as long as preparing did, so ask for a range. But **for any number of interchangeable parts, one line of a distribution can take as long as the whole list,** so a range may not help there.

## What's proved and what's tested
**Checked on every draw.** A drawn split adds up to exactly your total, has an allowed number of parts, keeps to each part's bounds and step, and has no equal parts if you asked for distinct ones. Interchangeable parts come in ascending order, and meet those rules in some order. It's proved that no draw returns a split that breaks these rules. That holds because each split is checked before it's returned, and a wrong one would panic. That it never does panic is only tested.

**Proved,** for calls that return. A draw is a series of *tries*. Each reads some bits as a number, its *ticket*, which either wins a split or loses. Evenly or by weight, if several lengths have splits, a series of *picks* comes first. Each reads some bits as a number, which either chooses the length or loses.
- **A split that you left out is never drawn,** by either draw, whatever the order of its interchangeable values, and even after you leave out more. A try that finds any other split still wins. That every other split can still be drawn, and equally often, is only tested.
- **`without` leaves out only splits that you listed,** and each one that it leaves out comes off the `count` once. That it recognizes every listed split, and so takes them all off the `count`, is only tested. The total, parts, options and spread stay the same.
- **`without` never returns a request whose count is 0.** Its only refusal is `:none_left`, which never comes for a list that's shorter than the count.
- **No bits are used twice.** In both draws, each pick and each try gets the next unused bits, and enough of them to spell any of its numbers. A number that's too large loses. The answer is the first try that wins, and `draw_from` fails only when too few bytes remain for the next pick or try. Which split a ticket wins is only tested. So is the one line through which `draw` calls your source.
- **Lengths are picked by their weights.** Each length on offer is chosen by exactly as many numbers as its weight, or by one number if you draw evenly. The first pick that wins stands, however many tries then lose. That the split has that length is checked on every draw. Which lengths are on offer is only tested: they should be the allowed ones that have a split left, once each, both before and after `without`.
- **With `enough_bytes()` of fair bytes, a draw runs out less than once in 2^64.** If there are picks, they and the tries each have a share of the bytes, which runs out less than once in 2^65 for any length. This relies on the package's own count of the winning tickets, which is only tested.
- **A bad request gets the right refusal.** `:bad_part`, `:bad_lengths`, `:needs_most` and `:bad_weights` are given for just the requests that call for them, and a problem that's reported in your weights is one that they have. Which totals are `:unreachable` is only tested.

The proofs about `draw` are checked with this package's own sources of bits, and suppose that yours doesn't itself draw a split. Nothing proves that a call ends, or that it doesn't panic or run out of memory.

**Only tested.** The counts, the distributions, the chances that you're told, the nearest totals, which totals are refused, and that every split has equally many winning tickets. So that all splits are equally likely, or evenly and by weight all those of one length, rests on these tests, as well as on the proofs above.
- Small requests of every kind are compared with a model that tries all combinations. Each is drawn with every pattern of bits for one try, through both `draw` and `draw_from`, to see that each split comes up equally often. The patterns that lose give the exact chance that `enough_bytes()` runs out.
- Small requests that are drawn evenly or by weight get the same, with every pattern for one try after each pick that wins. Their chances are compared exactly with the model's. tests/spreads.tests has worked examples, and test/spreads.stet compares the chances of larger requests with samples from both draws.
- Small requests of every kind and spread get the same after lists of splits and near misses are left out. That tests what's counted and reported afterward, that `:none_left` comes just when no split would remain, and that a list that leaves nothing out changes no answer or draw. It also checks the request that you started from, which the language keeps `without` from changing. tests/without.tests has worked examples, and test/without.stet draws every invoice once, and limits the time and memory that leaving out takes.
- tests/bits.tests follows each bit through both draws, for tries of 2 to 200 bits, and past losing tries.
- tests/many_parts.tests compares up to 32 parts with a model that adds up counts. For ordered parts that may be equal, it checks the count, a distribution and which split some tickets win. For alike, interchangeable ones it checks the count.
- The method for long, ordered splits is given small requests too, and compared with the first model for every pattern of bits. Up to 40 parts, methods/long.tests checks its counts, its distributions and which split some tickets win. tests/long.tests makes every call on thousands of parts within 200 MB.
- methods/distinct.tests compares up to 12 ordered, distinct parts with a model that hands out one value at a time. It checks counts and shares, by both ways of counting.
- Parts that are too wide to list are compared with the model where their splits are few: near either end of their totals, or beside parts with few values. Some tests also limit the time, memory or tries that a request may take.
- Larger requests are compared with some known counts. test/large.stet checks that their distributions agree with their counts and totals, and with samples from both draws. A sample shows only a large bias.
- test/alike_parts.stet, test/distinct_parts.stet and test/refusals.stet check known counts, distributions and refusals of hundreds of alike parts and of distinct ones, within 10 or 30 s and 1 GB. They and slow/distinct_parts.stet also draw requests like those, and check their time and memory, and that their answers agree with each other. The slow one takes over a minute, so run it by hand, like the next.
- slow/long.stet checks the counts, draws and memory of the longest requests, such as any number of parts that make 10,000, by splits and evenly. It takes a minute, so run it by hand: `stet build slow/long.stet -o tmp/long && tmp/long`.

## How it works
counting/ finds exact coefficients of the parts' generating functions. methods/ has a way to count and draw for each kind of request, and methods/method.stet picks among them. A draw turns bits into a ticket number, and throws away losing tickets in place of rounding them, so nothing is biased. Ordered, distinct parts are counted by methods/ties.stet or methods/runs.stet, whichever is less work. Where most tickets would lose, methods/grouped.stet keeps one kind of them apart, or methods/crowded.stet numbers the splits directly. Where tables for every part wouldn't fit, methods/long.stet draws the sum of each half in turn, or one part at a time by a formula. Weighted lengths that are far apart are counted separately, by methods/batches.stet. spread.stet checks the weights, and pools.stet picks a length by them. The tickets of a split that's left out lose, and proved.stet shows that no draw gives it. odds.stet works out how many tries are enough, and proofs/odds.stet shows why.
