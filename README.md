# splits
This Stet package breaks a whole number into random parts, each with its own minimum, maximum and step. Every valid split is exactly as likely as every other. Use it for test data that has to add up, such as invoice lines that make a known total.

## Drawing a split
Add the package to your project with `stet add PATH_TO_THIS_FOLDER local/splits`. Then put this in src/main.stet, and run it with `stet run src/main.stet`.

```stet
import random
import local/splits { Part, Splits }

fn main() {
  var rng = random.new(2027)

  // Three invoice lines, in cents, that come to $250.00.
  labor = Part { min: 50_00, max: 200_00, step: 25_00 }
  goods = Part { min: 1_00, max: 150_00 }
  invoices = Splits(250_00, [labor, goods, goods])
  Console.print("{invoices.draw(() => rng.next())} is one of {invoices.count}")

  // Labor alone can't come to $80.00.
  _ = Splits(80_00, [labor]) catch refusal {
    Console.print("{refusal}")
    return
  }
}
```

It prints:

```text
[5000, 8147, 11853] is one of 71507
no split has that total: the nearest are 7500 and 10000
```

Prepare a `Splits` once, and draw from it often. The same request and bits give the same split within one version, whatever was drawn before, but a later version may give another. demo/main.stet is a longer example.

## The calls
| Call | What it does |
|-|-|
| `Part { min, max, step }` | Allows `min`, `min + step` and so on, up to at most `max`. The step is 1 by default, and values may be negative. |
| `Splits(total, parts, options)` | Prepares the splits that have one value for each part. |
| `Splits.any_number(total, part, options, fewest, most, spread)` | Prepares the splits into a free number of alike parts, by default 1 or more. |
| `count` | Is the exact number of splits, as a `big.Integer`. |
| `draw(next_bits)` | Draws a split, calling `next_bits` for 64 random bits at a time. |
| `draw_from(bytes)` | Draws a split from random bytes, and fails with `OutOfBits` if they run out. Give it `enough_bytes()` of them. |
| `distribution(position, from, to)` | Lists each `value` of one part, with the `ways`, which is how many splits give it that value. `from` and `to` are optional. |
| `chances(position, from, to)` | Lists the same values, each with its exact `probability`, as a fraction in lowest terms. |
| `lengths()`, `length_chances()` | List the ways and the chances for the number of parts. |
| `without(used)` | Returns a request that leaves out a list of splits, such as those that you've already drawn. |

**There are two options,** as in `Options { is_distinct: true }`, and both are off by default. With `is_distinct`, no two parts are equal. With `is_interchangeable`, rearrangements count as one split. It's given in ascending order, so position 0 is the smallest value, and its values may fit the parts in any order.

**The spread says how likely each number of parts is.** By default it's `:by_splits`, so every split is equally likely, and nearly all $1,000 invoices of 1 to 10 lines have 10. With `:evenly`, every length that has a split has the same chance. With `:by_weight([Weight { length: 1, weight: 3 }, Weight { length: 10, weight: 1 }])`, only those lengths are allowed, and they come up 3 to 1. Splits of one length are always equally likely. `count` and `ways` stay plain numbers of splits, so under those two spreads, ask `chances` for a probability.

**A total that can't be reached is refused** with `:unreachable(nearest)`, where `nearest.below` and `nearest.above` are the closest totals that can be, or none. The other refusals are `:bad_part(position)`, `:bad_lengths`, `:bad_weights(problem)`, and `:needs_most` for a free number of parts that could add up to 0. `without` fails with `:none_left` if no split would remain.

## How large a request can be
Any Int can be a total or a bound, and no request is refused for its size. But exact counting is hard in general, so a request that's far larger than these may take very long or run out of memory. The times are from one core, and are only a guide.

| Parts | Total | To prepare | To draw |
|-|-|-|-|
| 20 alike, ordered or not | 10^12 | under 0.1 s | 10 ms |
| 1,000 dice, ordered | 3,500 | 0.4 s, 400 MB | 1 ms |
| Any number from 100 to 5,000, ordered | 10^5 | 0.2 s | 40 ms |
| 10 with individual bounds | 10^8 | under 1 ms | 15 ms |
| 10 with individual bounds, distinct | 500 to 10^5 | 0.1 to 1 s | 0.1 ms |
| 7 with individual bounds, interchangeable | 10^5 | 0.4 s | 3 ms |

These limits are settled, and will stay:
- **A source of bits that's stuck may hang a draw, even one that worked before its split was left out.** For two dice that make 7, `draw(() => 0)` gives [1, 6], and after `without([[1, 6]])` it never returns. So use a seeded generator in place of a constant, or use `draw_from`.
- **One different part among thousands of alike ones can take gigabytes.** 2,000 dice and one part up to 8 take 3.3 GB.
- **Twenty distinct or interchangeable parts that all differ can be out of reach,** even at a tiny total.
- **For any number of interchangeable parts, one line of a distribution can take as long as the whole list.**
- **Crowded parts beside unrelated steps can use up memory as well as time.** Twelve interchangeable parts from 1 to 12, with four from 0 to 20,000 in steps of 2, 3, 5 and 7, making 50,000, ran out of 8 GB.
- **Thirteen distinct, interchangeable parts of three kinds with different steps can take over 30 s** at a total of 1,000,000.

[SIZES.md](SIZES.md) has the full tables and the other limits.

## What's proved and what's tested
**Every draw is checked.** It's proved that a drawn split adds up to exactly your total, has an allowed number of parts, keeps to each part's bounds and step, and has no equal parts if you asked for distinct ones. Interchangeable values meet those rules in some order. This holds because each split is checked before it's returned, and a wrong one would panic. That it never does panic is only tested.

**These rules are proved,** for calls that return. A draw is a series of tries, each of which reads some bits and either wins a split or loses. Evenly or by weight, it first picks a length in the same way.
- A split that you left out is never drawn, even after you leave out more.
- `without` leaves out only splits that you listed, and takes each one that it leaves out off the `count` once. It never returns a count of 0, and never refuses a list that's shorter than the count. That it recognizes every listed split is only tested.
- No bits are used twice. Each pick and each try gets the next unused bits, and the first try that wins is the answer. `draw_from` fails only when too few bytes remain for the next one. The one line through which `draw` calls your source is only tested.
- Each length on offer is picked with exactly its weight, or evenly with the same chance as the others, and the pick stands however many tries then lose. That the right lengths are on offer is only tested.
- With `enough_bytes()` of fair bytes, a draw runs out less than once in 2^64. This relies on the package's own count of the tries that win, which is only tested.
- `:bad_part`, `:bad_lengths`, `:needs_most` and `:bad_weights` are given for just the requests that call for them.

The proofs about `draw` are checked with this package's own sources of bits, and suppose that yours doesn't itself draw a split. Nothing proves that a call ends, or that it doesn't panic or run out of memory.

**These rules are only tested,** mostly against a slow model that lists every split of a small request, under every option and spread, and after splits are left out.
- Every valid split is equally likely, or under a spread, every one of its length. Small requests are drawn with every pattern of bits for a try. Large ones are sampled, which shows only a large bias.
- The counts, distributions and chances are exact. Larger requests are compared with models that add up counts, with known answers, and with each other.
- A total is refused only if no split reaches it, and the nearest totals are right.
- The same request and bits give the same split.
- Requests keep to the bounds of time and memory in NOTES.md. Most of those are tested, on chosen requests and on random ones that are like them. The other sizes were only measured.

## Working on the package
Run `stet prove --thorough` and then `stet test --thorough --scripts`. Two slow scripts are left out of that, and take up to a minute or so each. Run them by hand:

```sh
stet build slow/long.stet -o tmp/long && tmp/long
stet build slow/distinct_parts.stet -o tmp/distinct_parts && tmp/distinct_parts
```

| Where | What's there |
|-|-|
| splits.stet | It has the public calls and their claims. NOTES.md has the rules that they keep, with the fine print. |
| spread.stet, pools.stet, odds.stet, nearest.stet | These check the weights, pick a length, work out how many tries are enough, and find the nearest totals. |
| proved.stet, proofs/ | These show that a split that's left out is never drawn, and why those tries are enough. |
| methods/ | Each method counts and draws one kind of request. Start at choose.stet, which says which request gets which. |
| counting/ | This is the exact arithmetic that the methods use. |
| tests/ | Each file tests the public calls on one topic. A module's own tests are beside it. |
| test/, slow/ | These scripts run large requests, by the kind of request. |
| model.tests, support/ | These are the slow model, and the helpers that tests and scripts share. |
