# Reviews

## 2027-01-07, at 8e24788
Two bugs, both minutes of work where seconds would do. I saw no wrong answer and no panic.

### What I tried
- About 48,000 random requests through a built caller, against a separate model that lists every split. They had every option and spread, negative values, bounds and steps at the ends of an Int, and wide parts beside narrow ones. I compared counts, lengths, distributions, chances and refusals, and checked that the nearest totals can be reached, with none closer within 12 of the total.
- Most of those that had splits then left some out, once or twice, with repeats, shuffled values, near misses and whole lengths. For the 14,700 that ended with 20 splits or fewer, I compared how often each was drawn with its chance. A sample shows only a large bias.
- About 6,000 invoice-like requests for time and memory, and over 100 large ones by hand, changing one argument at a time. The few of NOTES.md's promised sizes that I timed all hold.

The times are from an optimized build, with up to four requests running at once on four cores.

### Bugs
**1. From about 800 to 1,499 ordered, alike parts can take hundreds of times as long as more parts do.**

Input: `Splits(100_000, List.filled(n, Part { min: 1, max: 100_000 }))`, and then one `draw`.

| n | To prepare | To draw once |
|-|-|-|
| 800 | 8 s | 4 s |
| 1,000 | 19 s | 10 s |
| 1,499 | 75 s | 33 s |
| 1,500 | 0.2 s | 1 s |
| 2,000 | 0.2 s | 1 s |

Right: about a second for each of these. README.md gives 0.5 s and 2 s for 2,000 such parts with this total, and these requests are smaller. Its only warning about hundreds of parts is for "a total of many millions". The count for 1,499 is correct, but preparing and drawing ten would take about 7 minutes.

A year of daily amounts is slow too. `Splits(1_000_000, List.filled(365, Part { min: 100, max: 5_479 }))` takes 30 to 45 s for one draw. With a `max` of 5,000 it takes 3 s a draw, after 23 s to prepare.

**2. Refusing distinct parts that have too few values between them can take 8 minutes.**

Input: `Splits(1_000_000, parts, Options { is_distinct: true })`, where the 13 parts are
- seven of `Part { min: 0, max: 2_500, step: 500 }`
- three of `Part { min: 100, max: 500_000 }`
- three of `Part { min: 2_500, max: 500_000, step: 2_500 }`

Right: `:unreachable` with no nearest totals, in seconds. Seven parts can't differ if they share six values, whatever the total, and that's an easy mistake to make. With 3,000 in place of the first `max`, the request has splits and is prepared in 13 s. README.md doesn't say that a refusal can cost far more than preparing.

It gave that refusal after 463 s. With only two each of the wide parts, the second kind being `Part { min: 500, max: 500_000, step: 500 }`, the refusal takes 19 s, and the request that has splits takes 0.4 s. If they're also interchangeable, those are 20 s and 0.01 s.

### For the owner to decide
README.md allows each of these, but they could hurt a user.
- **A stuck source hangs `draw`, and `without` makes that easier to meet.** For two dice that make 7, `draw(() => 0)` gives [1, 6]. After `without([[1, 6]])`, the same call was still running when I stopped it at 10 s. A test that stubs its bits with a constant would hang with no message.
- **One different part among thousands takes gigabytes.** 2,001 ordered dice that make 7,000 take 60 MB. If one of them goes up to 8, they take 3.2 GB. I stopped 3,000 dice and that part, making 10,500, at 4 GB. That's far past README.md's 50 parts with individual bounds, but its text says that ordered parts with such a total are spared the multiplied work.
- **Twenty distinct or interchangeable parts that all differ are out of reach, even at a tiny total.** I stopped distinct parts from 1 to 20, 1 to 21 and so on to 1 to 39, making 230, at 4 GB. Twenty interchangeable percentages with their own bounds, making 100, weren't prepared in a minute.
