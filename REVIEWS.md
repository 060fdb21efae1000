# Reviews

## 2027-01-07, at 8e24788
Two bugs, both minutes of work where seconds would do. I saw no wrong answer and no panic.

### What I tried
- About 48,000 random requests through a built caller, against a separate model that lists every split. They had every option and spread, negative values, bounds and steps at the ends of an Int, and wide parts beside narrow ones. I compared counts, lengths, distributions, chances and refusals, and checked that the nearest totals can be reached, with none closer within 12 of the total.
- Most of those that had splits then left some out, once or twice, with repeats, shuffled values, near misses and whole lengths. For the 14,700 that ended with 20 splits or fewer, I compared how often each was drawn with its chance. A sample shows only a large bias.
- About 6,000 invoice-like requests for time and memory, and over 100 large ones by hand, changing one argument at a time. The few of NOTES.md's promised sizes that I timed all hold.

The times are from an optimized build, with up to four requests running at once on four cores.

### Bugs
**1. From about 800 to 1,499 ordered, alike parts can take hundreds of times as long as more parts do.**

Input: `Splits(100_000, List.filled(n, Part { min: 1, max: 100_000 }))`, and then one `draw`.

| n | To prepare | To draw once |
|-|-|-|
| 800 | 8 s | 4 s |
| 1,000 | 19 s | 10 s |
| 1,499 | 75 s | 33 s |
| 1,500 | 0.2 s | 1 s |
| 2,000 | 0.2 s | 1 s |

Right: about a second for each of these. README.md gives 0.5 s and 2 s for 2,000 such parts with this total, and these requests are smaller. Its only warning about hundreds of parts is for "a total of many millions". The count for 1,499 is correct, but preparing and drawing ten would take about 7 minutes.

A year of daily amounts is slow too. `Splits(1_000_000, List.filled(365, Part { min: 100, max: 5_479 }))` takes 30 to 45 s for one draw. With a `max` of 5,000 it takes 3 s a draw, after 23 s to prepare.

**2. Refusing distinct parts that have too few values between them can take 8 minutes.**

Input: `Splits(1_000_000, parts, Options { is_distinct: true })`, where the 13 parts are
- seven of `Part { min: 0, max: 2_500, step: 500 }`
- three of `Part { min: 100, max: 500_000 }`
- three of `Part { min: 2_500, max: 500_000, step: 2_500 }`

Right: `:unreachable` with no nearest totals, in seconds. Seven parts can't differ if they share six values, whatever the total, and that's an easy mistake to make. With 3,000 in place of the first `max`, the request has splits and is prepared in 13 s. README.md doesn't say that a refusal can cost far more than preparing.

It gave that refusal after 463 s. With only two each of the wide parts, the second kind being `Part { min: 500, max: 500_000, step: 500 }`, the refusal takes 19 s, and the request that has splits takes 0.4 s. If they're also interchangeable, those are 20 s and 0.01 s.

### For the owner to decide
README.md allows each of these, but they could hurt a user.
- **A stuck source hangs `draw`, and `without` makes that easier to meet.** For two dice that make 7, `draw(() => 0)` gives [1, 6]. After `without([[1, 6]])`, the same call was still running when I stopped it at 10 s. A test that stubs its bits with a constant would hang with no message.
- **One different part among thousands takes gigabytes.** 2,001 ordered dice that make 7,000 take 60 MB. If one of them goes up to 8, they take 3.2 GB. I stopped 3,000 dice and that part, making 10,500, at 4 GB. That's far past README.md's 50 parts with individual bounds, but its text says that ordered parts with such a total are spared the multiplied work.
- **Twenty distinct or interchangeable parts that all differ are out of reach, even at a tiny total.** I stopped distinct parts from 1 to 20, 1 to 21 and so on to 1 to 39, making 230, at 4 GB. Twenty interchangeable percentages with their own bounds, making 100, weren't prepared in a minute.

## 2027-01-07, second review, at 3613670
Three more bugs, all in the time or memory of ordered, distinct parts. I saw no wrong answer and no panic. The code hasn't changed since the review above, so its two bugs are still open.

### What I tried
That review checked answers on requests small enough to list, so I checked larger ones. My caller added the package with `stet add`, and README.md's three examples work that way too.
- 2,600 random requests with individual bounds and steps, against a separate model that multiplies polynomials. They had every option, and up to 25 ordered parts with 30,000 values each, or 12 others with 300. I compared counts, nearest totals and three lines of a distribution, and sampled 300 draws. Four were stopped at 30 s, in the slow distributions of interchangeable parts that the owner has accepted.
- 2,000 requests for a free number of parts, up to 40, with every option and spread. Up to 40 drawn splits were left out one by one, and then I compared the lengths and their chances, and three lines of `distribution` and `chances`.
- 1,500 counts of up to 9 parts with bounds from 10^5 to 10^17, against a formula.
- About 180 requests for time and memory. They took README.md's sizes at *smaller* totals, many parts of just two kinds, distributions, refusals, and long runs of `draw` and `without`.

The times are from an optimized build, with up to four requests running at once on four cores. `distinct` below is `Options { is_distinct: true }`.

### Bugs
**1. Ten distinct parts with individual bounds take up to 12 GB at small totals, or with a step.**

Input: `Splits(total, List.filled_by(10, i => part), distinct)`.

| `part` | `total` | To prepare |
|-|-|-|
| `Part { min: 1, max: 300 + 10 * i }` | 500 | 4 s, 1.8 GB |
| the same | 1,000 | 14 s, 6.8 GB |
| the same | 1,750 | 23 s, 12 GB |
| `Part { min: 1, max: 600 + 20 * i }` | 3,500 | 0.4 s, 9 MB |
| `Part { min: 100, max: 20_000 + 1_000 * i, step: 100 }` | 100,000 | 11 s, 5.2 GB |
| the same, with a step of 1 | 100,000 | 0.4 s, 9 MB |

Right: a second or so and megabytes for each. README.md gives 1.5 s for "10 with individual bounds, distinct" at 10^5, and NOTES.md says that its sizes have to work. None of these is larger, and the fifth is just a $1,000 invoice of ten different whole-dollar lines. They finished here, on 24 GB, but a smaller machine would run out of memory.

**2. One distribution of ordered, distinct parts can take 4 or 5 minutes, where preparing takes under a second.**

- For the last request in the table above, `distribution(0)` took 325 s, for at most 19,901 values. Ten such parts that may be equal take 0.02 s.
- For a shuffle of 1 to 700, `Splits(245_350, List.filled(700, Part { min: 1, max: 700 }), distinct)`, preparing is instant and `distribution(0)` took 231 s. The answer is 699! ways for each of the 700 values. With 365 parts it takes 10 s, and with 500 about a minute. Asking for one value at a time is slower still.

Right: seconds. SPEC.md promises each part's distribution, and the first request is one of README.md's sizes. The slow distributions that NOTES.md accepts are those of interchangeable parts, and these aren't.

**3. Distinct parts of just two kinds take minutes to prepare, once there are 20 to 40 of them.**

- `Splits(100_000, parts, distinct)`, with ten of `Part { min: 100, max: 15_000 }` and ten of `Part { min: 500, max: 20_000, step: 500 }`, took 143 s. Eight of each take 14 s, and six of each 0.8 s.
- `Splits(1_000_000, parts, distinct)`, with 40 of `Part { min: 1, max: 100_000 }` and one `Part { min: 1, max: 50_000 }`, took about 100 s. With 35, 30 and 20 in place of 40, it takes 26 s, 3.5 s and 0.1 s.

Right: seconds. If all 41 parts are like the first, preparing takes 1.6 s, and a separate program got the count for 40 and 1, modulo a prime, in 0.2 s. The two counts agree. README.md warns that each further *different* part multiplies the work, but here each further *alike* part does.

### For the owner to decide
- **A range doesn't always make a slow distribution quicker.** For any number of interchangeable parts from 1 up that make 3,000, `distribution(0, 1, 1)` takes 26 s for its one line, which is what README.md gives for the whole list. At 10,000, which is one of README.md's sizes, I stopped that call after 70 s. NOTES.md accepts slow distributions of interchangeable parts, but at that size, a user can't get even this one line in a minute.
