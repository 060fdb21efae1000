# How large a request can be
Any Int can be a total or a bound, and the package sets no limits. But exact counting is hard in general, so a request far past these sizes will take very long or run out of memory. The times are from one core, and are only a guide. The sizes on this page have to work, and NOTES.md has the bounds of time and memory that are promised.

## Preparing and drawing
| Parts | Total | To prepare | To draw |
|-|-|-|-|
| 10 alike, ordered or not | 10^5 | under 5 ms | 0.5 ms |
| 20 alike, ordered or not | 10^12 | under 0.1 s | 10 ms |
| 100 alike, ordered | 10^8 | 10 ms | 0.7 s |
| 100 alike, interchangeable | 10^6 | 8 s | 0.5 s |
| 365 from 100 to 5,479, ordered | 10^6 | 5 ms | 1.5 s, 35 MB |
| 1,000 from 1 to 1,000, ordered | 500,000 | 50 ms | 1.5 s, 20 MB |
| 1,000 dice, ordered | 3,500 | 0.4 s, 400 MB | 1 ms |
| 3,000 dice, ordered | 10,500 | 10 ms | 20 ms |
| 20,000 dice, ordered | 70,000 | 0.4 s | 0.5 s |
| 5,000 from 1 to 5, ordered | 21,000 | 10 ms | 20 ms |
| 10,000 coins, ordered | 5,000 | 10 ms | 25 ms |
| 800 to 2,000 from 1 up, ordered | 10^5 | under 10 ms | 0.3 s |
| Any number from 1 up, ordered | 1,000 | 0.1 s, 170 MB | 2 ms |
| Any number from 1 up, ordered | 3,000 | 0.4 s, 40 MB | 5 ms |
| Any number from 1 up, ordered | 10^4 | 9 s, 35 MB | 50 ms |
| Any number from 100 to 5,000, ordered | 10^5 | 0.2 s | 40 ms |
| Any number up to a `most` of 100, ordered | 10^8 | 10 ms | 30 ms |
| Any number from 1 up, ordered and distinct | 10^4 | 30 ms | 3 ms |
| Any number from 1 up, interchangeable | 10^4 | 0.7 s | 70 ms |
| 1 to 10 evenly, with any options | 10^5 | under 10 ms | 0.05 ms |
| Any number from 1 up evenly, ordered | 10^4 | 8 s, 70 MB | 30 ms |
| Any number from 100 to 5,000 evenly, ordered | 10^5 | 0.2 s | 50 ms |
| Any number from 1 up evenly, interchangeable | 10^4 | 0.6 s | 0.25 s |
| 10 with individual bounds | 10^8 | under 1 ms | 15 ms |
| 20 with individual bounds | 10^8 | 0.2 s | 5 s |
| 50 with individual bounds | 10^6 | 2 s, 1.7 GB | 1 ms |
| 10 with individual bounds, distinct | 500 to 10^5 | 0.1 to 1 s, up to 75 MB | 0.1 ms |
| 20 with individual maximums of 300 to 490, distinct | 2,000 | 0.2 s, 30 MB | 1 ms |
| 10 each of two kinds, distinct | 10^5 | 0.2 s | 10 ms |
| 20 each of two kinds, distinct | 300,000 | 1 to 7 s, 330 MB | 10 ms |
| 40 alike and one other, distinct | 10^6 | 1.5 s, 160 MB | 30 ms |
| 700 from 1 to 700, distinct | 245,350 | 1 ms | 1 ms |
| 7 with individual bounds, interchangeable | 10^5 | 0.4 s | 3 ms |
| 100 dice and 2 wide parts, interchangeable | 10^12 | 3 ms | 3 ms |
| 20 from 1 to 20 and 2 wide parts, distinct | 10^6 | 5 ms | 0.2 ms |

With individual bounds, each further *different* part can multiply the work. Ordered parts that may be equal are spared that if their total is within a few million of their lowest or their highest, but their memory then grows with every part, as the table shows. Several large steps with no common factor are slow too, if their parts have many values.

## Ordered parts that may be equal
**Alike parts use up to about 1.1 GB to make their draws quick.** Past that, which is at about 1,400 dice, or a total of 1,900 for any number from 1 up, they use less memory and draw more slowly. These limits remain:
- The time for a draw grows with the count's digits times the total's distance, in steps, from the nearer end of its range. Two years of daily amounts that make 2,000,000 take 5 s a draw. 50,000 dice that make 175,000 take 2.5 s to prepare and as long to draw, and twice as many take four times that.
- With a free number of parts, the time to prepare also grows with the number of lengths. For parts from 1 up, it's 9 s at a total of 10,000 and 2 minutes at 20,000. A `most`, a `fewest` or a higher `min` helps. A distribution does that work again, and a whole one takes 22 s at 10,000.
- Hundreds of parts with a total of many millions are slow to draw, and thousands are out of reach. 365 parts that make 10^8 take 10 s a draw.

**One different part among thousands of alike ones can take gigabytes.** 2,000 dice and one part up to 8 take 3.3 GB, where 2,001 dice take megabytes.

## Distinct or interchangeable parts
**Twenty distinct or interchangeable parts that all differ can be out of reach, even at a tiny total.** Twenty interchangeable percentages with their own bounds, making 100, aren't prepared in a minute. Ordered, distinct parts have these limits:
- If their minimums and their maximums all differ, each further part doubles or triples the work, and a distribution takes at least as long again. With 300 values each, twelve take 4 s to prepare, and fourteen take 12 s and 300 MB. At a total of 10^5, eleven take 5 s, and twelve take 16 s and 560 MB. Parts that share a minimum or a maximum go further, unless they're crowded: from 1 to 20, 1 to 21 and so on to 1 to 39, making 230, they take 5 s and 380 MB.
- 40 alike and one other, making 10^6, take up to 15 s and 430 MB if the other has a step, or lies strictly inside their range. 50 and three such others, making 1,500,000, take about a minute.
- Kinds with different steps are quick only while the total is within about 8 million of their lowest or their highest. At 10^8, eight each of two kinds take 5 s, and ten of each take a minute or more.
- Hundreds of alike ones are slow if they have far more values than parts. In the middle of their totals, 700 from 1 to 1,000 take 3 s to prepare and as long to draw, and 700 from 1 to 1,400 take over 30 s for each.

**Distinct parts that have too few values between them are refused at once,** whatever other parts there are, and so is a total that's below the lowest or above the highest. Any other refusal takes a few times as long as preparing would, or more if the nearest totals are far away.

**Many narrow parts beside wide ones that have several unrelated steps can be slow to draw,** if they're distinct or interchangeable, since nearly every try loses. Ordered, distinct parts are spared that for one kind of narrow part. But beside four parts with steps of 2, 3, 5 and 7, nine from 1 to 9 together with nine from 10 to 18 take 2 s a draw, and twelve of each take far longer. `enough_bytes()` grows with the work, and shows it before you draw. It panics if the number doesn't fit in an Int.

**Crowded parts beside unrelated steps can use up memory as well as time.** Twelve interchangeable parts from 1 to 12, with four from 0 to 20,000 in steps of 2, 3, 5 and 7, making 50,000, ran out of 8 GB.

**Thirteen distinct, interchangeable parts of three kinds with different steps can take over 30 s** at a total of 1,000,000.

## Distributions
| A whole distribution of | Total | Takes |
|-|-|-|
| 10 alike, ordered | 10^5 | 20 ms |
| 365 from 100 to 5,479, ordered | 10^6 | 1 s |
| 10 with individual bounds, distinct | 10^5 | 0.2 to 4 s |
| 10 each of two kinds, distinct | 10^5 | 2 s, but a minute or more with steps of 5 and 7 |
| 40 alike and one other, distinct | 10^6 | 25 s for the other, and a minute or so for one of the 40 |
| 700 from 1 to 700, distinct | 245,350 | 1 ms |
| 700 from 1 to 1,000, distinct | 350,000 | 2 s |
| 20 alike, interchangeable | 10^6 | 12 s |
| Any number from 1 up, interchangeable | 1,000 | 1 s |
| Any number from 1 up, interchangeable | 3,000 | 26 s |

Long stretches of values that no split has are skipped in bulk. For interchangeable parts with individual bounds and a large total, each value that's listed takes at least as long as preparing did, so ask for a range. But **for any number of interchangeable parts, one line of a distribution can take as long as the whole list,** so a range may not help there.

**Evenly or by weight, the exact chances of values are slow over many lengths,** since their common denominator grows with each length. For ordered parts from 100 up that make 100,000, all of one position's chances take 0.5 s over 10 lengths, 5 s over 30, and over 2 minutes and 1.1 GB over 100. So ask for a range. Over hundreds of lengths even that is slow: with the 981 lengths of parts from 100 to 5,000, one value takes 26 s and 400 MB, and its denominator has 875,000 digits. The chances of the lengths themselves are quick, and a weighted length that can't reach the total is passed over at once.

## Leaving splits out
**Draws slow down as the splits run out,** since a try that finds one that's left out loses. With half of them left out, a draw takes twice the time and twice the `enough_bytes()`. Evenly or by weight, that goes for each length. Leaving out 1,000 of README.md's 71,507 invoices and drawing 1,000 takes 6 ms, and drawing them all, one by one, takes 3 s. With only one left, a draw takes 0.3 s, and `enough_bytes()` is 18 MB. If you go on using a request after calling `without` on it, that call copies the splits that it already leaves out.
