# Notes

## Open questions about the spec
None.

## Rules that must always hold
1. The parts that I draw add up to exactly my total.
2. Every part is within its bounds and on its step, no two are equal if I asked for distinct ones, and the split has a length that I allowed.
3. Given fair bits, every valid split is exactly as likely as every other, however long it is. Evenly or by weight, each length instead comes up with exactly the chance that I chose, and all splits of one length are equally likely.
4. The count is exact, and rearrangements of interchangeable parts count once.
5. The chances that I'm told are exactly those of the splits that I draw. The count and the ways are plain numbers of valid splits, under any spread.
6. My total is refused only if no split of an allowed length reaches it, and then I'm told the nearest totals below and above that one can reach. Leaving splits out is refused only if none would remain, and that refusal has no nearest totals.
7. Given `enough_bytes()` of fair bytes, my draw runs out less than once in 2^64. Running out never falls more on one split than another, except that evenly or by weight it may fall more on one length.
8. Within one version, the same request and bits give me the same split, whatever I drew before. A later version may give another.
9. A split that I left out is no longer valid. It's never drawn, in either way of drawing, nor counted or reported, and every other split still can be drawn.
10. Leaving splits out doesn't change the request that I started from.

## Other rules
The owner has settled these readings of SPEC.md:
- A step counts from the part's minimum, so minimum 3 and step 5 allow 3, 8, 13 and so on.
- If interchangeable parts have different bounds, a set of values is a split if it can be dealt out to them in some way, and it counts once however many ways there are.
- Interchangeable parts are reported by sorted position. A split is given in ascending order, and a distribution is that of the smallest value, the second smallest and so on.
- No request is refused for its size, and the sizes in README.md and SIZES.md have to work. The slow draws of crowded parts beside unrelated steps, and the slow distributions of interchangeable parts, stay as limits that SIZES.md gives.
- These six stay as limits too, and README.md gives each plainly:
  - A source of bits that's stuck may hang a draw, even one that worked before its split was left out.
  - One different part among thousands of alike ones can take gigabytes.
  - Twenty distinct or interchangeable parts that all differ can be out of reach, even at a tiny total.
  - For any number of interchangeable parts, one line of a distribution can take as long as the whole list.
  - Crowded parts beside unrelated steps can use up memory as well as time.
  - Thirteen distinct, interchangeable parts of three kinds with different steps can take over 30 s at a total of 1,000,000.
- These ordered requests have to work too. Every call stays under 1 GB, and preparing and drawing once takes at most a minute:
  - any number of parts from 1 to 10,000 that make 10,000, or from 100 to 5,000 that make 100,000
  - 5,000 parts from 1 to 5 that make 21,000, 3,000 dice that make 10,500, and 5,000 heads among 10,000 coins
  - 4,000 parts from -7 to 8 with step 5 that make 3,000
- So do these, drawn evenly:
  - up to 10 parts from 100 to 100,000 that make 100,000, with any options. Preparing and 1,000 draws take about a second at most, and all of the first position's chances take seconds.
  - the two requests above for any number of parts. Preparing, listing the lengths' chances and drawing once in each way takes under 1 GB and at most a minute.
- So do these ordered requests, and those that are like them, with a few parts more or fewer or a somewhat different total or bounds. Each stays under 1 GB. Preparing and drawing once, or being refused, takes at most 10 s for:
  - ten distinct parts with their own bounds and some hundreds of values each, at any total
  - 800 to 1,499 parts from 1 up that make 100,000, or 365 parts from 100 to about 5,000 that make 1,000,000
  - distinct parts that have too few values between them, beside any others, whether they're interchangeable or not
- Likewise, preparing, drawing once and listing one whole distribution takes at most 30 s and 1 GB for ten ordered, distinct parts with their own bounds that make 100,000, and for a shuffle of 1 to 700. So does preparing and drawing distinct parts of two kinds: ten of each that make 100,000, or 40 and one that make 1,000,000.
- Exact chances of values over hundreds of lengths may be slow, as a limit that SIZES.md gives.
- By weight, a length is allowed only if it's listed with a weight above 0, and is within the fewest and the most. One that can't reach the total is passed over at once, however long it is, and the rest share its chance.
- A negative weight or a repeated length is refused even if that length is outside the fewest and the most. The first negative weight in the list is reported, or if there's none, the first entry that repeats an earlier length.
- A bad part is reported first, then a fewest above the most, then bad weights, and last an unreachable total.
- Ordered, alike parts give up quick draws to save memory only if they'd need over 1 GB. 1,000 draws of 1,000 dice that make 3,500 take a second in all.
- If a list leaves nothing out, every answer is as before, and so are the split for given bits and the speed.
- Leaving splits out doesn't repeat the work of preparing. Leaving out 1,000 of README.md's three-line invoices and drawing 1,000 takes about a second at most.

SPEC.md doesn't give these either:
- Bounds, values and totals may be negative. A part whose `min` is above its `max`, or whose step is below 1, is refused.
- A list of no parts has one split, the empty one, and its total is 0.
- A reachable total that doesn't fit in an Int isn't offered as the nearest.
- A free number of parts that aren't distinct needs a `most` whenever their lowest value is at most 0 and their highest is at least 0, even for a total that they can't reach. A request by weight never needs one.
- Evenly or by weight, a length whose splits are all left out is passed over, like one that can't reach the total, and the rest share its chance.
- The split for given bits depends on which splits are left out, and not on their order or on how many calls left them out.
