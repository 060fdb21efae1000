# Notes

## Open questions about the spec
None.

## Rules that must always hold
1. The parts that I draw add up to exactly my total.
2. Every part is within its bounds and on its step, no two are equal if I asked for distinct ones, and the split has a length that I allowed.
3. Given fair bits, every valid split is exactly as likely as every other, however long it is. Evenly or by weight, each length instead comes up with exactly the chance that I chose, and all splits of one length are equally likely.
4. The count is exact, and rearrangements of interchangeable parts count once.
5. The chances that I'm told are exactly those of the splits that I draw. The count and the ways are plain numbers of valid splits, under any spread.
6. My total is refused only if no split of an allowed length reaches it, and then I'm told the nearest totals below and above that one can reach. Leaving splits out is refused only if none would remain, and that refusal has no nearest totals.
7. Given `enough_bytes()` of fair bytes, my draw runs out less than once in 2^64. Running out never falls more on one split than another, except that evenly or by weight it may fall more on one length.
8. Within one version, the same request and bits give me the same split, whatever I drew before. A later version may give another.
9. A split that I left out is no longer valid. It's never drawn, in either way of drawing, nor counted or reported, and every other split still can be drawn.
10. Leaving splits out doesn't change the request that I started from.

## Other rules
**Sizes.** The sizes in README.md and SIZES.md have to work, and the owner has settled that the limits given there stay. These bounds are promised. Parts are ordered unless a line says otherwise.

| Request | What's done | At most |
|-|-|-|
| Any number of parts from 1 to 10,000 that make 10,000, or from 100 to 5,000 that make 100,000 | preparing and one draw, or evenly, preparing, the lengths' chances and one draw in each way | a minute, and 1 GB for every call |
| 5,000 parts from 1 to 5 that make 21,000, 3,000 dice that make 10,500, 5,000 heads among 10,000 coins, or 4,000 parts from -7 to 8 with step 5 that make 3,000 | preparing and one draw | a minute, and 1 GB for every call |
| Up to 10 parts from 100 to 100,000 that make 100,000, evenly, with any options | preparing and 1,000 draws | about a second, and seconds for all of the first position's chances |
| 1,000 dice that make 3,500 | 1,000 draws | a second |
| README.md's three-line invoices | leaving out 1,000 and drawing 1,000 | about a second |

These also hold for requests that are like them, with a few parts more or fewer, or a somewhat different total or bounds:

| Request | What's done | At most |
|-|-|-|
| Ten distinct parts with their own bounds and some hundreds of values each, at any total | preparing and one draw, or being refused | 10 s and 1 GB |
| 800 to 1,499 parts from 1 up that make 100,000, or 365 parts from 100 to about 5,000 that make 1,000,000 | the same | 10 s and 1 GB |
| Distinct parts that have too few values between them, beside any others, interchangeable or not | being refused | 10 s and 1 GB |
| Ten distinct parts with their own bounds that make 100,000, or a shuffle of 1 to 700 | preparing, one draw and one whole distribution | 30 s and 1 GB |
| Distinct parts of two kinds: ten of each that make 100,000, or 40 and one that make 1,000,000 | preparing and one draw | 30 s and 1 GB |

Ordered, alike parts give up quick draws to save memory only if they'd need over 1 GB.

**Splits and their chances**
- If interchangeable parts have different bounds, a set of values counts once, however many ways there are to deal it out to them.
- A list of no parts has one split, the empty one, and its total is 0.
- Splits that are too short for a position aren't counted there. So with no range, its chances add up to the chance that a split is long enough.
- By weight, a length is allowed only if it's listed with a weight above 0, and is within the fewest and the most. So the empty split needs `fewest: 0`.
- Evenly or by weight, a length that can't reach the total, or whose splits are all left out, is passed over, and the rest share its chance. By weight, that takes no time, however long the length is.

**Refusals**
- A bad part is reported first, then a fewest above the most, then bad weights, and last an unreachable total.
- A part is bad if its `min` is above its `max`, or its step is below 1.
- Weights are bad if one is `:negative(length)`, a length is `:repeated(length)`, or there's `:none_allowed`. The first two count even outside the fewest and the most. The first negative weight in the list is reported, or if there's none, the first entry that repeats an earlier length.
- A free number of parts that aren't distinct needs a `most` whenever their lowest value is at most 0 and their highest is at least 0, even for a total that they can't reach. A request by weight never needs one.
- A reachable total that doesn't fit in an Int isn't offered as the nearest.

**Leaving splits out**
- Repeats, and entries that aren't splits of the request, are ignored. Interchangeable values may be listed in any order.
- The new request has the same total, parts, options and spread, and shares what was prepared, so that work isn't repeated. It has its own `enough_bytes()`, which may be more.
- The split for given bits depends on which splits are left out, and not on their order or on how many calls left them out. So a list that leaves nothing out changes no answer or draw, and nor does it change the speed.
