# Notes

## Open questions about the spec
- **What does a step count from?** From the part's minimum, so minimum 3 and step 5 allow 3, 8, 13 and so on. The other reading is "multiples of the step". The two agree whenever the minimum is a multiple of the step.
- **What are interchangeable parts whose bounds differ?** A set of values is a split if it can be dealt out to the parts in some way, and it counts once however many ways there are.
- **Which is "each part" when parts are interchangeable?** A split is given in ascending order, and a distribution is that of the smallest value, the second smallest and so on.
- **How large a request has to work?** SPEC.md gives no sizes, so the package refuses none, and one that's far past those in README.md runs out of memory or time. The likeliest to be met is a free number of ordered parts with a total above about 3,000. Keeping fewer tables would lift that limit, but each draw would then take seconds and not milliseconds.
- **Do the same bits have to give the same split in a later version?** Only within one version, as it stands. Which split they give depends on the method that's picked for a request, so tuning that choice changes it.

## Rules that must always hold
1. The parts that I draw add up to exactly my total.
2. Every part is within its bounds and on its step, and no two are equal if I asked for distinct ones.
3. Given fair bits, every valid split is exactly as likely as every other, and the same bits give the same split.
4. The count is exact, and rearrangements of interchangeable parts count once.
5. A part's distribution is exactly that of the splits that are drawn.
6. My total is refused only if no split reaches it, and then I'm told the nearest totals below and above that can be reached.
7. Given `enough_bytes()` of fair bytes, my draw runs out less than once in 2^64.

## Other rules
- Bounds, values and totals may be negative. A part whose `min` is above its `max`, or whose step is below 1, is refused.
- A list of no parts has one split, the empty one, and its total is 0.
- A reachable total that doesn't fit in an Int isn't offered as the nearest.
- A free number of parts that aren't distinct needs a `most` whenever their lowest value is at most 0 and their highest is at least 0, even for a total that they can't reach.
