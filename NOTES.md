# Notes

## Open questions about the spec
None.

## Rules that must always hold
1. The parts that I draw add up to exactly my total.
2. Every part is within its bounds and on its step, and no two are equal if I asked for distinct ones.
3. Given fair bits, every valid split is exactly as likely as every other, however long it is.
4. The count is exact, and rearrangements of interchangeable parts count once.
5. A part's distribution is exactly that of the splits that are drawn.
6. My total is refused only if no split reaches it, and then I'm told the nearest totals below and above that can be reached.
7. Given `enough_bytes()` of fair bytes, my draw runs out less than once in 2^64.
8. Within one version, the same request and bits give me the same split, whatever I drew before. A later version may give another.

## Other rules
The owner has settled these readings of SPEC.md:
- A step counts from the part's minimum, so minimum 3 and step 5 allow 3, 8, 13 and so on.
- If interchangeable parts have different bounds, a set of values is a split if it can be dealt out to them in some way, and it counts once however many ways there are.
- Interchangeable parts are reported by sorted position. A split is given in ascending order, and a distribution is that of the smallest value, the second smallest and so on.
- No request is refused for its size, and the sizes in README.md have to work. The slow draws of crowded parts beside unrelated steps, and the slow distributions of interchangeable parts, stay as limits that README.md gives.
- These ordered requests have to work too. Every call stays under 1 GB, and preparing and drawing once takes at most a minute:
  - any number of parts from 1 to 10,000 that make 10,000, or from 100 to 5,000 that make 100,000
  - 5,000 parts from 1 to 5 that make 21,000, 3,000 dice that make 10,500, and 5,000 heads among 10,000 coins
  - 4,000 parts from -7 to 8 with step 5 that make 3,000
- Ordered, alike parts give up quick draws to save memory only if they'd need over 1 GB. 1,000 draws of 1,000 dice that make 3,500 take a second in all.

SPEC.md doesn't give these either:
- Bounds, values and totals may be negative. A part whose `min` is above its `max`, or whose step is below 1, is refused.
- A list of no parts has one split, the empty one, and its total is 0.
- A reachable total that doesn't fit in an Int isn't offered as the nearest.
- A free number of parts that aren't distinct needs a `most` whenever their lowest value is at most 0 and their highest is at least 0, even for a total that they can't reach.
