# Notes

## Open questions about the spec
- **What is the tolerance measured in?** Here it's absolute, in each condition's own units, and the caller states it.
- **Does the tolerance widen the region?** Here it doesn't. It only bounds the rounding in the samples. Conditions that contradict each other by more than rounding are refused as empty, however large the tolerance is, and a large tolerance doesn't flatten a thin region.
- **Should a stray weight count as 0?** Here a weight that's tiny beside its neighbors is taken as it stands, since it may be right in other units. So with `x` fixed at 1, `x + 1e-17 y <= 1` silently keeps `y` from being positive. The alternative is to drop any term that can't change its condition by more than rounding. That would also free a trace ingredient that the exact numbers rule out.
- **How many samples does a single point give?** The spec asks both for the requested number and for the point "as such". Here the result says that it's a single point, and also holds the requested number of copies.
- **In what form are the random numbers supplied?** Here the caller passes a seeded generator, since nobody can know in advance how many numbers a walk will need.

## Rules that must always hold
1. Every blend that I get meets all of my conditions, within my tolerance.
2. I get exactly as many blends as I asked for.
3. I'm told that my conditions are empty only if no blend meets them, and unbounded only if an ingredient can go on without end. Neither kind is ever sampled.
4. If only one blend is possible I'm told so, and if there are more I'm not.
5. The blends cover the whole region evenly, even if it's thin or my units differ wildly.
6. If the walks haven't covered the same ground, the measure of agreement shows it.

## Other rules that a user would notice
- The caller's numbers are taken to be uncertain by 1 part in 10^14 of a condition's terms. A gap or an overlap that's smaller than that counts as touching, so floors of 0.1 and 0.2 under a total of 0.3 give a single point. Such a region is sampled as flat, and sides that are that close to parallel count as parallel.
- A condition that only just touches doesn't fix an ingredient if closing its gap or overlap would take a long move, which is one that changes some condition's terms by a thousandth of their full size. Only a condition with a ceiling has a full size. So floors that add up to the total, but for rounding, may leave a trace ingredient free, and not give a single point.
- If working with a tiny weight uses up the solver's 32 digits, the region is refused as `:beyond_precision`.
- A point at which a weight times an amount overflows is taken to miss that condition by infinity, unless the condition has no limits. `contains` rejects it, and `sample` refuses it as `:beyond_precision`.
- A region with no points is empty, even if nothing limits some ingredient. Limits that are the wrong way round make it empty, and aren't an invalid condition.
- The conditions that an empty region names do clash, but may not be the fewest that do, or the only ones.
- A count of 0 still gives the region's shape or its refusal.
- Each walk draws at least 100 points for R-hat, however few samples are asked for. The samples are the first of those points, with the walks taking turns.
- The same region, options and state of the generator give the same samples. An empty, unbounded or single-point region uses no random numbers.
- A region with no ingredients is a single point, unless a condition rules out a sum of 0.
