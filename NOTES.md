# Notes

## Open questions about the spec
- **What if a stray weight such as 1e-17 keeps the solver from confirming a clash?** Rule 3 asks for `:empty` whatever the other conditions, but also for `:empty` only when it's true. Such a region is refused as `:beyond_precision`, and is never sampled. README.md says how often.

## Rules that must always hold
1. Every blend that I get is on my steps, and meets all of my conditions within my tolerance.
2. I get exactly as many blends as I asked for.
3. I'm told that my conditions are empty only if no blend meets them, and unbounded only if an ingredient can go on without end. Neither kind is ever sampled, whatever my steps. Conditions that clash by more than touching are refused as empty, whatever my other conditions, their order and my tolerance.
4. If only one blend is possible I'm told so, and if there are more I'm not. With steps, I'm told that nothing is weighable, that one blend is, or that more are, only when it's true. Otherwise I'm told that the matter couldn't be settled.
5. The blends cover the whole region evenly, even if it's thin or my units differ wildly. No weighable blend is favored or left out for lying on a limit, or far from the others. If every ingredient has a step, no blend that's on my steps and meets my conditions is left out, however close a limit is.
6. If the walks haven't covered the same ground, the measure of agreement shows it.
7. When I ask for no repeats, I'm not handed the same blend twice. I'm told that there are too few blends for that only when it's true.
8. Asking for no repeats favors no blend over another, wherever it comes among my samples.

## Other rules that a user would notice
- The tolerance doesn't widen the region. It only bounds the rounding in the samples, so a large one neither fills an empty region, flattens a thin one nor makes another blend weighable.
- The caller's numbers are taken to be uncertain by 1 part in 10^14 of a condition's terms. A gap or an overlap that's smaller than that counts as touching, so floors of 0.1 and 0.2 under a total of 0.3 give a single point. Such a region is sampled as flat, and sides that are that close to parallel count as parallel.
- Conditions only touch if there's one point that misses none of them by more than that. So rounding in one condition can't excuse two others that clash. For a gap that's within the tolerance, the terms are measured wherever in the region they're largest.
- Where conditions only touch, the gap is put on whichever of them it's smallest beside, and is kept within half the tolerance if it can be.
- A condition that only just touches doesn't fix an ingredient if closing its gap or overlap would take a long move, which is one that changes some condition's terms by a thousandth of their full size. Only a condition with a ceiling has a full size. So floors that add up to the total, but for rounding, may leave a trace ingredient free, and not give a single point. The ingredient is only free as far as that condition still touches.
- If working with a tiny weight uses up the solver's 32 digits, the region is refused as `:beyond_precision`.
- A point at which a weight times an amount overflows is taken to miss that condition by infinity, unless the condition has no limits. `contains` rejects it, and `sample` refuses it as `:beyond_precision`.
- A region with no points is empty, even if nothing limits some ingredient. Limits that are the wrong way round make it empty, and aren't an invalid condition.
- The conditions that an empty region names do clash, but may not be the fewest that do, or the only ones.
- A count of 0 still gives the region's shape or its refusal.
- Each walk draws at least 100 points for R-hat, however few samples are asked for. The samples are the first of those points, with the walks taking turns. With no repeats they're the first different ones, and the walks go on until there are enough.
- Amounts of 0 and -0 are equal, so they don't make two blends different. Amounts that are one float apart do, whatever the tolerance.
- The same region, options and state of the generator give the same samples. An empty, unbounded, unweighable or single-point region uses no random numbers.
- A region with no ingredients is a single point, unless a condition rules out a sum of 0.
- A weighable blend may touch a limit, by the rule above, so three steps of 1/3 meet a total of 1. It still has to meet the tolerance, or the call is refused as `:tolerance_too_tight`.
- If a step is so fine that many multiples are just past the same limit, and touch it, at most the nearest of those counts. Multiples that round to the same float are one amount.
- A region that's sampled as flat with no steps may still hold several weighable blends across its thickness, and they all count. Where there are too many blends to list, that takes a step of more than 1 part in 10^14 of its ingredient's amount.
- An amount with no step that rounding leaves just past its own limit is put on that limit, if the region has steps.
- Near the point at which the package gives up, whether it does can depend on the generator.
- Only the choices of stepped amounts that leave the other ingredients the most directions are drawn. So if none leaves an area they go by length, and if none leaves a length they're equally likely. Lengths that lie in different directions are compared in the amounts' own units.
