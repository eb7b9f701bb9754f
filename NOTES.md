# Notes

## Rules that must always hold
1. Every blend that I get is on my steps, and meets all of my conditions within my tolerance.
2. I get exactly as many blends as I asked for.
3. I'm told that my conditions are empty only if no blend meets them, and unbounded only if an ingredient can go on without end. Neither kind is ever sampled, whatever my steps. Conditions that clash by more than touching are refused as empty, whatever my other conditions, their order and my tolerance. The one exception is a clash that stray weights keep the solver from confirming, which may be refused as `:beyond_precision`, and is never sampled.
4. If only one blend is possible I'm told so, and if there are more I'm not. With steps, I'm told that nothing is weighable, that one blend is, or that more are, only when it's true. Otherwise I'm told that the matter couldn't be settled.
5. The blends cover the whole region evenly, even if it's thin or my units differ wildly. No weighable blend is favored or left out for lying on a limit, or far from the others. If every ingredient has a step, no blend that's on my steps and meets my conditions is left out, however close a limit is.
6. If the walks haven't covered the same ground, the measure of agreement shows it.
7. When I ask for no repeats, I'm not handed the same blend twice. I'm told that there are too few blends for that only when it's true.
8. Asking for no repeats favors no blend over another, wherever it comes among my samples.

## Other rules that a user would notice
- **Touching.** The caller's numbers are taken to be uncertain by 1 part in 10^14 of a condition's terms. Conditions touch if one point misses none of them by more than that, so rounding in one can't excuse two others that clash. For a gap that's within the tolerance, the terms are measured wherever in the region they're largest. A weighable blend touches a limit by the same measure, and sides that are that close to parallel count as parallel.
- **A region with no more room than rounding** is sampled as flat, so floors of 0.1 and 0.2 under a total of 0.3 give a single point. Any gap is put on the condition that it's smallest beside, and is kept within half the tolerance if it can be. But an ingredient stays free, as far as the conditions still touch, if closing the gap or overlap would take a long move. That's one that changes some condition's terms by a thousandth of their full size, which only a condition with a ceiling has. So floors that add up to the total may leave a trace ingredient free.
- **Very fine steps.** The weighable blends across a flat region's thickness all count, though where there are too many blends to list, that takes a step of more than 1 part in 10^14 of its ingredient's amount. If many multiples are just past the same limit, and touch it, at most the nearest counts. Multiples that round to the same float are one amount.
- **The tolerance** only bounds the rounding in the samples, so a large one neither fills an empty region nor flattens a thin one.
- **Overflow.** A point at which a weight times an amount overflows misses that condition by infinity, unless the condition has no limits. `sample` refuses it as `:beyond_precision`.
- **A region with no points** is empty, even if nothing limits some ingredient. Limits that are the wrong way round make it empty, and aren't an invalid condition. The conditions that it names do clash, but may not be the fewest that do, or the only ones.
- **A region with no ingredients** is a single point, unless a condition rules out a sum of 0.
- **A small count.** Each walk draws at least 100 points for R-hat, and a count of 0 still gives the region's shape or its refusal. The samples are the first of those points, with the walks taking turns. With no repeats they're the first different ones, and the walks go on until there are enough.
- **Equal amounts.** Amounts of 0 and -0 don't make two blends different. Amounts that are one float apart do, whatever the tolerance.
- **The generator.** The same region, options and state of the generator give the same samples. An empty, unbounded, unweighable or single-point region uses no random numbers. Near the point at which the package gives up, whether it does can depend on the generator.
- **An amount with no step** that rounding leaves just past its own limit is put on that limit, if the region has steps.
- **Choices of stepped amounts** are only drawn if they leave the other ingredients the most directions that any choice does. So if none leaves an area they go by length, and if none leaves a length they're equally likely. Lengths that lie in different directions are compared in the amounts' own units.
