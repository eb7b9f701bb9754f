# Reviews

## 2027-01-08, at 6f32d27
I called the package from a throwaway program, and compared it with models in exact fractions.
- 8,000 regions with steps, up to two ingredients without one, and limits right on a known blend: the verdict, the shares, and the number of blends with `no_repeats`. 3,000 of them again with a very fine step added, so that they couldn't be listed.
- 45,000 small regions whose conditions meet at a known blend, some in mixed units or with huge idle limits. Each was tried with no steps, with all, and with all but one.
- 2,000 regions of up to 12 ingredients with `no_repeats`, for false verdicts, near repeats and time. On four whose few blends aren't listed, 10,600 calls favored no blend overall, first or last.
- Steps of 1/3, all 1,000,001 blends of a region and one more, 2 and 1,000 walks, up to 100 ingredients, and the same conditions in other orders.

I found no bug in `no_repeats`. The three below happen with it off. The first two are rare: each came in under 1 in 2,000 of the small regions.

### Bugs
**1. Conditions that flatly contradict each other aren't called empty, and can be sampled.**
```stet
var region = mixtures.Region.new(4)
region.exactly([1.0, 1.0, 1.0, 1.0], 1.0)
region.limit(0, 0.8, 0.8)
region.exactly([3350.0, 0.02, 0.0, 0.0], 2680.002)
for at in 1..4 { region.limit(at, 0.0, 1.0) }
region.at_least([0.0, 3350.0, 0.0, 0.0], 335.0)
region.at_most([0.0, 3350.0, 0.0, 0.0], 334.999999)
```
- Right: `:empty`, at any tolerance and with any steps (rule 3 in NOTES.md). The last two conditions clash by 3 parts in 10^9, and only 1 in 10^14 counts as touching. NOTES.md also says that a large tolerance doesn't fill an empty region, and that limits which are the wrong way round make one empty.
- Seen, with a count of 2 and seed 1: "rounding misses condition 6 by 3.2840654640153844e-8, so raise the tolerance". With a tolerance of 1e-6 it returns samples, as a spread of dimension 1. One `between` from 335 to 334.999999, in place of the last two, is likewise refused for its tolerance and then sampled. With steps of 0.1 for the first two ingredients, it blames the steps with `:none_weighable`.

**2. A good region is refused as `:tolerance_too_tight`, depending on the order of its conditions.**
```stet
var region = mixtures.Region.new(2)
region.exactly([8800.0, 0.02], 3520.012)
region.limit(0, 0.4, 0.4)
region.exactly([1.0, 1.0], 1.0)
region.at_least([0.65, 1400.0], 840.26)
```
- Right: the single point (0.4, 0.6), which SPEC.md says is recognized and returned. It meets all four exactly as decimals, and within 3e-14 as floats, so rounding to floats doesn't break the default tolerance.
- Seen: "rounding misses condition 3 by 1.7089882697884916e-9, so raise the tolerance". 8 of the 24 orders are refused, and the reverse order gives exactly (0.4, 0.6).

**3. Leaving the filler without a step turns 0.6 s into two minutes, for the same blends.**
```stet
var region = mixtures.Region.new(100)
region.exactly(List.filled(100, 1.0), 1.0)
for at in 0..100 { region.limit(at, 0.0, 1.0) }
region.limit(99, 0.9, 1.0)
for k in 2..12 { region.between(List.filled_by(100, at => F64(k * at % 101)), 0.0, 100.0) }
for at in 0..99 { region.step(at, 0.05) }
```
- Right: 20 samples in a few seconds. This is a base with up to two doses from 99 additives, which makes 5,050 blends. README.md allows "up to half a second more for the list", on top of three times the 15 s that it takes with no steps. With a step of 0.05 for the base too, the call takes 0.6 s.
- Seen: 126 s, in an optimized build on an idle machine. A similar region of 60 ingredients takes 12 s against 0.15 s.

### Known gaps, for the owner to decide
README.md allows each of these, but they could hurt a user.
- **It gives up on a small region if one ingredient has no step.** Three ingredients from 0 to 1 total 1, with weights 8.517, 46.203 and 12.1 summing to exactly 21.6143. With steps of 0.001 for all three, it's the single point (0.2, 0.3, 0.5). Without the third step it's `:unsettled`, though there are well under a million combinations. So README.md's advice to leave out a step, or to get under a million, doesn't always help.
- **It gives up on a plain region with many ingredients and coarse steps.** Sixty from 0 to 1 that total 1, in steps of 0.2, have 7,624,512 blends. That's `:unsettled` after 17 s. A hundred in steps of 0.25 are too, after 50 s.
- **A stray weight loses blends with no warning.** With `x` and `y` from 0 to 1, a step of 0.5 for `x`, and `x + 1e-17 y <= 1`, none of 3,000 samples has an `x` of 1. The ticket has settled this as built.
- **The largest float, used to mean "no limit", can get an ordinary region refused** as `:beyond_precision`. That happened to about 1 in 20 of the small regions that used it, and to none with 1e300 or an infinity.
