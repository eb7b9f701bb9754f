# Reviews

## 2027-01-08, at 6f32d27
I called the package from a throwaway program, and compared it with models in exact fractions.
- 8,000 regions with steps, up to two ingredients without one, and limits right on a known blend: the verdict, the shares, and the number of blends with `no_repeats`. 3,000 of them again with a very fine step added, so that they couldn't be listed.
- 45,000 small regions whose conditions meet at a known blend, some in mixed units or with huge idle limits. Each was tried with no steps, with all, and with all but one.
- 2,000 regions of up to 12 ingredients with `no_repeats`, for false verdicts, near repeats and time. On four whose few blends aren't listed, 10,600 calls favored no blend overall, first or last.
- Steps of 1/3, all 1,000,001 blends of a region and one more, 2 and 1,000 walks, up to 100 ingredients, and the same conditions in other orders.

I found no bug in `no_repeats`. The three below happen with it off. The first two are rare: each came in under 1 in 2,000 of the small regions.

### Bugs
**1. Conditions that flatly contradict each other aren't called empty, and can be sampled.**
```stet
var region = mixtures.Region.new(4)
region.exactly([1.0, 1.0, 1.0, 1.0], 1.0)
region.limit(0, 0.8, 0.8)
region.exactly([3350.0, 0.02, 0.0, 0.0], 2680.002)
for at in 1..4 { region.limit(at, 0.0, 1.0) }
region.at_least([0.0, 3350.0, 0.0, 0.0], 335.0)
region.at_most([0.0, 3350.0, 0.0, 0.0], 334.999999)
```
- Right: `:empty`, at any tolerance and with any steps (rule 3 in NOTES.md). The last two conditions clash by 3 parts in 10^9, and only 1 in 10^14 counts as touching. NOTES.md also says that a large tolerance doesn't fill an empty region, and that limits which are the wrong way round make one empty.
- Seen, with a count of 2 and seed 1: "rounding misses condition 6 by 3.2840654640153844e-8, so raise the tolerance". With a tolerance of 1e-6 it returns samples, as a spread of dimension 1. One `between` from 335 to 334.999999, in place of the last two, is likewise refused for its tolerance and then sampled. With steps of 0.1 for the first two ingredients, it blames the steps with `:none_weighable`.

**2. A good region is refused as `:tolerance_too_tight`, depending on the order of its conditions.**
```stet
var region = mixtures.Region.new(2)
region.exactly([8800.0, 0.02], 3520.012)
region.limit(0, 0.4, 0.4)
region.exactly([1.0, 1.0], 1.0)
region.at_least([0.65, 1400.0], 840.26)
```
- Right: the single point (0.4, 0.6), which SPEC.md says is recognized and returned. It meets all four exactly as decimals, and within 3e-14 as floats, so rounding to floats doesn't break the default tolerance.
- Seen: "rounding misses condition 3 by 1.7089882697884916e-9, so raise the tolerance". 8 of the 24 orders are refused, and the reverse order gives exactly (0.4, 0.6).

**3. Leaving the filler without a step turns 0.6 s into two minutes, for the same blends.**
```stet
var region = mixtures.Region.new(100)
region.exactly(List.filled(100, 1.0), 1.0)
for at in 0..100 { region.limit(at, 0.0, 1.0) }
region.limit(99, 0.9, 1.0)
for k in 2..12 { region.between(List.filled_by(100, at => F64(k * at % 101)), 0.0, 100.0) }
for at in 0..99 { region.step(at, 0.05) }
```
- Right: 20 samples in a few seconds. This is a base with up to two doses from 99 additives, which makes 5,050 blends. README.md allows "up to half a second more for the list", on top of three times the 15 s that it takes with no steps. With a step of 0.05 for the base too, the call takes 0.6 s.
- Seen: 126 s, in an optimized build on an idle machine. A similar region of 60 ingredients takes 12 s against 0.15 s.

### Known gaps, for the owner to decide
README.md allows each of these, but they could hurt a user.
- **It gives up on a small region if one ingredient has no step.** Three ingredients from 0 to 1 total 1, with weights 8.517, 46.203 and 12.1 summing to exactly 21.6143. With steps of 0.001 for all three, it's the single point (0.2, 0.3, 0.5). Without the third step it's `:unsettled`, though there are well under a million combinations. So README.md's advice to leave out a step, or to get under a million, doesn't always help.
- **It gives up on a plain region with many ingredients and coarse steps.** Sixty from 0 to 1 that total 1, in steps of 0.2, have 7,624,512 blends. That's `:unsettled` after 17 s. A hundred in steps of 0.25 are too, after 50 s.
- **A stray weight loses blends with no warning.** With `x` and `y` from 0 to 1, a step of 0.5 for `x`, and `x + 1e-17 y <= 1`, none of 3,000 samples has an `x` of 1. The ticket has settled this as built.
- **The largest float, used to mean "no limit", can get an ordinary region refused** as `:beyond_precision`. That happened to about 1 in 20 of the small regions that used it, and to none with 1e300 or an infinity.

## 2027-01-08, second review, at 679b4fa
I added the package to a throwaway program as README.md says, and looked where the review above didn't.
- A cost ceiling right at, just under and just over the cheapest blend's cost: 18,000 feeds of 4 to 16 ingredients built from a known answer, and 48,000 small ones with steps and tied prices. This found bug 1.
- 40,000 regions of shares and ratios, many with no total, against a simplex in exact fractions: the verdict, the dimension, and the ingredient or conditions that a refusal names.
- 6,000 regions with ratios or on/off switches and up to 7 ingredients without a step, at tolerances of 1e-7 and 1, against the same model.
- Evenness against exact distributions: 600 thin, slanted regions with no steps, ingredients in falling order, and 60 regions of 14 to 30 ingredients with unequal steps. I found no bias.
- 200 free ingredients, 1,000 that are mostly held at 0, a million samples, 10,000 walks, and steps of a pound, 1/30,000 and 1e-12.

### Bugs
**1. With steps, raising a cost ceiling by a hair loses blends with no warning, or all of them.** Someone who wants the cheapest blends may well add such a margin, to be safe from rounding.
```stet
var region = mixtures.Region.new(3)
region.exactly([1.0, 1.0, 1.0], 100.0)
region.limit(0, 0.0, 100.0)
region.limit(1, 0.0, 10.0)
region.limit(2, 0.0, 80.0)
region.at_most([300.0, 300.0, 200.0], 22000.0 + 1e-9)
for at in 0..3 { region.step(at, 10.0) }
```
- Right: a spread over (20, 0, 80) and (10, 10, 80), by rules 4 and 5 in NOTES.md. Both cost exactly 22,000, and `contains([10.0, 10.0, 80.0], 0.0)` is true. A margin of 0 or of 1e-6 gives both.
- Seen, with seed 1: `:single_point([20, 0, 80])`. Asking for 2 with `no_repeats` is refused as `:too_few_blends(1)`, against rule 7. If ingredient 1 may go up to 20, it's a spread with an R-hat of 1.00, but (0, 20, 80) is in none of 3,000 samples, where it should be a third of them.

```stet
var region = mixtures.Region.new(2)
region.exactly([1.0, 1.0], 1000.0)
for at in 0..2 { region.limit(at, 0.0, 1000.0) }
region.at_most([320.0, 230.0], 230000.0 + 1e-8)
for at in 0..2 { region.step(at, 50.0) }
```
- Right: the single point (0, 1000), which `contains` accepts at a tolerance of 0. A margin of 0, 1e-9 or 1e-7 gives it.
- Seen: `:none_weighable`, "the steps rule out all that the conditions allow".

About 1 in 110 of the small regions went wrong, with margins drawn from 1e-12 to 1e-6. Nearly all of those were `:none_weighable`, and some had an ingredient with no step. In the larger feeds, the margins that did it were from 3e-14 to 4e-12 of the cost.

**2. The README's command for adding the package ends in errors.** In a project fresh from `stet new DIR tool`, run `stet add PATH/TO/THIS/FOLDER local/mixtures`.
- Right: it's added without errors. SPEC.md asks for a package that other programs import, and README.md calls it proved that no call panics.
- Seen, every time: exit code 3, and "NOT PROVED: `local/mixtures` is installed, but isn't fully proved … Its author has to fix that". It gives `unproved` errors at mixtures.stet:268:20 and rounding.stet:66:46.
- The harm is a stopped script or a put-off user. The README's example then runs and releases, and `stet prove deps` passes, so the fault may be the toolchain's.

### Known gaps, for the owner to decide
README.md doesn't rule these out, but they could hurt a user.
- **A caller that says `must not panic` can't be released.** With that line above the README's example, `stet release` fails with "`sample` may panic", even after `stet prove deps` has passed. With `must only panic explicitly` it's released. I saw no panic.
- **It gives up where the steps take a direction away from the other ingredients,** once the choices can't be listed, however plentiful the blends are. Both of these are `:unsettled`:
  - A batch of 1,000 has four ingredients in bags of 25, and two from 0 to 3 with no step. That's 12,341 blends. Giving those two a step of 0.1 makes it work, which is the opposite of the README's advice.
  - "Use at most 8 of these 10", where the amounts total 1 and each is at most its own switch, which goes from 0 to 1 in a step of 1. That's only 1,024 combinations. At most 7 works, and so does 10, but not 8 or 9.
- **Just short of giving up, it takes minutes.** Sixty ingredients from 0 to 1 that total 1, in steps of 0.1, take 193 s for 20 samples, against 2.5 s with no steps. README.md only says that it takes longer where weighable blends are rare.
