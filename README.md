# mixtures
This Stet package draws random blends that meet your conditions. You might ask for blends that sum to one, stay under a cost and keep each ingredient within limits. It spreads its samples evenly over all of those, so you can explore what's possible or plan trial batches. Any linear equalities and inequalities will do, and ingredients can go in steps, so that each blend can be weighed out as it stands.

## Getting started
In your Stet project, run `stet add PATH/TO/THIS/FOLDER local/mixtures`. Then put this in src/main.stet, and run it with `stet run src/main.stet`. It prints five blends of three ingredients.

```stet
import local/mixtures
import random

fn main() {
  var region = mixtures.Region.new(3)
  region.exactly([1.0, 1.0, 1.0], 1.0)  // The shares sum to one.
  region.at_most([2.0, 3.5, 6.0], 3.6)  // This is the cost.
  for ingredient in 0..3 { region.limit(ingredient, 0.1, 0.7) }

  var rng = random.new(2027)
  samples = mixtures.sample(region, 5, edit rng)
  match samples.shape {
    :single_point(only) => Console.print("The only blend is {only}")
    :spread(spread) => {
      if spread.r_hat > 1.05 { Console.print("The walks disagree, so use more effort.") }
      for blend in samples.points { Console.print("{blend}") }
    }
  }
}
```

demo/main.stet is a longer example. From this folder, build it with `stet build demo/main.stet -o tmp/demo`, and run `tmp/demo`.

## Conditions
A region is all of the blends that meet your conditions. Nothing is assumed, so state the total, and that amounts can't be negative.

| Call | What it asks for |
|-|-|
| `exactly(weights, value)` | The weighted sum is `value`. |
| `at_most(weights, high)`, `at_least(weights, low)` | The weighted sum has one limit. |
| `between(weights, low, high)` | The weighted sum has both limits. An infinity leaves a side open. |
| `limit(ingredient, low, high)` | One ingredient's amount has those limits. |

Ingredients and conditions are numbered from 0, the conditions in the order that you add them. A call fails with `InvalidCondition` if it has a NaN, a misplaced infinity, the wrong number of weights or an unknown ingredient. To test a blend of your own, call `region.contains(point, tolerance)`.

## Sampling
`sample(region, count, edit rng)` returns `count` points and the region's `shape`, which is one of these:
- It's `:single_point(point)` if only one blend is possible. The samples are then copies of it.
- Otherwise it's `:spread(Spread { dimension, r_hat })`. `dimension` counts the directions that the conditions leave free. The samples come from several separate random walks, and `r_hat` says how well those agree, as the worst split R-hat of any ingredient or direction. It's near 1 when they agree. Above 1.05, draw again with more effort.

A fourth argument, such as `mixtures.Options { tolerance: 1e-6 }`, changes these options:

| Option | Default | Meaning |
|-|-|-|
| `tolerance` | 1e-9 | How far a sample may miss a condition, in that condition's own units |
| `walks` | 4 | How many separate walks share the samples, which is at least 2 |
| `effort` | 1 | Multiplies the jumps from one sample to the next |
| `no_repeats` | false | Keeps any blend from coming twice |

If it can't give you the samples, it fails with a `Refusal`, which prints as a sentence:

| Refusal | Meaning |
|-|-|
| `:empty(conditions)` | No point meets all of these conditions. |
| `:unbounded(ingredient)` | There are points, but this amount can rise or fall without end. |
| `:none_weighable` | Some blends meet the conditions, but the steps rule them all out. |
| `:too_few_blends(total)` | You asked for no repeats, and for more blends than the `total` that there are. |
| `:too_few_found(found)` | You asked for no repeats, and it gave up after finding this many different blends. There may be more. |
| `:unsettled` | It gave up on finding weighable blends. There may be none, one or many. |
| `:tolerance_too_tight(Miss { condition, amount })` | Rounding to floats misses a condition by this much. |
| `:beyond_precision` | The numbers are too extreme for floats, as when a range overflows. |

[Limits](#limits) says when to expect the last four, and what to try.

## Steps
`region.step(ingredient, 0.005)` keeps an amount to whole multiples of 0.005, counted from 0. Ingredients without a step take any amount. A later step replaces an earlier one, and steps take no condition numbers. The call fails with `InvalidCondition` if the ingredient is unknown, or the step isn't a finite number above 0.

A step means the decimal that it prints as, so three steps of 0.1 are 0.3. A blend is *weighable* if it's on the steps, and meets or touches every limit. To *touch* a limit is to miss it only by rounding, as three steps of 1/3 miss a total of 1. A larger tolerance admits no more blends to the samples, but `contains` lets a point of your own be that far from a multiple.

- If the stepped amounts settle the whole blend, every weighable blend is equally likely. Otherwise each choice of stepped amounts is as likely as the length, area or volume that it leaves the other ingredients.
- The shape is a single point if just one blend is weighable. A spread has the dimension that the conditions alone give, or 1 if they leave so little room that they count as a single point. Its `r_hat` is the worst of any ingredient or condition's sum that varies among the blends that were drawn.

## No repeats
Samples may repeat, and with coarse steps they often do. With `mixtures.Options { no_repeats: true }`, no blend comes twice among the samples of one call. Two blends are the same only if all of their amounts are equal, including those with no step. Separate calls know nothing of each other.

- Each sample is an even draw from the blends that haven't come yet. So the first few are a fair draw too, and you can stop your trials early.
- You get exactly `count` samples or a refusal, and never a short list. If there are too few blends, the refusal has a number that you can ask for instead. A single point counts as one blend.
- A spread has its usual dimension, and its `r_hat` is measured on all that was drawn, repeats included.

## How it works
A simplex method in 32-digit arithmetic removes the directions that equalities fix, including equalities that are hidden in inequalities, and finds a point that's well inside. In a warm-up, the walks rescale the region until it's round. After that, each hit-and-run jump lands evenly on a random line.

With steps, it first tries to list the choices of stepped amounts. If it can, it draws from the list, and `effort` changes nothing. Otherwise the walks roam a slightly wider region, and it rounds their points and keeps the weighable ones. The table at the top of weighing.stet says which regions are drawn in which way.

## Limits
### Time
- On one core, 2,000 blends take about 0.02 s with 10 ingredients, 0.4 s with 30 and 10 s with 100.
- Finding the start is quadratic in the number of conditions, and takes about 15 s for 2,000 of them on 15 ingredients.
- With steps, a call takes about three times as long, and up to half a second more for the list. It takes longer where there are very many conditions, or weighable blends are rare. For example, 1,000 feeds with an exact protein and an exact energy took 20 s.
- Many ingredients in coarse steps are slow, or are given up on. Sixty that total 1 in steps of 0.1 take about three minutes for 20 samples, and in steps of 0.2 they're refused as `:unsettled`.

### Giving up on steps
It can always list a million combinations, counting each ingredient's multiples between the least and greatest amounts that the conditions allow. So it never gives up on those if every ingredient has a step. Nor does it if the stepped amounts settle the whole blend, and only one ingredient with no step can vary. Otherwise it only uses a list of up to 10,000 choices, which each leave up to 6 directions free.

Without a list, it refuses with `:unsettled` if fewer than about 1 in 20,000 of the rounded points are weighable, or if they're all the same blend. That takes a second or so with 10 ingredients, and about a minute with 100. Then try one of these:
- Turn an `exactly` into a `between` with a little room, or widen a narrow one.
- Use narrower limits or coarser steps, until there are at most a million combinations.
- Leave an ingredient with a wide range without a step, one for each `exactly`.

With several ingredients that have no step, it can give up even on a small region, and the advice to leave out a step can make that worse. Both of these are refused as `:unsettled`:
- A batch of 1,000 has four ingredients in bags of 25, and two small ones, from 0 to 3, that have no step. Giving those two a step of 0.1 makes it work.
- You want at most 8 of 10 ingredients, so each amount is at most its own switch, which is 0 or 1. Asking for at most 7 works.

### Giving up on no repeats
Where the blends can be listed, it knows how many there are and can give them all. Otherwise it draws until it has enough, and a blend can take twice as long as usual. If it has `n` different blends and then draws `20 * (n + 1)` repeats in a row, it refuses with `:too_few_found(n)`, and those are very likely all that there are. That can happen with no steps too, if the region is only a few floats wide. Asking for nearly all of the blends takes 10 to 15 draws for each, and asking for too many takes about 30, all of which are kept in memory.

### Large and nearly equal numbers
The order of your conditions shouldn't matter, and nor should a small weight beside a large one. But a good region can be refused as `:tolerance_too_tight` in these cases, and a larger tolerance is then the thing to try:
- A condition has no room, as an equality doesn't, and its terms are in the millions at the default tolerance.
- Two conditions touch, or a weighable blend touches a limit, but with a gap of more than the tolerance. That takes terms of over 50,000 at the default.
- Rarely, there are too many blends to list, the ingredients with no step still have room to move, and a nearly tied price or a small weight settles a stepped amount.

It can be refused as `:beyond_precision` in these cases:
- You use the largest float for "no limit", which gets about 1 small region in 20 refused. An infinity works.
- It rests on the 14th digit of its weights, as with prices that differ only there.
- A chain of unlike weights magnifies rounding by about 10^12.

### Stray weights
Write 0 for a weight that should be 0, since a stray one such as 1e-17 is taken as it stands.
- It counts in full in a condition that has no other room. If `x` is fixed at 1 and `y` can't be negative, then `x + 1e-17 y <= 1` holds `y` at 0, with no warning. The same can happen to the blends in which a step puts `x` at 1, if `y` has no step. A `y` with a step may be positive in those, since they touch the limit.
- It can use up the solver's digits, and the region is then refused as `:beyond_precision`. In trials with many stray weights, under 1 region in 1,000 was refused if they went down to 1e-18, and about 1 in 100 if they went down to 1e-40. Where they were in a condition with no other room, it was up to 1 in 100 and 1 in 3.
- A slight clash can be refused in that way too, and not as `:empty`. About 1 in 25 were, where the two clashing conditions had different stray weights.

### Panics
A program that calls `sample` and says `must not panic` can't be released, because `stet release` reports that `sample` may panic, in spite of the proof below. One that says `must only panic explicitly` can be.

## What's proved, and what's tested
**These are proved:**
- No call panics, unless you give `Condition.miss` a point of the wrong size, or an option a value outside its range. Running out of memory isn't covered, so a huge `count` or `walks` can still end the program.
- `exactly`, `at_most`, `at_least`, `between` and `limit` each add just the condition that the table of conditions gives. They fail only if it's invalid, and then change nothing.
- `step` sets that ingredient's step and nothing else. It fails on a bad step or an unknown ingredient, and then changes nothing.
- For a finite tolerance, `contains` accepts just the finite points of the right size that are past no limit and off no step by more than the tolerance, and at which no term of a limited sum overflows. `miss` is the smallest tolerance that would do for one condition.
- `sample` gives exactly the requested number of points, or a refusal. If it reports a single point, every sample is that point.
- With `no_repeats`, no two samples have all of their amounts equal.
- If the solver refuses your conditions, `sample` gives that same refusal, whatever the steps. A spread has the dimension that the solver found, or 1 if that was 0.
- The solver always ends, and so does the search for weighable blends.
- With no steps, `sample` reports a single point only if the solver found one. If the solver accepts the conditions, the call is refused only because `contains` rejects a point that was worked out, or because too few different ones were found for `no_repeats`.
- With no steps, the walks are warmed up, and then advance `effort` times for each point. The `r_hat` that you get is the one that was measured on those points, or with steps, on the blends that were drawn.

**These are checked on every call:**
- Every sample is within the tolerance of your own conditions, or else the call is refused. It's proved that no sample skips this check.
- Every stepped amount of a sample is exactly a multiple, and with steps a spread is only reported if two different blends were drawn. It's proved that nothing skips these checks either.
- Before the solver says that your conditions are empty, unbounded, a single point or larger, its numbers are compared with yours. If they've drifted they're mended, or else the call is refused. It's proved that none of those four verdicts skips this check.
- A region is called empty or flat only if the weights of the conditions to blame cancel each other, and unbounded only if some direction meets every condition, in each case to a millionth.
- The solver's walls are still where you put them, to a millionth of their range, or else the call is refused. That leaves out any move that was made for conditions which only touch.

**The proofs stop here:**
- Nothing proves that a verdict or a refusal is right. The proofs would still hold if it refused every region, always gave up on steps, or always found too few blends for `no_repeats`.
- In particular, `:tolerance_too_tight` only shows that the point which was worked out misses a condition. That no other point would do, and that the region isn't empty, is only tested.
- They don't say what the solver's checks, a walk's jumps, the warm-up or R-hat compute, or that your samples are among the points that `r_hat` was measured on.
- They take on trust the function that finds a step's nearest multiple, and Stet's own libraries. One of those, `math.ExactSum`, rounds a miss once, to the nearest float, and may also round a term that's under 1e-291.

**These are only tested:**
- It tells empty, unbounded, single-point and larger regions apart, and a refusal names the right conditions or ingredient. That's compared with an exact model, on random regions in wild units.
- A slight clash is refused as empty, down to 1 part in 10^12, whatever the other conditions, their order, the tolerance and the steps.
- Good regions are sampled and not refused. The tests include thin ones, hidden equalities, stray weights, long chains of ratios, weights that differ by a factor of 30 million, and conditions that nearly repeat each other or only just hold.
- The samples are even. They're compared with known distributions and with rejection sampling.
- The warm-up makes a thin region round, and more effort multiplies the jumps and brings slow walks together.
- R-hat is right on a worked case, shows walks that are stuck or drifting, and matches a second version that works from the returned points.
- Every valid step is accepted, and its multiples are exact, as are the sums in `miss`. Both are compared with big integers.
- It tells no weighable blend, one and many apart, and draws them evenly. A larger tolerance admits no more, and a margin on a limit loses none, however small it is. That's compared with models that try every combination.
- Leaving out the step of the one ingredient that makes up the total gives the same number of blends, in little more time.
- It gives up on steps where it finds nothing, and gets through a million combinations.
- `no_repeats` favors no blend in any place, can give every blend, and reports the right number when there are too few.
- The default options are those in the table.
- The command above adds the package with no errors, and the example then runs and can be released.

To check the package, run `stet prove` and `stet test --scripts`. The last test is slow/install.sh, which takes too long for those to run it.
