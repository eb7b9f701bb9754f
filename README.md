# mixtures
Draws points evenly from a region that's given by linear equalities and inequalities, such as all the blends that sum to one, stay under a cost and keep each ingredient within limits. Ingredients can go in steps, so that each blend can be weighed out as it stands.

Add it to a Stet project with `stet add PATH/TO/THIS/FOLDER local/mixtures`, and then:

```stet
import local/mixtures
import random

fn main() {
  var region = mixtures.Region.new(3)
  region.exactly([1.0, 1.0, 1.0], 1.0)  // The shares sum to one.
  region.at_most([2.0, 3.5, 6.0], 3.6)  // This is the cost.
  for ingredient in 0..3 { region.limit(ingredient, 0.1, 0.7) }

  var rng = random.new(2027)
  samples = mixtures.sample(region, 5, edit rng)
  match samples.shape {
    :single_point(only) => Console.print("The only blend is {only}")
    :spread(spread) => {
      if spread.r_hat > 1.05 { Console.print("The walks disagree, so use more effort.") }
      for blend in samples.points { Console.print("{blend}") }
    }
  }
}
```

demo/main.stet is a longer example. Build it with `stet build demo/main.stet -o tmp/demo`, and run `tmp/demo`.

## Conditions
| Call | What it asks for |
|-|-|
| `exactly(weights, value)` | The weighted sum is `value`. |
| `at_most(weights, high)`, `at_least(weights, low)` | The weighted sum has one limit. |
| `between(weights, low, high)` | It has both. An infinity leaves a side open. |
| `limit(ingredient, low, high)` | The same, for one ingredient's amount. |

Nothing is assumed, so state the total, and that amounts can't be negative. Ingredients and conditions are numbered from 0, the conditions in the order that you add them. A call fails with `InvalidCondition` if it has a NaN, a misplaced infinity, the wrong number of weights or an unknown ingredient. `region.contains(point, tolerance)` tests a point of your own.

## Sampling
`sample(region, count, edit rng)` returns `count` points and the region's `shape`:
- `:single_point(point)` if only one point is possible. The samples are then copies of it.
- `:spread(Spread { dimension, r_hat })` otherwise. `dimension` counts the directions that are left free. `r_hat` says how well the separate walks agree, as the worst split R-hat of any ingredient or direction. It's near 1 when they agree. Above 1.05, draw again with more effort.

A fourth argument, such as `mixtures.Options { tolerance: 1e-6 }`, changes these:

| Option | Default | Meaning |
|-|-|-|
| `tolerance` | 1e-9 | How far a sample may miss a condition, in that condition's own units |
| `walks` | 4 | How many separate walks share the samples, which is at least 2 |
| `effort` | 1 | Multiplies the jumps from one sample to the next |
| `no_repeats` | false | Keeps any blend from coming twice |

It fails with a `Refusal`, which prints as a sentence:

| Refusal | Meaning |
|-|-|
| `:empty(conditions)` | No point meets all of these conditions. |
| `:unbounded(ingredient)` | There are points, but this amount can rise or fall without end. |
| `:tolerance_too_tight(Miss { condition, amount })` | Rounding to floats misses a condition by this much. An equality whose terms are in the millions may need a larger tolerance than the default. See below. |
| `:beyond_precision` | The numbers are too extreme for floats, as when a range overflows, or a stray weight is tiny beside its neighbors. |
| `:none_weighable` | Some blends meet the conditions, but the steps rule them all out. |
| `:unsettled` | It gave up on finding weighable blends. There may be none, one or many. |
| `:too_few_blends(total)` | You asked for no repeats, and for more blends than the `total` that there are. |
| `:too_few_found(found)` | You asked for no repeats, and it gave up after finding this many different blends. There may be more. |

### Good regions that are still refused
Conditions that only touch aren't empty, and whatever they miss each other by is put where it does least harm. So the order of your conditions shouldn't matter, and nor should a small weight beside a large one. These regions can still be refused as `:tolerance_too_tight`:
- A condition that has no room, and whose terms are so large that rounding a blend's own amounts can miss it. At the default tolerance, that takes terms in the millions.
- Conditions that touch, or a weighable blend that touches a limit, but with a gap of more than the tolerance. That takes terms of over 50,000 at the default.
- Rarely, a region with too many blends to list, in which the ingredients with no step still have room to move, and a nearly tied price or a small weight settles a stepped amount.

A region can also be refused as `:beyond_precision` if it rests on the 14th digit of its weights, as with prices that differ only there, or if a chain of unlike weights magnifies rounding by about 10^12. For stray weights, see the end of this page.

## Steps
`region.step(ingredient, 0.005)` keeps an amount to whole multiples of 0.005, counted from 0. Ingredients without a step take any amount. A later step replaces an earlier one, and steps take no condition numbers. The call fails with `InvalidCondition` if the ingredient is unknown, or the step isn't a finite number above 0.

A blend is *weighable* if it's on the steps, and meets or touches every limit. A step means the decimal that it prints as, so three steps of 0.1 are 0.3. A larger tolerance admits no more blends to the samples, but `contains` lets a point of your own be that far from a multiple.

- If the stepped amounts settle the whole blend, every weighable blend is equally likely, and samples may repeat unless you ask for `no_repeats`. Otherwise each choice of stepped amounts is as likely as the length, area or volume that it leaves the other ingredients.
- The shape is a single point if just one blend is weighable. A spread has the dimension that the conditions alone give, or 1 if they leave so little room that they count as a single point. Its `r_hat` is the worst of any ingredient or condition's sum that varies among the weighable blends that were drawn.

### When it gives up
It first tries to list the choices of stepped amounts, and stops after trying about two million multiples. That's always enough for a million combinations, counting each ingredient's multiples between the least and greatest amounts that the conditions allow. So it never gives up on those if every ingredient has a step. Nor does it if the stepped amounts settle the whole blend, and only one ingredient with no step can vary. Leaving out that filler's step costs little time. Otherwise, it uses a list of up to 10,000 choices that each leave up to 6 directions free.

Past that, it rounds the points that the walks visit, and keeps the weighable ones. It refuses with `:unsettled` if fewer than about 1 in 20,000 are, or if they're all the same blend. That takes a second or so with 10 ingredients, and about a minute with 100. Then try one of these:
- Turn an `exactly` into a `between` with a little room, or widen a narrow one.
- Leave an ingredient with a wide range without a step, one for each `exactly`.
- Use narrower limits or coarser steps, until there are at most a million combinations.

## No repeats
With `mixtures.Options { no_repeats: true }`, no blend comes twice among the samples of one call. Two blends are the same only if all of their amounts are equal, including those with no step. Separate calls know nothing of each other.

- Each sample is an even draw from the blends that haven't come yet. So the first few are a fair draw too, and you can stop your trials early.
- A spread has its usual dimension. Its `r_hat` is measured on all that was drawn, repeats included, so it means what it always does.
- You get exactly `count` samples or a refusal, and never a short list. If there are too few blends, the refusal has a number that you can ask for instead. A single point is returned for a count of 0 or 1, and is otherwise refused as `:too_few_blends(1)`.

Where the blends can be listed, as above, it knows how many there are and can give them all. Otherwise it draws until it has enough. If it has `n` different blends and then draws `20 * (n + 1)` repeats in a row, it refuses with `:too_few_found(n)`, and those are very likely all that there are. That can happen with no steps too, if the region is only a few floats wide.

Blends that are too many to list take up to twice as long each with no repeats. Asking for nearly all of those takes 10 to 15 draws for each, and asking for too many about 30, all of which are kept in memory. Giving up on a broiler feed after finding 541 blends took 11 s.

## How it works
A simplex method in 32-digit arithmetic removes the directions that equalities fix, including equalities that are hidden in inequalities, and works its numbers out afresh whenever they drift from yours. If conditions miss each other by a hair, it looks for one point that's within the rounding of them all. It then finds the corner furthest from each wall, and starts from their mean. In the warm-up, the walks measure the region's covariance and rescale it until it's round. After that, each hit-and-run jump lands evenly on a random line, which is either in any direction or along a rescaled axis.

With steps, blends are drawn independently from their list if there is one, and `effort` then changes nothing. Otherwise the walks roam a region that's widened so that the same volume rounds to every weighable blend, even one that's on a limit or far from the rest.

On one core, 2,000 blends take about 0.02 s with 10 ingredients, 0.4 s with 30 and 10 s with 100. Finding the start is quadratic in the number of conditions, and takes about 15 s for 2,000 of them on 15 ingredients. With steps, a call takes about three times as long, and up to half a second more for the list. It takes longer where there are very many conditions, or weighable blends are rare: 1,000 feeds with an exact protein and an exact energy took 20 s.

## What's proved, and what's tested
**Proved:**
- No call panics, unless you give `Condition.miss` a point of the wrong size, or an option a value outside its range. Running out of memory isn't covered, so a huge `count` or `walks` can still end the program.
- `exactly`, `at_most`, `at_least`, `between` and `limit` each add just the condition that the table above gives. They fail only if it's invalid, and then change nothing.
- `step` sets that ingredient's step and nothing else. It fails on a bad step or an unknown ingredient, and then changes nothing.
- For a finite tolerance, `contains` accepts just the finite points of the right size that are past no limit and off no step by more than the tolerance, and at which no term of a limited sum overflows. `miss` is the smallest tolerance that would do for one condition.
- `sample` gives exactly the requested number of points, or a refusal. If it reports a single point, every sample is that point.
- With `no_repeats`, no two samples have all of their amounts equal.
- If the solver refuses your conditions, `sample` gives that same refusal, whatever the steps. A spread has the dimension that the solver found, or 1 if that was 0.
- The solver always ends, and so does the search for weighable blends.
- With no steps, `sample` reports a single point only if the solver found one. If the solver accepts the conditions, the call is refused only because `contains` rejects a point that was worked out, or because too few different ones were found for `no_repeats`.
- With no steps, the walks are warmed up, and then advance `effort` times for each point. The `r_hat` that you get is the one that was measured on those points, or with steps, on the blends that were drawn.

**Checked on every call:**
- Every sample is within the tolerance of your own conditions, or else the call is refused. It's proved that no sample skips this check.
- Every stepped amount of a sample is exactly a multiple, and with steps a spread is only reported if two different blends were drawn. It's proved that nothing skips these checks either.
- Before the solver says that your conditions are empty, unbounded, a single point or larger, its numbers are compared with yours. If they've drifted they're mended, or else the call is refused. It's proved that none of those four verdicts skips this check.
- A region is called empty or flat only if the weights of the conditions to blame cancel each other, and unbounded only if some direction meets every condition, in each case to a millionth.
- The solver's walls are still where you put them, to a millionth of their range, or else the call is refused. That leaves out any move that was made for conditions which only touch.

**Where the proofs stop:**
- Nothing proves that a verdict or a refusal is right. The proofs would still hold if it refused every region, always gave up on steps, or always found too few blends for `no_repeats`.
- In particular, `:tolerance_too_tight` only shows that the point which was worked out misses a condition. That no other point would do, and that the region isn't empty, is only tested.
- They don't say what the solver's checks, a walk's jumps, the warm-up or R-hat compute, or that your samples are among the points that `r_hat` was measured on.
- They take on trust the function that finds a step's nearest multiple, and Stet's own libraries. One of those, `math.ExactSum`, rounds a miss once, to the nearest float, and may also round a term that's under 1e-291.

**Only tested:**
- Telling empty, unbounded, single-point and larger regions apart, and the conditions or ingredient that a refusal names. These are compared with an exact model on random regions in wild units.
- That a slight clash is refused as empty, down to 1 part in 10^12, whatever the other conditions, their order, the tolerance and the steps.
- That good regions are sampled and not refused, including thin ones with hidden equalities, and ones with stray weights, long chains of ratios, or conditions that nearly repeat each other or only just hold.
- That conditions which meet at a known blend are sampled at the default tolerance, in any order, though their weights differ by a factor of 30 million.
- That the samples are even. They're compared with known distributions and with rejection sampling.
- That the warm-up makes a thin region round, and that more effort brings slow walks together.
- R-hat, on a worked case, on walks that are stuck or drifting, and against a second version that works from the returned points.
- That the sums in `miss` are exact. They're compared with big integers.
- That every valid step is accepted, and that its multiples are exact. They're compared with big integers.
- Telling no weighable blend, one and many apart, that weighable samples are even, and that a larger tolerance admits no more. These are compared with a model that tries every combination, with known shares and with rejection sampling.
- That a margin on a limit loses no weighable blend, however small it is. That's compared with every combination too, where prices are tied or nearly so.
- That leaving out a filler's step gives the same number of blends, in little more time.
- When it gives up on steps, and that `effort` multiplies the jumps between rounded blends.
- That `no_repeats` favors no blend in any place, that it can give every blend, and the number in a refusal for too few. These are compared with known shares, and with the model that tries every combination.
- The default options.
- That the command above adds the package with no errors, and that the example then runs and can be released. slow/install.sh tests that, and takes too long for `stet test` to run it.

**A known weakness:** write 0 for a weight that should be 0, since a stray one such as 1e-17 is taken as it stands.
- It counts in full in a condition that has no other room. If `x` is fixed at 1 and `y` can't be negative, then `x + 1e-17 y <= 1` holds `y` at 0, with no warning.
- Where a step puts a blend right on a limit, it matters whether the stray weight's own ingredient has a step. Say that 1 is just one of `x`'s multiples in `x + 1e-17 y <= 1`. A `y` with a step may be positive there, since that blend touches the limit. A `y` with no step is treated as if `x` were fixed at 1, so it may lose those amounts, with no warning.
- It can use up the solver's digits, and the region is then refused as `:beyond_precision`. In trials with many stray weights, under 1 region in 1,000 was refused if they went down to 1e-18, and about 1 in 100 if they went down to 1e-40. Where such weights were in a condition with no other room, it was up to 1 in 100 and 1 in 3. None of over a million regions with room to spare was misreported. A slight clash beside stray weights can be refused in this way too, and not as `:empty`: about 1 in 25 were, in trials where the two clashing conditions had different strays.
