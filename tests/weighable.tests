// Samples regions with steps whose weighable blends are known, through the public interface.

import mixtures { Options, Refusal, Region }
import random
import ../test/support/drawing { draw, tally }
import ../test/support/shapes { box, stepped, weighed_blends, weights_of }

test "each of the 15 blends of quarters is equally likely, even at a corner" {
  region = weighed_blends([0.25, 0.25, 0.25])
  samples = draw(region, 15_000)
  counts = tally(samples.points)
  expect counts.size == 15 and counts.has("[1, 0, 0]") and counts.all((_, n) => 850 <= n <= 1150)
  expect samples.shape is :spread(spread) and spread.dimension == 2 and spread.r_hat < 1.05
  expect region.contains([0.25, 0.25, 0.5], 1e-9) and not region.contains([0.3, 0.2, 0.5], 1e-9)
}

test "a bad step leaves the samples as they were" {
  var region = weighed_blends([0.25, 0.25, 0.25])
  before = draw(region, 20)
  (at, size) = each((0, 0.0), (0, -0.25), (0, F64.infinity()), (0, F64.nan()), (3, 0.5))
  expect region.step(at, size) fails _
  expect draw(region, 20) == before
}

test "a blend that costs exactly the limit counts, and a large tolerance admits no more" {
  var region = weighed_blends([0.1, 0.1, 0.1], 0.1, 0.7)
  region.at_most([2.0, 3.5, 6.0], 3.55)
  points = draw(region, 2000, Options { tolerance: each(1e-9, 0.2) }).points
  counts = tally(points)
  expect counts.size == 13 and counts.has("[0.3, 0.5, 0.2]") and not counts.has("[0.4, 0.3, 0.3]")
  expect points.all(point => point.all(amount => "{amount}".size == 3))
}

test "steps that rule out every blend are refused as the cause" {
  expect draw(weighed_blends([0.3, 0.3]), each(0, 5)) fails Refusal.none_weighable
  expect draw(stepped(box([(0.31, each(0.31, 0.39))]), [0.1]), 1) fails Refusal.none_weighable
}

test "steps that don't divide the total are refused, however many combinations there are" {
  expect draw(weighed_blends(List.filled(30, 0.003)), 0) fails Refusal.none_weighable
}

test "empty and unbounded conditions are refused as they are without steps" {
  steps = each([0.0, 0.0], [0.3, 0.3])
  expect draw(weighed_blends(steps, low: 0.6), 0) fails Refusal.empty([0, 1, 2])

  endless = stepped(box([(0.1, 0.2), (0.0, F64.infinity())]), steps)
  expect draw(endless, 0) fails Refusal.unbounded(1)
}

test "one weighable blend is a single point, which takes no random numbers" {
  var region = weighed_blends([0.3, 0.3]), rng = random.new(1), unused = random.new(1)
  region.step(1, 0.35)
  count = each(0, 5)
  samples = mixtures.sample(region, count, edit rng)
  expect samples.shape == :single_point([0.3, 0.7])
  expect samples.points == List.filled(count, [0.3, 0.7]) and rng.next() == unused.next()
}

test "the 22 scattered blends with an exact protein are equally likely" {
  var region = weighed_blends([0.02, 0.02, 0.02, 0.02])
  region.exactly([9.0, 12.0, 46.0, 36.0], 21.0)
  counts = tally(draw(region, 4400).points)
  expect counts.size == 22 and counts.all((_, n) => 135 <= n <= 265)
  for blend in ["[0, 0.7, 0.18, 0.12]", "[0.4, 0.3, 0.3, 0]", "[0.6, 0, 0.12, 0.28]"] {
    expect counts.has(blend)
  }
}

test "an ingredient that its step holds at one amount keeps the dimension and the agreement" {
  var region = weighed_blends([0.1, 0.1, 0.1])
  region.limit(0, 0.25, 0.35)
  samples = draw(region, each(0, 400))
  expect samples.shape is :spread(spread) and spread.dimension == 2 and spread.r_hat < 1.05
  expect samples.points.all(point => point[0] == 0.3)
}

test "multiples are counted from 0 in both directions, and none is -0" {
  points = draw(stepped(box([(-0.35, 0.15)]), [0.1]), 200).points
  expect points.all(point => point[0] != 0.0 or point[0].bits() == 0)
  expect tally(points).keys().sorted() == ["[-0.1]", "[-0.2]", "[-0.3]", "[0.1]", "[0]"]
}

test "a stray weight that holds an ingredient at 0 still does with steps" {
  var region = stepped(box([(1.0, 1.0), (0.0, 1.0)]), [0.5, 0.25])
  region.at_most([1.0, 1e-17], 1.0)
  expect draw(region, 1).shape == :single_point([1.0, 0.0])
}

test "a weighable blend that misses the tolerance is refused" {
  exact = Options { tolerance: 0.0 }
  expect draw(weighed_blends([0.1, 0.1]), 50, exact) fails Refusal.tolerance_too_tight(_)
  expect draw(weighed_blends([0.25, 0.25]), 50, exact).points.size == 50
}

fn share(points: [List<F64>], is_counted: fn([F64]) -> Bool) -> F64 {
  F64(points.count(point => is_counted(point))) / F64(points.size)
}

test "each amount of a stepped ingredient is as likely as the length that it leaves" {
  points = draw(weighed_blends([0.25, 0.0, 0.0]), 10_000).points
  for (amount, expected) in [(0.0, 0.4), (0.25, 0.3), (0.5, 0.2), (0.75, 0.1)] {
    expect share(points, point => point[0].bits() == amount.bits()).is_near(expected, 0.025)
  }

  expect points.all(point => point[0] != 1.0)
  expect share(points, point => point[1] < 0.2 * (1.0 - point[0])).is_near(0.2, 0.025)
}

test "where the stepped amounts settle the rest, the 11 blends are equally likely" {
  counts = tally(draw(weighed_blends([0.25, 0.3, 0.0]), 11_000).points)
  expect counts.size == 11 and counts.has("[1, 0, 0]") and counts.all((_, n) => 850 <= n <= 1150)
}

test "a filler that rounding leaves just under 0 is put on that limit, at any tolerance" {
  options = Options { tolerance: each(1e-15, 1e-9, 0.5) }
  points = draw(weighed_blends([0.1, 0.1, 0.0]), 2000, options).points
  expect tally(points).size == 66 and points.all(point => point[2] >= 0.0)
}

test "one choice of stepped amounts is a single point only if it leaves the others no room" {
  var region = weighed_blends([0.3, 0.35, 0.0, 0.0])
  region.at_least([1.0, 1.0, 0.0, 0.0], 0.96)
  expect draw(region, 0).shape is :single_point(only) and only[..2] == [0.3, 0.7]

  region.step(1, 0.34)
  expect draw(region, 0).shape is :spread(spread) and spread.dimension == 3 and spread.r_hat < 1.05
}

test "choices that each condition allows alone may still leave no blend" {
  var region = weighed_blends([0.5, 0.5, 0.0])
  region.exactly([1.0, -1.0, 1.0], 0.3)
  expect draw(region, 0) fails Refusal.none_weighable
}

test "two far corners that leave the others no room are equally likely" {
  var diamond = stepped(Region.new(2), [1.0])
  diamond.between([1.0, 1.0], 0.0, 1.0)
  diamond.between([1.0, -1.0], 0.0, 1.0)
  counts = tally(draw(diamond, 2000).points)
  expect counts.keys().sorted() == ["[0, 0]", "[1, 0]"] and counts.all((_, n) => n > 900)
}

test "lengths that lie in different directions are compared as lengths" {
  // The first ingredient switches between a line of length 1, and a slanted one of length 5.
  var region = stepped(box(List.filled(4, (0.0, F64.infinity()))), [1.0])
  region.at_most([1.0, 1.0, 0.0, 0.0], 1.0)
  region.at_most([-3.0, 0.0, 1.0, 0.0], 0.0)
  region.exactly([0.0, 0.0, 4.0, -3.0], 0.0)
  expect share(draw(region, 6000).points, point => point[0] == 0.0).is_near(1.0 / 6.0, 0.015)
}

test "a step that's too fine to list gives even samples, down to the smallest float" {
  set_time_limit(120s)
  region = weighed_blends([each(1e-5, 1e-16, 5e-324), 0.0, 0.0])
  points = draw(region, 2000).points
  expect share(points, point => point[0] > 0.5).is_near(0.25, 0.03)
}

test "a whole bag that leaves no room for the finely stepped ingredients gives a single point" {
  var region = stepped(box([(0.2, 1.0), (0.0, 1.0), (0.0, 1.0)]), [1.0, 0.0, 1e-5])
  region.exactly([1.0, 1.0, 0.0], 1.0)
  region.at_most([0.0, -1.0, 1.0], 0.0)
  expect draw(region, 0).shape == :single_point([1.0, 0.0, 0.0])
}

test "the same generator gives the same samples, whether they're listed or rounded" {
  region = weighed_blends(each([0.1, 0.1, 0.1], [0.1, 0.0, 0.0], [1e-5, 0.0, 0.0]))
  options = Options { walks: 7, effort: 2 }
  expect draw(region, 9, options) == draw(region, 9, options)
}

test "a fixed ingredient with no step doesn't turn one blend of a very fine step into many" {
  var region = weighed_blends([0.5, 1e-20, 0.0])
  region.limit(2, 0.125, 0.125)
  counts = tally(draw(region, 100).points)
  expect counts.keys().sorted() == ["[0, 0.875, 0.125]", "[0.5, 0.375, 0.125]"]
}

test "a small filler touches a limit that rounding in a large total has moved" {
  var region = stepped(box([(999.7, 999.9), (0.0, 1.0), (0.0, 1.0)]), [0.0, 0.0, 0.1])
  region.exactly([1.0, 1.0, 0.0], 1000.0)
  region.exactly([0.0, 1.0, -1.0], 0.0)
  expect tally(draw(region, 100).points).size == 3
}

test "the one blend with an exact protein is a single point, though its filler has no step" {
  var region = weighed_blends([0.001, 0.001, 0.0])
  region.exactly([8.517, 46.203, 12.1], 21.6143)
  :single_point(only) = draw(region, 1).shape else panic("it has just one blend")
  for at, amount in [0.2, 0.3, 0.5] { expect only[at].is_near(amount, 1e-9) }
}

// The first ten ingredients total 1, and each needs its own switch, among the last ten, to be on.
fn switched(most_on: F64) -> Region {
  (zeros, ones) = (List.filled(10, 0.0), List.filled(10, 1.0))
  var region = stepped(box(List.filled(20, (0.0, 1.0))), zeros + ones)
  region.exactly(ones + zeros, 1.0)
  for at in 0..10 {
    region.at_most(weights_of(10, at) + weights_of(10, at).map(weight => -weight), 0.0)
  }

  region.at_most(zeros + ones, most_on)
  region
}

test "at most 7 of 10 switches always gives 7, and favors none of them" {
  set_time_limit(120s)
  samples = draw(switched(7.0), 2000)
  expect samples.shape is :spread(spread) and spread.dimension == 19
  expect samples.points.all(point => point[10..].sum() == 7.0)
  for at in 10..20 {
    expect 0.65 <= share(samples.points, point => point[at] == 1.0) <= 0.75
  }
}
