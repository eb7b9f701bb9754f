// Asks for no repeats, through the public interface.

import mixtures { Refusal, Region, Samples }
import ../test/support/drawing { draw, draw_different, tally }
import ../test/support/shapes { box, stepped, weighed_blends }

test "with no repeats, blends of quarters all differ, and the same generator gives them again" {
  (region, count) = (weighed_blends([0.25, 0.25, 0.25]), each(0, 1, 10, 15))
  samples = draw_different(region, count)
  expect samples.points.size == count and tally(samples.points).size == count
  expect samples.shape is :spread(spread) and spread.dimension == 2 and 0.98 < spread.r_hat < 1.05
  expect draw_different(region, count) == samples
}

test "with repeats allowed, a known generator gives ten known blends of quarters" {
  points = draw(weighed_blends([0.25, 0.25, 0.25]), 10).points
  quarters = points.map(point => point.map(amount => "{4.0 * amount}").join(""))
  expect quarters.join(" ") == "211 121 130 103 211 022 013 103 310 130"
}

test "asking for more different blends than there are is refused, with their number" {
  (steps, total) = each(([0.25, 0.25, 0.25], 15), ([0.25, 0.3, 0.0], 11))
  region = weighed_blends(steps)
  expect tally(draw_different(region, total).points).size == total
  expect draw_different(region, each(total + 1, Size.largest())) fails Refusal.too_few_blends(total)
}

test "with no repeats, a single point is given at most once, with steps or without" {
  region = each(weighed_blends([0.3, 0.35]), box([(0.3, 0.3), (0.7, 0.7)]))
  expect draw_different(region, 0) == Samples { points: [], shape: :single_point([0.3, 0.7]) }
  expect draw_different(region, 1)
    == Samples { points: [[0.3, 0.7]], shape: :single_point([0.3, 0.7]) }
  expect draw_different(region, 2) fails Refusal.too_few_blends(1)
}

test "no repeats doesn't change why an unweighable, empty or unbounded region is refused" {
  count = each(0, 5)
  expect draw_different(weighed_blends([0.3, 0.3]), count) fails Refusal.none_weighable
  expect draw_different(weighed_blends([0.3, 0.3], low: 0.6), count) fails Refusal.empty([0, 1, 2])
  expect draw_different(box([(0.0, F64.infinity())]), count) fails Refusal.unbounded(0)
}

test "blends that differ only in an ingredient with no step are different, and keep their shares" {
  points = draw_different(weighed_blends([0.25, 0.0, 0.0]), 10_000).points
  expect tally(points).size == 10_000
  for (amount, expected) in [(0.0, 4000), (0.25, 3000), (0.5, 2000), (0.75, 1000)] {
    expect (points.count(point => point[0] == amount) - expected).abs() <= 250
  }
}

test "with no steps, asking for no repeats doesn't change the samples" {
  region = weighed_blends([0.0, 0.0, 0.0])
  samples = draw_different(region, 10_000)
  expect tally(samples.points).size == 10_000 and samples == draw(region, 10_000)
}

test "no repeats holds in a region that's only 513 floats wide" {
  region = stepped(box([(0.5, 0.5), (1.0, 1.0 + 512.0 * F64.epsilon())]), [each(0.0, 0.5)])
  expect tally(draw(region, 500).points).size < 400
  expect tally(draw_different(region, 500).points).size == 500
  expect draw_different(region, 514) fails Refusal.too_few_found(513)
}

test "listed samples are the usual ones less their repeats, and R-hat still counts those" {
  region = weighed_blends(each([0.25, 0.25, 0.25], [0.25, 0.3, 0.0]))
  (samples, usual) = (draw_different(region, 10), draw(region, 400))
  expect tally(samples.points).keys() == tally(usual.points).keys()[..10]
  expect samples.shape == usual.shape
}

// Returns the samples of a call with each seed, none of which has a repeat.
fn many_calls(region: Region, calls: Size, count: Size) -> List<List<List<F64>>> {
  List.filled_by(calls, seed => {
    points = draw_different(region, count, seed).points
    expect points.size == count and tally(points).size == count
    points
  })
}

test "each of 13 blends is as likely as the others to come, and to come in each place" {
  set_time_limit(120s)
  var region = weighed_blends([0.1, 0.1, 0.1], 0.1, 0.7)
  region.at_most([2.0, 3.5, 6.0], 3.55)
  calls = many_calls(region, 2600, 8)
  anywhere = tally(calls.flat_map(points => points))
  expect anywhere.size == 13 and anywhere.all((_, n) => 1490 <= n <= 1710)
  for place in 0..8 {
    here = tally(calls.map(points => points[place]))
    expect here.size == 13 and here.all((_, n) => 140 <= n <= 260)
  }
}

test "the 11 blends whose last ingredient is settled are equally likely to come" {
  set_time_limit(120s)
  counts = tally(many_calls(weighed_blends([0.25, 0.3, 0.0]), 1100, 6).flat_map(points => points))
  expect counts.size == 11 and counts.has("[1, 0, 0]") and counts.all((_, n) => 530 <= n <= 670)
}

// Expects the region to have just `total` blends, and returns them all.
fn all_blends(region: Region, total: Size) -> Samples {
  samples = draw_different(region, total)
  expect samples.points.size == total and tally(samples.points).size == total
  expect draw_different(region, total + 1) fails Refusal.too_few_blends(total)
  samples
}

test "three ingredients in steps of a third have 10 blends" {
  _ = all_blends(weighed_blends(List.filled(3, 1.0 / 3.0)), 10)
}

test "blends with a filler are counted alike at 10,000 choices and at one more" {
  set_time_limit(120s)
  (most, total) = each((0.9999, 10_000), (1.0, 10_001))
  var region = stepped(box([(0.0, most), (0.0, 1.0)]), [0.0001])
  region.exactly([1.0, 1.0], 1.0)
  _ = all_blends(region, total)
}

test "a fixed ingredient with no step doesn't keep a long list with one filler from being counted" {
  set_time_limit(120s)
  var region = stepped(box([(0.0, 1.0), (0.0, 1.0), (0.1, 0.1), (0.0, 1.0)]), [0.005, 0.005])
  region.exactly([1.0, 1.0, 1.0, 1.0], 1.0)
  samples = all_blends(region, 16_471)
  expect samples.shape is :spread(spread) and spread.dimension == 2
  expect samples.points.all(point => point[2] == 0.1 and point[3] >= 0.0)
}

test "a filler is held within a limit that's stated with a negative weight" {
  var region = stepped(Region.new(3), [0.1, 0.1])
  region.exactly([1.0, 1.0, 1.0], 1.0)
  for at in 0..2 { region.limit(at, 0.0, 1.0) }
  region.between([0.0, 0.0, -2.0], -2.0, 0.0)
  points = draw_different(region, 66).points
  expect tally(points).size == 66 and points.all(point => point[2] >= 0.0)
  expect points.count(point => point[2] < 1e-9) == 11
}
