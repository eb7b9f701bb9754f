// Samples regions with steps that are too large for the ordinary tests, through the public
// interface.

import mixtures { Options, Region }
import random
import ./support/confirm { confirm }
import ./support/drawing { draw, draw_different, refusal_of_no_repeats, tally }
import ./support/shapes { blends, stepped }

// Turns each ingredient's step from thousandths into units. A step of 0 stands for none.
fn in_units(thousandths: [Int]) -> List<F64> { thousandths.map(step => F64(step) / 1000.0) }

// Returns samples of the conditions with these steps, once it has confirmed that they're sound.
fn confirmed_blends(
  conditions: Region,
  thousandths: [Int],
  count: Size,
  no_repeats: Bool = false,
) -> List<List<F64>> {
  region = stepped(conditions, in_units(thousandths))
  samples = draw(region, count, Options { no_repeats })
  confirm(not no_repeats or tally(samples.points).size == count, "no blend comes twice")
  confirm(samples.shape is :spread(spread) and spread.r_hat < 1.05, "the walks agree")
  confirm(samples.points.size == count, "the count is right")
  for point in samples.points {
    confirm(region.contains(point, 1e-9), "each blend meets the conditions")
    for at, step in thousandths {
      whole = (point[at] * 1000.0).round().to_int() else panic("the amounts are small")
      is_exact = (F64(whole) / 1000.0).bits() == point[at].bits()
      confirm(step == 0 or (is_exact and whole % step == 0), "each amount is on its step")
    }
  }

  samples.points
}

fn mean(points: [List<F64>], value: fn([F64]) -> F64) -> F64 {
  points.sum(point => value(point)) / F64(points.size)
}

fn share_of_zeros(amounts: [F64]) -> F64 {
  F64(amounts.count(amount => amount == 0.0)) / F64(amounts.size)
}

table Feed | least: F64 | most: F64 | grams: Int | price: F64 | protein: F64 | energy: F64
    | calcium: F64 {
  maize     | 300.0 | 700.0 | 5000 | 220.0  | 8.5  | 3350.0 | 0.02
  wheat     | 0.0   | 250.0 | 5000 | 240.0  | 12.0 | 3100.0 | 0.05
  soy       | 150.0 | 350.0 | 5000 | 480.0  | 46.0 | 2400.0 | 0.3
  canola    | 0.0   | 80.0  | 5000 | 330.0  | 36.0 | 2000.0 | 0.65
  fish_meal | 0.0   | 40.0  | 1000 | 1400.0 | 64.0 | 2900.0 | 5.0
  oil       | 10.0  | 60.0  | 1000 | 1100.0 | 0.0  | 8800.0 | 0.0
  limestone | 5.0   | 20.0  | 500  | 60.0   | 0.0  | 0.0    | 38.0
  phosphate | 5.0   | 20.0  | 500  | 700.0  | 0.0  | 0.0    | 22.0
  salt      | 2.0   | 4.0   | 100  | 120.0  | 0.0  | 0.0    | 0.0
  lysine    | 0.0   | 3.0   | 100  | 1800.0 | 95.0 | 4000.0 | 0.0
}

fn broiler_feed(max_price: F64) -> Region {
  var region = Region.new(10)
  region.exactly(List.filled(10, 1.0), 1000.0)
  for at, feed in Feed.all { region.limit(at, feed.least, feed.most) }
  region.between(Feed.all.map(feed => feed.protein / 1000.0), 20.0, 22.0)
  region.between(Feed.all.map(feed => feed.energy / 1000.0), 2950.0, 3150.0)
  region.between(Feed.all.map(feed => feed.calcium / 1000.0), 0.85, 1.05)
  region.at_most(Feed.all.map(feed => feed.price / 1000.0), max_price)
  region
}

fn check_broiler_feed() {
  feeds = confirmed_blends(broiler_feed(370.0), Feed.all.map(feed => feed.grams), 2000)
  confirm(475.0 <= mean(feeds, feed => feed[0]) <= 495.0, "the mean of maize")
  confirm(268.0 <= mean(feeds, feed => feed[2]) <= 278.0, "the mean of soy")
  confirm(60 <= feeds.count(feed => feed[3] == 0.0) <= 140, "the feeds with no canola")
}

fn check_thirty_ingredients() {
  fine = confirmed_blends(blends(30, 0.1), List.filled(30, 5), 1000)
  confirm(0.094 <= mean(fine, share_of_zeros) <= 0.114, "the zeros among 200 steps")

  // Of the ways to share out 20 steps, 29 in 49 give the first ingredient none.
  coarse = confirmed_blends(blends(30, 1.0), List.filled(30, 50), 1000)
  confirm(mean(coarse, share_of_zeros).is_near(29.0 / 49.0, 0.006), "the zeros among 20 steps")

  // The volumes that are left to the other 29 go as 1, 0.9^28, 0.8^28 and so on.
  mixed = confirmed_blends(blends(30, 1.0), [100], 2000)
  confirm(mean(mixed, point => share_of_zeros(point[..1])).is_near(0.948, 0.02), "one stepped")
}

// There are a million combinations, and all but a few are weighable.
fn check_a_million_combinations() {
  var region = Region.new(6)
  for at in 0..6 { region.limit(at, 0.0, 0.9) }
  region.at_most(List.filled(6, 1.0), 5.3)
  points = confirmed_blends(region, List.filled(6, 100), 5000)
  confirm(mean(points, share_of_zeros).is_near(0.1, 0.007), "the zeros among a million")

  // No other combination of these roots has the same sum.
  roots = [2.0, 3.0, 5.0, 7.0, 11.0, 13.0].map(prime => prime.sqrt())
  region.exactly(roots, 0.4 * roots.sum())
  for at in 0..6 { region.step(at, 0.1) }

  shape = draw(region, 0).shape
  confirm(shape == :single_point(List.filled(6, 0.4)), "one blend in a million")
}

// The even blend is weighable, but it's one among far too many.
fn check_giving_up() {
  var region = blends(10, 1.0), rng = random.new(1)
  weights = List.filled_by(10, _ => rng.float())
  region.exactly(weights, 0.1 * weights.sum())
  for at in 0..10 { region.step(at, 0.01) }
  _ = mixtures.sample(region, 0, edit rng) catch :unsettled { return }
  confirm(false, "giving up")
}

fn check_trial_batches() {
  grams = Feed.all.map(feed => feed.grams)
  region = stepped(broiler_feed(303.5), in_units(grams))
  samples = draw_different(region, 40)
  confirm(samples.points.size == 40 and tally(samples.points).size == 40, "40 different feeds")
  confirm(
    samples.shape is :spread(spread) and spread.dimension == 9 and spread.r_hat < 1.05,
    "the shape of the 40 feeds",
  )

  _ = confirmed_blends(broiler_feed(303.5), grams, 57, no_repeats: true)
  confirm(refusal_of_no_repeats(region, 58) == :too_few_blends(57), "there are 57 feeds")
}

// These regions have too many choices to list.
fn check_no_repeats_by_rounding() {
  eight = confirmed_blends(blends(8, 1.0), List.filled(8, 40), 10_000, no_repeats: true)
  confirm(0.213 <= mean(eight, share_of_zeros) <= 0.225, "the zeros among different blends")

  // Two steps of 0.005 and two equal fillers make 201 * 202 / 2 blends.
  var region = blends(4, 1.0)
  region.exactly([0.0, 0.0, 1.0, -1.0], 0.0)
  _ = confirmed_blends(region, [5, 5], 20_301, no_repeats: true)
  refusal = refusal_of_no_repeats(stepped(region, [0.005, 0.005]), Size.largest())
  confirm(refusal == :too_few_found(20_301), "giving up on more different blends")
}

// With one filler, the same blends are listed.
fn check_a_long_list_with_a_filler() {
  _ = confirmed_blends(blends(3, 1.0), [5, 5], 20_301, no_repeats: true)
  refusal = refusal_of_no_repeats(stepped(blends(3, 1.0), [0.005, 0.005]), Size.largest())
  confirm(refusal == :too_few_blends(20_301), "there are 20,301 blends")

  // Of those, 201 have none of any one ingredient, and 5,151 have at least half.
  points = confirmed_blends(blends(3, 1.0), [5, 5], 50_000)
  for at in 0..3 {
    confirm(420 <= points.count(point => point[at] < 1e-9) <= 570, "the blends with none")
    confirm(12_350 <= points.count(point => point[at] > 0.499) <= 13_030, "those with half")
  }
}

fn main() {
  check_broiler_feed()
  check_thirty_ingredients()
  check_a_million_combinations()
  check_giving_up()
  check_trial_batches()
  check_no_repeats_by_rounding()
  check_a_long_list_with_a_filler()
}
