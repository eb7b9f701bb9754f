// A formulator who wants the cheapest blends adds a hair to their cost, to be safe from rounding.
// That leaves the region about as thin as its own rounding, and mustn't lose any blend.

import mixtures { Refusal, Region }
import random
import ../test/support/drawing { draw, draw_different, tally }
import ../test/support/shapes { box, stepped }

const margins = [0.0, 1e-12, 1e-11, 1e-10, 1e-9, 1e-8, 1e-7, 1e-6]

// The first two ingredients have the same price, and the second goes up to `most`.
fn tied_prices(most: F64, margin: F64) -> Region {
  var region = Region.new(3)
  region.exactly([1.0, 1.0, 1.0], 100.0)
  for at, high in [100.0, most, 80.0] { region.limit(at, 0.0, high) }
  region.at_most([300.0, 300.0, 200.0], 22_000.0 + margin)
  stepped(region, [10.0, 10.0, 10.0])
}

test "two blends that cost the least are both drawn, at any margin" {
  region = tied_prices(10.0, each(margins))
  samples = draw(region, 3000)
  counts = tally(samples.points)
  expect samples.shape is :spread(_) and counts.all((_, n) => 1380 <= n <= 1620)
  expect counts.keys().sorted() == ["[10, 10, 80]", "[20, 0, 80]"]
  expect tally(draw_different(region, 2).points).size == 2
}

test "three blends that cost the least are all drawn and counted, at any margin" {
  region = tied_prices(20.0, each(margins))
  counts = tally(draw(region, 3000).points)
  expect counts.keys().sorted() == ["[0, 20, 80]", "[10, 10, 80]", "[20, 0, 80]"]
  expect counts.all((_, n) => 870 <= n <= 1140)
  expect draw_different(region, 4) fails Refusal.too_few_blends(3)
}

test "one blend that costs the least is a single point, at any margin" {
  var region = Region.new(2)
  region.exactly([1.0, 1.0], 1000.0)
  for at in 0..2 { region.limit(at, 0.0, 1000.0) }
  region.at_most([320.0, 230.0], 230_000.0 + each(margins))
  expect draw(stepped(region, [50.0, each(50.0, 0.0)]), 1).shape == :single_point([0.0, 1000.0])
}

// The amounts are counted in steps, and sum to `total`. The first `cheap` ingredients share one
// price and may together have `cap`, and the rest have others that are higher and often tied.
data Feed { total: Int, cheap: Size, cap: Int, cents: List<Int>, most: List<Int>, step: F64 }

fn random_feed(edit rng: random.Rng) -> Feed {
  (total, cheap, dear) = (rng.between(4, 6), rng.between(1, 2), rng.between(1, 3))
  (low, rise) = (rng.between(100, 30_000), rng.between(10, 10_000))
  cents = List.filled(cheap, low) + List.filled_by(dear, _ => low + rise * rng.between(1, 2))
  most = List.filled_by(cheap + dear, at => if at == cheap { total } else { rng.between(1, total) })
  step = [0.05, 0.1, 10.0, 50.0][rng.below(4)]
  Feed { total, cheap, cap: rng.between(1, total), cents, most, step }
}

fn Feed.cost(self, blend: [Int]) -> Int {
  List.filled_by(blend.size, at => @cents[at] * blend[at]).sum()
}

fn Feed.cheapest(self) -> List<List<Int>> {
  var blends: List<List<Int>> = [[]]
  for most in @most {
    blends = blends.flat_map(blend => List.filled_by(most + 1, amount => blend + [amount]))
  }

  blends.retain(blend => blend.sum() == @total and blend[..@cheap].sum() <= @cap)
  least = blends.map(blend => @cost(blend)).min() else panic("one ingredient can fill the total")
  blends.filter(blend => @cost(blend) == least)
}

// The cost may be above the least by this share. Any `spare` ingredients are in no condition.
fn Feed.region(self, share: F64, spare: Size = 0, filler: Size? = none) -> Region {
  (size, zeros) = (@cents.size, List.filled(spare, 0.0))
  steps = List.filled_by(size, at => if filler == at { 0.0 } else { @step })
  var region = stepped(Region.new(size + spare), steps)
  region.exactly(List.filled(size, 1.0) + zeros, F64(@total) * @step)
  for at, most in @most { region.limit(at, 0.0, F64(most) * @step) }

  is_cheap = List.filled_by(size, at => if at < @cheap { 1.0 } else { 0.0 })
  region.at_most(is_cheap + zeros, F64(@cap) * @step)
  cost = F64(@cost(@cheapest()[0])) / 100.0 * @step
  region.at_most(@cents.map(cents => F64(cents) / 100.0) + zeros, cost + share * cost)
  region
}

// Returns the different blends among the points, in order.
fn Feed.blends_in(self, points: [List<F64>]) -> List<List<Int>> {
  blends = points.map(point => {
    point[..@cents.size].map(amount => (amount / @step).round().to_int() else panic("it's small"))
  })

  Set.of(blends).keys().sorted()
}

// These run in small ratios from under a float's rounding to well over the solver's.
fn shares() -> List<F64> { List.filled_by(24, at => 1e-16 * 1.6.powi(at)) }

test "no margin changes which blends are the cheapest, with a filler or without" (seed: Int) {
  set_time_limit(120s)
  var rng = random.new(seed)
  feed = random_feed(edit rng)
  (blends, filler) = (feed.cheapest(), rng.below(2 * feed.cents.size))
  for share in shares() {
    region = feed.region(share, filler: filler)
    expect draw_different(region, 1000) fails Refusal.too_few_blends(blends.size)
  }
}

// The last ingredient gets so many multiples that no blends can be listed.
fn unlistable(take region: Region) -> Region {
  region.limit(region.ingredient_count - 1, 0.0, 1.0)
  region.step(region.ingredient_count - 1, 1e-7)
  region
}

test "no margin changes which blends are the cheapest, where they're too many to list" {
  set_time_limit(120s)
  var rng = random.new(each(0..12))
  feed = random_feed(edit rng)
  region = unlistable(feed.region(shares()[rng.between(10, 16)], spare: 1))
  expect feed.blends_in(draw(region, 400).points) == feed.cheapest()
}

// Each unit of the second ingredient costs 2^-36 more, and the margin pays for `units` of them on
// top of its floor. All of these numbers are exact.
fn nearly_tied(floor: F64, units: Int, spare: Size = 0) -> Region {
  (extra, zeros) = (F64(2).powi(-36), List.filled(spare, 0.0))
  var region = stepped(Region.new(2 + spare), [1.0, 1.0])
  region.exactly([1.0, 1.0] + zeros, 1e6)
  region.limit(0, 0.0, 1e6)
  region.limit(1, floor, 1e6)
  region.at_most([0.0625, 0.0625 + extra] + zeros, 62_500.0 + (floor + F64(units)) * extra)
  region
}

test "a margin buys every step of a slightly dearer ingredient that it pays for" {
  units = each(1, 2, 5, 20, 100, 1000)
  region = nearly_tied(each(0.0, 500_000.0), units)
  expect draw_different(region, units + 1).shape is :spread(spread) and spread.dimension == 1
  expect draw_different(region, units + 2) fails Refusal.too_few_blends(units + 1)
}

test "a margin buys every step that it pays for, where the blends are too many to list" {
  set_time_limit(120s)
  (floor, units) = each((0.0, 5), (500_000.0, 1), (500_000.0, 20))
  points = draw(unlistable(nearly_tied(floor, units, spare: 1)), 400).points
  expect tally(points.map(point => [point[1]])).size == units + 1
}

test "a filler in too many blends to list doesn't take up the margin, and miss the tolerance" {
  var region = stepped(box([(0.0, 250.0), (0.0, 50.0), (0.0, 250.0), (0.0, 1.0)]), [50.0, 50.0])
  region.exactly([1.0, 1.0, 1.0, 0.0], 250.0)
  region.at_most([1.0, 1.0, 0.0, 0.0], 50.0)
  region.at_most([107.4, 107.4, 190.88, 0.0], 43_546.0 + each(5e-10, 1e-9, 1.5e-9, 2e-9))
  points = draw(unlistable(region), 100).points
  expect tally(points.map(point => point[..2])).keys().sorted() == ["[0, 50]", "[50, 0]"]
  expect points.all(point => point[2].is_near(200.0, 1e-11))
}
