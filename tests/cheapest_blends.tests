// A formulator who wants the cheapest blends adds a hair to their cost, to be safe from rounding.
// That leaves the region about as thin as its own rounding, and mustn't lose any blend.

import mixtures { Options, Refusal, Region, Samples }
import random
import ../shapes { stepped, tally }

const margins = [0.0, 1e-12, 1e-11, 1e-10, 1e-9, 1e-8, 1e-7, 1e-6]

fn draw(region: Region, count: Size, no_repeats: Bool = false) -> Samples {
  var rng = random.new(1)
  mixtures.sample(region, count, edit rng, Options { no_repeats })
}

// The first two ingredients have the same price, and the second goes up to `most`.
fn tied_prices(most: F64, margin: F64) -> Region {
  var region = Region.new(3)
  region.exactly([1.0, 1.0, 1.0], 100.0)
  for at, high in [100.0, most, 80.0] { region.limit(at, 0.0, high) }
  region.at_most([300.0, 300.0, 200.0], 22_000.0 + margin)
  stepped(region, [10.0, 10.0, 10.0])
}

test "two blends that cost the least are both drawn, at any margin" {
  region = tied_prices(10.0, each(margins))
  samples = draw(region, 3000)
  counts = tally(samples.points)
  expect samples.shape is :spread(_) and counts.all((_, n) => 1380 <= n <= 1620)
  expect counts.keys().sorted() == ["[10, 10, 80]", "[20, 0, 80]"]
  expect tally(draw(region, 2, no_repeats: true).points).size == 2
}

test "so are three, and they're counted as three" {
  region = tied_prices(20.0, each(margins))
  counts = tally(draw(region, 3000).points)
  expect counts.keys().sorted() == ["[0, 20, 80]", "[10, 10, 80]", "[20, 0, 80]"]
  expect counts.all((_, n) => 870 <= n <= 1140)
  expect draw(region, 4, no_repeats: true) fails Refusal.too_few_blends(3)
}

test "one blend that costs the least is a single point, at any margin" {
  var region = Region.new(2)
  region.exactly([1.0, 1.0], 1000.0)
  for at in 0..2 { region.limit(at, 0.0, 1000.0) }
  region.at_most([320.0, 230.0], 230_000.0 + each(margins))
  expect draw(stepped(region, [50.0, each(50.0, 0.0)]), 1).shape == :single_point([0.0, 1000.0])
}
