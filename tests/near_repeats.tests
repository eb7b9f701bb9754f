// A condition that has been through a spreadsheet can come back changed in its last few digits, and
// then crosses the original at a tiny angle. Each region here is a box that's cut by such
// conditions, and has plenty of room around 0, so it's bounded and has its full dimension.

import mixtures { Options, Region }
import random

fn cut_box(edit rng: random.Rng) -> Region {
  size = rng.between(2, 5)
  var region = Region.new(size)
  for at in 0..size { region.limit(at, -1.0, 1.0) }

  for _ in 0..rng.between(1, 3) {
    weights = List.filled_by(size, _ => rng.normal())
    high = 0.1 + rng.float()
    region.at_most(weights, high)
    for _ in 0..rng.between(1, 2) {
      change = F64(10).pow(-12.5 - 2.0 * rng.float())
      region.at_most(weights.map(weight => weight * (1.0 + change * rng.normal())), high)
    }
  }

  region
}

fn check_one(seed: Int) {
  var rng = random.new(seed)
  region = cut_box(edit rng)
  shape = mixtures.sample(region, 50, edit rng, Options { walks: 2 }).shape
  expect shape is :spread(spread) and spread.dimension == region.ingredient_count
}

test "conditions that nearly repeat each other don't change a region's shape" {
  check_one(each(0..500))
}

// These were once called a single point, flat, unbounded and beyond precision.
test "a corner where two nearly equal conditions meet doesn't put the other walls in doubt" {
  check_one(each(969, 536, 642, 313))
}

test "a climb doesn't stop short where two nearly equal conditions meet" {
  check_one(each(120_993, 256_775))
}
