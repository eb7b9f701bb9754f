import random
import ./test/support/shapes { blends, box }

test "the origin is well inside, and the total removes one direction" {
  frame = survey(blends(4), 1e-9)
  expect frame.dimension() == 3
  expect blends(4).contains(frame.origin.amounts, 1e-15)
  expect frame.origin.amounts.all(amount => amount.is_near(0.25, 1e-15))
}

test "two inequalities that face each other act as an equality" {
  var region = blends(3)
  region.at_most([0.1, 0.3, 0.0], 0.1)
  region.at_least([0.3, 0.9, 0.0], 0.3)
  expect survey(region, 1e-9).dimension() == 1
}

test "floors that add up to the total leave a single point, however they round" {
  floors = each([0.1, 0.2, 0.7], [0.1, 0.3, 0.6], [0.999999, 0.000001, 0.0], [1.0 / 3.0; 3])
  var region = blends(3)
  for ingredient, floor in floors { region.limit(ingredient, floor, 1.0) }

  frame = survey(region, 1e-9)
  expect frame.dimension() == 0
  for ingredient, floor in floors {
    expect frame.origin.amounts[ingredient].is_near(floor, 1e-15)
  }
}

test "a thin region isn't mistaken for a flat one" {
  var slab = blends(3)
  slab.between([1.0, 2.0, 3.0], 2.0, 2.0 + 1e-12)
  expect survey(slab, 1e-9).dimension() == 2

  var trace = blends(3)
  trace.limit(2, 0.0, 1e-20)
  expect survey(trace, 1e-9).dimension() == 2
  expect survey(box([(1e9, 1e9 + 0.001), (0.0, 1e-40)]), 1e-9).dimension() == 2
}

test "a huge limit that's never reached changes nothing" {
  var region = Region.new(3)
  huge = each(1e30, F64.max_value())
  for ingredient in 0..3 { region.limit(ingredient, 0.0, huge) }
  region.exactly([1.0, 1.0, 1.0], 1.0)

  frame = survey(region, 1e-9)
  expect frame.dimension() == 2 and region.contains(frame.origin.amounts, 1e-15)
}

test "a strip whose sides are parallel up to rounding is unbounded" {
  var region = box([(0.0, F64.infinity()), (0.0, F64.infinity())])
  region.at_most([0.1, -0.3], 1.0)
  region.at_least(each([0.3, -0.9], [0.7, -2.1], [1.1, -3.3]), 0.0)
  expect survey(region, 1e-9) fails Refusal.unbounded(_)
}

test "no ingredients make a single point, and no conditions an unbounded region" {
  expect survey(Region.new(0), 1e-9).dimension() == 0
  expect survey(Region.new(1), 1e-9) fails Refusal.unbounded(0)
}

// The second condition misses the first by `miss`, all the way from the origin to `size`.
fn near_miss(size: F64, miss: F64, is_equality: Bool) -> Region {
  var region = box([(0.0, size), (0.0, size)])
  region.exactly([1.0, -1.0], 0.0)
  region.between([2.0, -2.0], miss, if is_equality { miss } else { F64.infinity() })
  region
}

test "a miss is excused if it's rounding at the region's size, and is within the tolerance" {
  is_equality = each(false, true)
  expect survey(near_miss(1.0, 1e-16, is_equality), 1e-9).dimension() == 1
  expect survey(near_miss(1.0, 1e-12, is_equality), 1e-9) fails Refusal.empty([2, 3])
  expect survey(near_miss(1e30, 1.0, is_equality), 1e-9) fails Refusal.empty([2, 3])
  expect survey(near_miss(F64.infinity(), 1e-12, is_equality), 1e-9) fails Refusal.empty([2, 3])
}

test "a near miss makes a region empty, even beside an ingredient that nothing limits" {
  var region = Region.new(2)
  region.limit(0, 1.0, 1.0 - 1e-12)
  expect survey(region, 1e-9) fails Refusal.empty([0])
}

test "no axis crosses a wall's range more than twice, however thin and slanted the region is" {
  var rng = random.new(each(0..100)), region = box(List.filled(4, (-1.0, 1.0)))
  for _ in 0..6 {
    width = F64(10).powi(-rng.between(0, 6))
    low = if rng.chance(0.5) { -width } else { -F64.infinity() }
    region.between(List.filled_by(4, _ => rng.normal()), low, width)
  }

  axes = survey(region, 1e-9).axes
  expect axes.size == 4 and axes.all(axis => axis.slacks.all(rate => rate.abs() <= 2.0 + 1e-12))
}

test "forty grades, each at most a tenth of the next, are neither unbounded nor flat" {
  size = 40
  var region = Region.new(size)
  region.limit(0, 0.0, F64.infinity())
  region.exactly(List.filled(size, 1.0), 1.0)
  for grade in 1..size {
    var weights = List.filled(size, 0.0)
    (weights[grade - 1], weights[grade]) = (1.0, -0.1)
    region.at_most(weights, 0.0)
  }

  expect survey(region, 1e-9).dimension() == size - 1
}

test "stray weights don't make a blend unbounded" {
  var region = Region.new(3)
  region.at_least([1.0, 1.0, 1.0], 1.0)
  region.at_most([1.0, 1.0, 1.0], 1.0)
  region.limit(0, 0.3, 1.0)
  region.at_least([-8.818099024575056e-19, 1.0, 1.1770938057352277e-17], 0.0)
  region.at_least([0.0, 7.928193771716225e-17, 1.0], 0.0)
  expect survey(region, 1e-9).dimension() == 2
}

test "a stray weight doesn't make a blend empty" {
  var region = Region.new(2)
  region.at_most([1.0, 1.0], 1.0)
  region.limit(0, 0.12, 0.94)
  region.at_least([1.0, 1.0], 1.0)
  region.at_least([-1.3827150337314424e-26, 1.0], 0.0)
  expect survey(region, 1e-9).dimension() == 1
}

test "a stray weight doesn't flatten a triangle, in any units and at any tolerance" {
  side = each(1.0, F64(2).powi(-40))
  var region = box([(-side, side), (-side, side)])
  region.at_most([1.322359065873078e-39, -2.0], 0.0)
  region.at_most([-1.0, 1.0], 0.0)
  expect survey(region, each(1e-9, 10.0)).dimension() == 2
}

test "a wall isn't flattened because a stray weight hides the edge that raises it" {
  var region = box(List.filled(4, (-1.0, 1.0)))
  region.at_most([-2.0, -1.0, 7.252914141246431e-31, 1.0], 0.0)
  region.at_most([0.0, -1.5442278940809084e-37, -1.504732943329602e-33, 2.0], 1.0)
  region.at_most([1.0, -1.0, 2.0, -2.0], 1.0)
  region.at_most([-1.0, 1.0, -2.0, -1.0], 2.0)
  region.at_most([-1.8487630407634442e-33, -2.0, 1.327359920960856e-19, -2.0], 0.0)

  // A refusal is allowed here, and a wrong answer isn't.
  is_misreported = (survey(region, 1e-9).dimension() != 4) catch :beyond_precision { false }
  expect not is_misreported
}

test "a floor just above 0 doesn't make rounding look like room" {
  floors = each([0.1, 0.2, 0.7], [0.1, 0.3, 0.6], [0.25, 0.25, 0.5])
  var region = box(floors.map(floor => (floor, 1.0)) + [(1e-30, each(1.0, F64.infinity()))])
  region.exactly([1.0, 1.0, 1.0, 1.0], 1.0)
  expect survey(region, 1e-9).dimension() == 0
}

test "a wall that 32 digits can't place is refused, and doesn't leave a single point" {
  var region = Region.new(3)
  region.at_least([1.0, 2.0002096442079207e-39, -2.5117952880946782e-20], 200.0)
  region.exactly([1.0, 1.0, 1.0], 1000.0)
  region.limit(2, 583.0, 583.0)
  region.limit(1, 0.0, 1000.0)
  region.at_most([0.0, -1.2141384832687634e-22, 2.0], 1166.0)
  expect survey(region, 1e-9) fails Refusal.beyond_precision
}
