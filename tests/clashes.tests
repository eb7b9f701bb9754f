// A weight that's small beside its neighbors lets rounding move an amount a long way. That mustn't
// excuse conditions that clash with each other, or get those that agree refused.

import mixtures { Condition, Options, Refusal, Region }
import random
import ../test/support/drawing { draw }
import ../test/support/shapes { between, limit, open, region_of, stepped }

// Expects the region to be refused as empty, and returns the conditions that are blamed.
fn named_as_empty(conditions: [Condition], region: Region, tolerance: F64) -> List<Condition> {
  expect draw(region, 2, Options { tolerance }) fails Refusal.empty(_)
  _ = draw(region, 2, Options { tolerance }) catch :empty(named) {
    return named.map(at => conditions[at])
  }

  []
}

// These hold the first two amounts at 0.8 and 0.1.
fn held_by_a_small_weight() -> List<Condition> {
  [
    between([1.0, 1.0, 1.0, 1.0], 1.0, 1.0),
    limit(4, 0, 0.8, 0.8),
    between([3350.0, 0.02, 0.0, 0.0], 2680.002, 2680.002),
    limit(4, 1, 0.0, 1.0),
    limit(4, 2, 0.0, 1.0),
    limit(4, 3, 0.0, 1.0),
  ]
}

const second = [0.0, 3350.0, 0.0, 0.0]

test "a floor above a ceiling is empty, whatever the order, the tolerance and the steps" {
  clash: List<Condition> = if each(false, true) {
    [between(second, 335.0, 334.999999)]
  } else {
    [between(second, 335.0, open), between(second, -open, 334.999999)]
  }

  var conditions = held_by_a_small_weight() + clash
  if each(false, true) { conditions.reverse() }

  region = stepped(region_of(conditions), each([0.0, 0.0], [0.1, 0.1]))
  named = named_as_empty(conditions, region, each(1e-9, 1e-6, 1.0))
  expect named.count(given => given.weights == second) == clash.size
}

test "a floor that's equal to a ceiling leaves the others their room" {
  conditions =
    held_by_a_small_weight() + [between(second, 335.0, open), between(second, -open, 335.0)]
  samples = draw(region_of(conditions), 2000)
  expect samples.shape is :spread(spread) and spread.dimension == 1
  expect samples.points.all(point => point[0].is_near(0.8, 1e-8) and point[1].is_near(0.1, 1e-8))
  expect 900 <= samples.points.count(point => point[2] < 0.05) <= 1100
}

fn orders(conditions: [Condition]) -> List<List<Condition>> {
  var found: List<List<Condition>> = [[]]
  for condition in conditions {
    found = found.flat_map(order => {
      List.filled_by(order.size + 1, at => order[..at] + [condition] + order[at..])
    })
  }

  found
}

fn expect_in_any_order(conditions: [Condition], blend: [F64]) {
  for order in orders(conditions) {
    :single_point(only) = draw(region_of(order), 1).shape else panic("{order} is a spread")
    for at, amount in blend { expect only[at].is_near(amount, 1e-8) }
  }
}

test "a blend that four conditions meet at is found in all 24 orders" {
  conditions = [
    between([8800.0, 0.02], 3520.012, 3520.012),
    limit(2, 0, 0.4, 0.4),
    between([1.0, 1.0], 1.0, 1.0),
    between([0.65, 1400.0], 840.26, open),
  ]

  expect_in_any_order(conditions, [0.4, 0.6])
}

test "a small amount that a large total settles is found in all 120 orders" {
  conditions = [
    between([1.0, 1.0, 1.0], 1000.0, 1000.0),
    limit(3, 0, 939.2, 939.2),
    limit(3, 1, 0.72, 0.8),
    limit(3, 2, 60.0, 60.0),
    between([18.5, 31_200.0, 0.0], 42_335.2, open),
  ]

  expect_in_any_order(conditions, [939.2, 0.8, 60.0])
}

// The amounts are in thousandths. As decimals, the blend meets all of the conditions exactly.
data Planted { blend: List<Int>, conditions: List<Condition> }

// The weights are in thousandths too, and are as unlike as a feed's calcium and its energy.
fn random_weights(edit rng: random.Rng, size: Size) -> List<Int> {
  usual = [1, 20, 300, 650, 1000, 18_500, 1_400_000, 3_350_000, 8_800_000, 31_200_000]
  List.filled_by(size, _ => if rng.chance(0.45) { 0 } else { usual[rng.below(usual.size)] })
}

fn thousandths(wholes: [Int]) -> List<F64> { wholes.map(whole => F64.from_decimal(whole, -3)) }

fn level(weights: [Int], blend: [Int]) -> F64 {
  F64.from_decimal(List.filled_by(blend.size, at => weights[at] * blend[at]).sum(), -6)
}

// Returns an equality, a floor or a ceiling that the blend is right on.
fn through(edit rng: random.Rng, weights: [Int], blend: [Int]) -> Condition {
  sum = level(weights, blend)
  (low, high) = [(sum, sum), (sum, open), (-open, sum)][rng.below(3)]
  between(thousandths(weights), low, high)
}

fn plant(edit rng: random.Rng) -> Planted {
  size = rng.between(2, 5)
  blend = List.filled_by(size, _ => 100 * rng.below(10))
  total = F64.from_decimal(blend.sum(), -3)
  var conditions: List<Condition> = [between(List.filled(size, 1.0), total, total)]
  for at, amount in thousandths(blend) {
    (low, high) = [(0.0, 1.0), (amount, amount), (amount, 1.0), (0.0, amount)][rng.below(4)]
    conditions.push(limit(size, at, low, high))
  }

  for _ in 0..rng.between(1, 4) {
    conditions.push(through(edit rng, random_weights(edit rng, size), blend))
  }

  Planted { blend, conditions }
}

// The clash is from 1 part in 10^12 to 1 in 10^6.
fn check_clash(seed: Int) {
  var rng = random.new(seed)
  Planted { blend, conditions } = plant(edit rng)
  wholes = random_weights(edit rng, blend.size)
  (weights, sum) = (thousandths(wholes), level(wholes, blend))
  if sum == 0.0 { return }

  gap = sum * F64(10).pow(-6.0 - 6.0 * rng.float())
  low = sum + gap * F64(rng.below(3)) / 2.0
  var all = conditions + match rng.below(3) {
    0 => [between(weights, low, low - gap)]
    1 => [between(weights, low, open), between(weights, -open, low - gap)]
    else => [between(weights, low, low), between(weights, low - gap, low - gap)]
  }

  // Nothing limits any spare ingredient.
  spare = List.filled(rng.below(2), 0.0)
  for edit condition in all { condition.weights += spare }
  rng.shuffle(edit all)

  region = stepped(region_of(all), blend.map(_ => if rng.chance(0.3) { 0.1 } else { 0.0 }))
  named = named_as_empty(all, region, [1e-9, 1e-6, 1.0][rng.below(3)])

  // The other conditions are all met by the blend, so they can't be the only ones to blame.
  expect named.any(condition => condition.miss(thousandths(blend) + spare) > 0.25 * gap)
  expect draw(region_of(named), 0) fails Refusal.empty(_)
}

test "a slight clash is empty whatever the other conditions, and those that are named do clash" {
  set_time_limit(120s)
  check_clash(each(0..1500))
}

test "a slight clash from any seed is empty" (seed: Int) { check_clash(seed) }

test "a clash isn't excused by another condition's large terms at a far corner" {
  // The first condition holds the second amount at 0.1, and its terms are 0 at one end.
  conditions = [
    between([8800.0, 0.02, -8800.0, 0.0], 0.002, 0.002),
    between([1.0, 0.0, -1.0, 0.0], 0.0, 0.0),
    limit(4, 0, 0.0, 1.0),
    limit(4, 3, 0.0, 1.0),
    between(second, 335.000001, open),
    between(second, -open, 335.0),
  ]

  options = Options { tolerance: each(1e-9, 1.0) }
  expect draw(region_of(conditions), 2, options) fails Refusal.empty([4, 5])
}

test "a clash isn't excused by large terms that the other conditions rule out" {
  conditions = [
    between([1.0, 0.0], -1e12, open),
    between([1.0, -1.0], 1e-6, open),
    between([1.0, -1.0], -open, 0.0),
    between([0.0, 1.0], -1e13, open),
    between([1.0, 1.0], 0.0, 1.0),
  ]

  region = region_of(conditions)
  expect draw(region, 2, Options { tolerance: each(1e-9, 1.0) }) fails Refusal.empty([1, 2])
}

// No terms here are large enough for rounding an amount to miss the default tolerance.
fn check_sampled(edit rng: random.Rng, take conditions: List<Condition>, steps: [F64]) {
  rng.shuffle(edit conditions)
  region = stepped(region_of(conditions), steps)
  points = draw(region, 20).points
  expect points.all(point => region.contains(point, 1e-9))
}

fn check_good(seed: Int) {
  var rng = random.new(seed)
  Planted { blend, conditions } = plant(edit rng)
  has_steps = rng.chance(0.5)
  steps = blend.map(_ => if has_steps and rng.chance(0.6) { 0.1 } else { 0.0 })
  check_sampled(edit rng, conditions, steps)
}

test "conditions that meet at a blend are sampled at the default tolerance, in any order" {
  set_time_limit(120s)
  check_good(each(0..600))
}

test "conditions from any seed that meet at a blend are sampled" (seed: Int) { check_good(seed) }

test "conditions that nearly repeat the total are sampled, along with their difference" {
  set_time_limit(120s)
  var rng = random.new(each(0..150))
  size = rng.between(3, 5)
  (blend, ones) = (List.filled_by(size, _ => 100 * rng.between(1, 9)), List.filled(size, 1000))
  var conditions = List.filled_by(size, at => limit(size, at, 0.0, 1.0))

  grades = blend.map(_ => rng.below(10))
  for weights in [ones, grades.map(grade => 3_350_000 + 20 * grade)] {
    conditions.push(between(thousandths(weights), level(weights, blend), level(weights, blend)))
  }

  conditions.push(through(edit rng, grades.map(grade => 140_000 * grade), blend))
  check_sampled(edit rng, conditions, [])
}

test "a trace ingredient doesn't carry a magnified miss past the tolerance" {
  // As decimals, only a trace of 0 meets the ceiling.
  var conditions = held_by_a_small_weight() + [between(second, 335.0, open)]
  conditions.push(limit(4, 2, 0.0, F64(10).powi(-each(2..9))))
  conditions.push(between([0.0, 3350.0, 0.02, 0.0], -open, 335.0))

  var rng = random.new(each(0..4))
  check_sampled(edit rng, conditions, [])
}

test "a wall that's forgiven for a trace ingredient's sake still holds the others" {
  conditions = [
    limit(5, 4, 0.0, 0.2),
    between([0.0, 0.0, 31_200.0, 18.5, -1400.0], 18_440.0, open),
    limit(5, 2, 0.6, 0.6),
    between([0.0, 8800.0, 31_200.0, 0.0, 2.0], 19_600.4, 19_600.4),
    limit(5, 3, 0.0, 1.0),
    between([1.0, 1.0, 1.0, 1.0, 1.0], 0.900000001, 0.900000001),
    limit(5, 1, 0.09, 0.1),
    limit(5, 0, 0.0, 1e-9),
  ]

  expect draw(region_of(conditions), 20).points.all(point => point[4].is_near(0.2, 1e-8))
}

test "a corner that wanders past a forgiven wall doesn't make a clash look like rounding" {
  conditions = [
    limit(3, 2, 0.0, 100.0),
    between([0.001, 0.3, 18.5], 0.090003, open),
    between([0.0, 0.02, 3350.0], 2e-7, 1.9999999999612836e-7),
    between([0.0, -46.0, 3350.0], -0.00046, open),
    limit(3, 0, 90.0, 100.0),
    between([46.0, 0.02, 0.0], 4140.0000002, 4140.0000002),
    limit(3, 1, 1e-5, 1e-4),
    between([1.0, 1.0, 1.0], 90.00001, 90.00001),
  ]

  expect draw(region_of(conditions), 2, Options { tolerance: 1e-6 }) fails Refusal.empty([2])
}

test "large terms at a far corner don't excuse a gap that's over the tolerance" {
  conditions = [
    limit(2, 0, 0.0, 1e9),
    limit(2, 1, 0.0, 1e9),
    between([1.0, -1.0], 335.0, 334.999999),
  ]
  expect draw(region_of(conditions), 2) fails Refusal.empty([2])
}

test "a stray weight doesn't keep a clash from being called empty" {
  conditions = [
    limit(3, 1, 0.0, 1.0),
    between([1400.0, 0.0, 0.0], -open, 420.0),
    between([46.0, 0.001, 6.042292718657194e-18], 13.8005, 13.8005),
    between([46.0, 0.001, 0.0], -open, 13.8004995243905),
    limit(3, 0, 0.3, 1.0),
    limit(3, 2, 0.18, 0.2),
    between([1.0, 1.0, 1.0], 1.0, 1.0),
  ]

  expect draw(region_of(conditions), 2, Options { tolerance: 1e-6 }) fails Refusal.empty(_)
}

test "a stray weight doesn't get a good region refused, by trading one harmless miss for another" {
  conditions = [
    between([0.0, 0.65], -open, 0.455),
    between([1.0, 1.9710274181175183e-19], 0.0, 0.3),
    between([0.65, 0.0], 0.195, 0.195),
    limit(2, 1, 0.0, 1.0),
    between([8800.0, 1.0], 2640.7, 2640.7),
    between([1.0, 1.0], 1.0, 1.0),
  ]

  expect draw(region_of(conditions), 1).shape is :single_point(only) and only[1].is_near(0.7, 1e-8)
}

test "a stray weight doesn't carry the corner so far that a clash looks like rounding" {
  conditions = [
    between([8800.0, 31_200.0, 1.8734239055559558e-17], -open, 12_399.999999969834),
    limit(3, 1, 0.2, 0.2),
    between([0.3, 0.0, 0.0], 0.21, 0.21),
    between([1.0, -9.985601766455182e-20, 0.0], 0.0, 0.7),
    limit(3, 2, 0.0, 1.0),
    between([46.0, 1400.0, -8.080515034955701e-17], 312.2, 312.2),
    between([8800.0, 31_200.0, 0.0], 12_400.0, open),
    between([1.0, 1.0, 1.0], 1.0, 1.0),
  ]

  expect draw(region_of(conditions), 2, Options { tolerance: 1e-6 }) fails Refusal.empty(_)
}
