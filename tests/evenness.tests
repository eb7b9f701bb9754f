// Compares the samples with distributions that are known, and with plain rejection sampling.

import math
import mixtures { Region }
import random
import ../test/support/drawing { draw }
import ../test/support/shapes { blends, box }

const count = 2000

// An even sample of this size is further than this from its distribution once in 50,000 tries.
const max_gap = 2.4 / F64(count).sqrt()

// Returns samples of a spread, and expects the walks to agree.
fn agreed_points(region: Region) -> List<List<F64>> {
  samples = draw(region, count, seed: 7)
  expect samples.shape is :spread(spread) and spread.r_hat < 1.02
  samples.points
}

// Returns the Kolmogorov-Smirnov distance of the shares from an even spread between 0 and 1.
fn gap(shares: [F64]) -> F64 {
  var largest = 0.0
  for rank, share in shares.sorted_by(share => share) {
    largest = max(largest, (share - (F64(rank) + 0.5) / F64(shares.size)).abs())
  }

  largest
}

test "the measure of evenness notices a slight lean" {
  expect gap(List.filled_by(count, i => (F64(i) / F64(count)).pow(1.2))) > max_gap
}

test "each ingredient of a free blend follows its beta distribution" {
  size = each(2, 3, 8)
  points = agreed_points(blends(size))
  for at in 0..size {
    expect gap(points.map(point => 1.0 - (1.0 - point[at]).powi(size - 1))) < max_gap
  }
}

test "a walk's sample says next to nothing about its next one" {
  offsets = agreed_points(blends(8)).map(point => point[0] - 0.125)
  expect math.dot(offsets[4..], offsets[..count - 4]).abs() < 0.1 * math.dot(offsets, offsets)
}

// Returns the correlation of each value with the next one from the same walk, of the usual four.
fn memory(values: [F64]) -> F64 {
  mean = values.sum() / F64(values.size)
  offsets = values.map(value => value - mean)
  math.dot(offsets[4..], offsets[..offsets.size - 4]) / math.dot(offsets, offsets)
}

// The survey's axes suit this region badly. Without rescaling, one ingredient's memory is over 0.2.
test "the warm-up lets the walks move freely where no two amounts may be far apart" {
  size = 12
  var region = box(List.filled(size, (-1.0, 1.0)))
  for first in 0..size {
    for second in 0..first {
      var weights = List.filled(size, 0.0)
      (weights[first], weights[second]) = (1.0, -1.0)
      region.between(weights, -1.0, 1.0)
    }
  }

  points = agreed_points(region)
  for at in 0..size { expect memory(points.map(point => point[at])).abs() < 0.1 }
}

test "a box is even on every side, however its units differ" {
  limits = [(0.0, 1e-30), (-1e20, 1e20), (1e6, 1e6 + 0.001), (5.0, 6.0)]
  points = agreed_points(box(limits))
  for at, (low, high) in limits {
    expect gap(points.map(point => (point[at] - low) / (high - low))) < max_gap
  }
}

test "a slanted needle is even along its length and across it" {
  width = 1e-10
  var region = Region.new(3)
  region.between([1.0, -1.0, 0.0], 0.0, width)
  region.between([0.0, 1.0, -1.0], 0.0, width)
  region.between([1.0, 1.0, 1.0], 0.0, 1.0)

  points = agreed_points(region)
  expect gap(points.map(point => point.sum())) < max_gap
  expect gap(points.map(point => (point[0] - point[1]) / width)) < max_gap
  expect gap(points.map(point => (point[1] - point[2]) / width)) < max_gap
}

test "a thin wedge has more samples where it's wider" {
  var region = box([(0.0, 1.0), (0.0, 2.0)])
  region.at_least([-1.0, 1.0], 0.0)
  region.at_most([-1.0 - 1e-10, 1.0], 0.0)
  expect gap(agreed_points(region).map(point => point[0] * point[0])) < max_gap
}

test "repeating a condition doesn't push samples away from it" {
  var region = box([(0.0, 1.0), (0.0, 1.0)])
  for _ in 0..50 { region.limit(0, 0.0, F64.infinity()) }
  expect gap(agreed_points(region).map(point => point[0])) < max_gap
}

// Draws from the box around the region, and keeps the blends that meet the other conditions.
fn feed_by_rejection() -> List<List<F64>> {
  var rng = random.new(3), kept = List<List<F64>>()
  while kept.size < 20 * count {
    (a, b, d) = (0.1 + 0.5 * rng.float(), 0.5 * rng.float(), 0.02 * rng.float())
    c = 1.0 - a - b - d
    if 0.05 <= c <= 0.3 and 2.0 * a + 3.5 * b + 6.0 * c + 40.0 * d <= 3.6 {
      kept.push([a, b, c, d])
    }
  }

  kept
}

test "blends under a cost are spread as rejection sampling spreads them" {
  var region = box([(0.1, 0.6), (0.0, 0.5), (0.05, 0.3), (0.0, 0.02)])
  region.exactly([1.0, 1.0, 1.0, 1.0], 1.0)
  region.at_most([2.0, 3.5, 6.0, 40.0], 3.6)
  (points, reference) = (agreed_points(region), feed_by_rejection())

  for weights in [
    [1.0, 0.0, 0.0, 0.0],
    [0.0, 1.0, 0.0, 0.0],
    [0.0, 0.0, 1.0, 0.0],
    [0.0, 0.0, 0.0, 1.0],
    [2.0, 3.5, 6.0, 40.0],
  ] {
    sums = reference.map(point => math.dot(weights, point)).sorted_by(sum => sum)
    ranks = points.map(point => sums.partition_point(sum => sum < math.dot(weights, point)))
    expect gap(ranks.map(rank => F64(rank) / F64(sums.size))) < max_gap
  }
}
