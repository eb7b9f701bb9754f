// A weight that should be 0 can come out of a calculation as 1e-17, or far less. A pivot on it may
// use up all the digits that we have. The region may then be refused, but mustn't be misreported.

import mixtures { Region }
import random

type Outcome = sampled | refused | not_solid

fn mean_and_deviation(points: [List<F64>], ingredient: Size) -> (F64, F64) {
  mean = points.sum(point => point[ingredient]) / F64(points.size)
  variance = points.sum(point => (point[ingredient] - mean).powi(2)) / F64(points.size)
  (mean, variance.sqrt())
}

// Cuts a box by conditions with small whole numbers, and compares that with the same region after
// some of its zeros have become stray weights from 10^-least to 10^-most.
fn compare(seed: Int, least: Int, most: Int) -> Outcome {
  var rng = random.new(seed)
  size = rng.between(2, 4)
  var clean = Region.new(size)
  for at in 0..size { clean.limit(at, -1.0, 1.0) }

  var strayed = copy clean
  for _ in 0..rng.between(1, 5) {
    weights = List.filled_by(size, _ => F64(rng.between(-2, 2)))
    if weights.all(weight => weight == 0.0) { continue }

    high = F64(rng.between(0, 2))
    clean.at_most(weights, high)
    strayed.at_most(
      weights.map(weight => {
        is_stray = weight == 0.0 and rng.chance(0.5)
        if is_stray { rng.normal() * F64(10).powi(-rng.between(least, most)) } else { weight }
      }),
      high,
    )
  }

  wanted = mixtures.sample(clean, 400, edit rng)
  if not (wanted.shape is :spread(solid) and solid.dimension == size) { return :not_solid }

  drawn = mixtures.sample(strayed, 400, edit rng) catch refusal {
    expect refusal is :beyond_precision
    return :refused
  }

  expect drawn.shape is :spread(spread) and spread.dimension == size
  for at in 0..size {
    (mean, deviation) = mean_and_deviation(wanted.points, at)
    expect mean_and_deviation(drawn.points, at).0.is_near(mean, 0.4 * deviation)
  }

  :sampled
}

test "stray weights of the size that rounding leaves make no difference" {
  outcomes = List.filled_by(100, seed => compare(seed, 15, 18))
  expect not outcomes.has(:refused) and outcomes.count(outcome => outcome is :sampled) >= 90
}

test "stray weights from 1e-19 to 1e-40 make no difference" {
  outcomes = List.filled_by(200, seed => compare(seed, 19, 40))
  expect not outcomes.has(:refused) and outcomes.count(outcome => outcome is :sampled) >= 190
}

test "a region that the pivots would have flattened or shrunk is sampled whole" {
  expect compare(each(4, 952), 19, 40) is :sampled
}
