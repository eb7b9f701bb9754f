// Samples larger regions whose dimension is known because they're built around a chosen point. All
// of their numbers are rounded, so no repeat or hidden equality in them is exact.

import math
import mixtures { Region }
import random

data Planted { region: Region, dimension: Int }

// Returns weights in the inverse of the point's units, with some of them 0.
fn random_weights(edit rng: random.Rng, point: [F64]) -> List<F64> {
  point.map(amount => if rng.chance(0.2) { 0.0 } else { rng.normal() / amount })
}

// Returns a sum of the rows, each times a positive number.
fn mix(edit rng: random.Rng, rows: [List<F64>], size: Size) -> List<F64> {
  factors = rows.map(_ => 0.1 + rng.float())
  List.filled_by(size, at => math.exact_dot(factors, rows.map(row => row[at])))
}

// Returns rows that are independent, since each has a last nonzero weight of its own.
fn independent_rows(edit rng: random.Rng, point: [F64], count: Size) -> List<List<F64>> {
  List.filled_by(count, row => {
    var weights = random_weights(edit rng, point)
    last = point.size - 1 - row
    weights[last] = 3.0 / point[last]
    for at in last + 1..point.size { weights[at] = 0.0 }
    weights
  })
}

fn plant(edit rng: random.Rng, size: Size) -> Planted {
  point = List.filled_by(size, _ => (10.0 * rng.normal()).exp())
  var region = Region.new(size)
  for at, amount in point { region.limit(at, 0.0, amount * (1.1 + rng.float())) }

  fixed = independent_rows(edit rng, point, rng.between(0, size))
  stated = rng.between(0, fixed.size)
  for weights in fixed[..stated] + [mix(edit rng, fixed[..stated], size)] {
    region.exactly(weights, math.exact_dot(weights, point))
  }

  // Ceilings on some rows, and a floor under a mix of them, leave none of them any room.
  for weights in fixed[stated..] { region.at_most(weights, math.exact_dot(weights, point)) }
  squeeze = mix(edit rng, fixed[stated..], size)
  region.at_least(squeeze, math.exact_dot(squeeze, point))

  for _ in 0..rng.between(0, size) {
    weights = random_weights(edit rng, point)
    middle = math.exact_dot(weights, point)
    width = F64(10).powi(-rng.between(0, 8))
    region.between(weights, middle - width, middle + width)
  }

  Planted { region, dimension: size - fixed.size }
}

fn check_one(seed: Int, max_size: Size) {
  var rng = random.new(seed)
  size = rng.between(1, max_size)
  planted = plant(edit rng, size)
  match mixtures.sample(planted.region, 20, edit rng).shape {
    :single_point(_) => expect planted.dimension == 0
    :spread(spread) => expect spread.dimension == planted.dimension and spread.r_hat < 1.1
  }
}

test "thin regions with hidden equalities are sampled in their true dimension" {
  set_time_limit(120s)
  check_one(each(0..100), 12)
}

test "a repeated equality whose terms nearly cancel isn't taken for a clash" {
  check_one(34_979, 4)
}
