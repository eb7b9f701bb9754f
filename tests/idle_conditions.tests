// A condition that every blend already meets can't change a region, even if it has next to no room.
// Each one here is a floor that the fixed ingredients just meet, and to which the others only add.

import random
import ../region { Condition }
import ../survey { survey }
import ../test/support/shapes { limit, region_of }

// Returns false if the region is refused as beyond precision. The free ingredients' weights are
// from 10^-least to 10^-most.
fn is_surveyed(seed: Int, least: Int, most: Int) -> Bool {
  var rng = random.new(seed)
  (fixed, free) = (rng.between(1, 2), rng.between(2, 4))
  size = fixed + free
  unit = F64(2).powi(rng.between(-40, 10))
  blend = List.filled_by(size, _ => unit * F64(rng.between(1, 9)))
  total = blend.sum()

  var conditions: List<Condition> = [
    Condition { weights: List.filled(size, 1.0), low: total, high: total },
  ]
  for at, amount in blend {
    ceiling = [2.0 * amount, total, F64.infinity()][rng.below(3)]
    (low, high) = if at < fixed { (amount, amount) } else { (0.0, ceiling) }
    conditions.push(limit(size, at, low, high))
  }

  for _ in 0..rng.between(1, 2) {
    var weights = List<F64>(), low = 0.0
    for amount in blend[..fixed] {
      weight = F64(rng.between(1, 5))
      weights.push(weight)
      low += weight * amount
    }

    for _ in 0..free {
      weights.push(if rng.chance(0.5) { 0.0 } else { F64(10).powi(-rng.between(least, most)) })
    }

    conditions.push(Condition { weights, low, high: F64.infinity() })
  }

  rng.shuffle(edit conditions)
  frame = survey(region_of(conditions), 1e-9) catch refusal {
    expect refusal is :beyond_precision
    return false
  }

  expect frame.dimension() == free - 1
  true
}

test "an idle condition never takes away a direction" (seed: Int) { _ = is_surveyed(seed, 0, 40) }

test "an idle condition gets no region refused, if no weight is under what rounding leaves" {
  expect is_surveyed(each(0..300), 12, 18)
}
