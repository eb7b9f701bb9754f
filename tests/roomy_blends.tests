// Each region here is built to have plenty of room around a known blend, and a fixed total. So it
// has one dimension less than its ingredients, whatever its units, the tolerance and the order of
// its conditions. A few may be refused as beyond precision, but any other verdict is wrong.

import math
import random
import ../region { Condition }
import ../survey { survey }
import ../test/support/shapes { limit, open, region_of, weights_of }

type Kind = rounded_zeros | tiny_strays | ratios

// The total is either an equality, or a floor and a ceiling.
fn totals(edit rng: random.Rng, size: Size, total: F64) -> List<Condition> {
  weights = List.filled(size, 1.0)
  if rng.chance(0.5) { return [Condition { weights, low: total, high: total }] }
  [Condition { weights, low: total, high: open }, Condition { weights, low: -open, high: total }]
}

// Returns limits and nutrient levels in which some zeros have become weights down to 10^-most.
fn with_stray_weights(edit rng: random.Rng, blend: [F64], most: Int) -> List<Condition> {
  var conditions = List<Condition>()
  for at, amount in blend {
    low = if rng.chance(0.5) { 0.0 } else { amount / 2.0 }
    high = if rng.chance(0.5) { open } else { amount * 2.0 }
    conditions.push(limit(blend.size, at, low, high))
  }

  for _ in 0..rng.between(0, 3) {
    weights = blend.map(_ => F64(rng.between(0, 3)))
    level = math.dot(weights, blend)
    if level > 0.0 {
      conditions.push(Condition { weights, low: level / 2.0, high: level * 1.5 })
    }
  }

  for edit condition in conditions {
    for edit weight in condition.weights {
      if weight == 0.0 and rng.chance(0.5) {
        weight = rng.normal() * F64(10).powi(-rng.between(15, most))
      }
    }
  }

  conditions
}

// Returns ratios that tie each ingredient to an earlier one. No weight in them is under 1e-12, but
// the ratios multiply.
fn with_ratios(edit rng: random.Rng, size: Size) -> List<Condition> {
  var conditions: List<Condition> = [limit(size, 0, 0.0, open)]
  for larger in 1..size {
    var weights = weights_of(size, rng.below(larger))
    weights[larger] = -F64(10).powi(-rng.between(0, 12))
    conditions.push(Condition { weights, low: -open, high: 0.0 })
  }

  conditions
}

// Returns false if the region is refused as beyond precision.
fn is_surveyed(seed: Int, kind: Kind) -> Bool {
  var rng = random.new(seed)
  size = rng.between(2, 7)
  unit = F64(2).powi(rng.between(-60, 20))
  blend = List.filled_by(size, _ => unit * F64(rng.between(1, 9)))
  var conditions = totals(edit rng, size, blend.sum()) + match kind {
    :rounded_zeros => with_stray_weights(edit rng, blend, 18)
    :tiny_strays => with_stray_weights(edit rng, blend, 40)
    :ratios => with_ratios(edit rng, size)
  }

  rng.shuffle(edit conditions)
  region = region_of(conditions)
  frame = survey(region, F64(10).powi(-rng.between(0, 12))) catch refusal {
    expect refusal is :beyond_precision
    return false
  }

  expect frame.dimension() == size - 1
  expect region.contains(frame.origin.amounts, 1e-12 * unit)
  true
}

test "a roomy blend is never called empty, unbounded or flat" (seed: Int, kind: Kind) {
  _ = is_surveyed(seed, kind)
}

test "hardly any roomy blend is refused" {
  set_time_limit(120s)
  kind = each(Kind.all)
  refused = List.filled_by(400, seed => seed).count(seed => not is_surveyed(seed, kind))

  // Dozens of tiny strays in one region multiply into more than 32 digits, about 1 time in 100.
  expect refused <= if kind is :tiny_strays { 8 } else { 2 }
}

test "refining ends even where an amount should be exactly 0" {
  expect is_surveyed(each(335, 763, 937), :rounded_zeros)
}
