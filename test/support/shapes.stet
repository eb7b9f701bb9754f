// Regions that several tests and scripts use, and the pieces that they're built from.

import mixtures { Condition, Region }

pub const open = F64.infinity()

// Returns the weights that give one ingredient's amount.
pub fn weights_of(size: Size, ingredient: Size) -> List<F64> {
  List.filled_by(size, at => if at == ingredient { 1.0 } else { 0.0 })
}

pub fn between(weights: [F64], low: F64, high: F64) -> Condition {
  Condition { weights, low, high }
}

pub fn limit(size: Size, ingredient: Size, low: F64, high: F64) -> Condition {
  between(weights_of(size, ingredient), low, high)
}

pub fn region_of(conditions: [Condition]) -> Region {
  var region = Region.new(conditions[0].weights.size)
  for condition in conditions {
    region.between(condition.weights, condition.low, condition.high)
  }

  region
}

// The amounts are from 0 to `most`, and sum to one. The total is condition 0, and the limits
// follow.
pub fn blends(count: Size, most: F64 = open) -> Region {
  var region = Region.new(count)
  region.exactly(List.filled(count, 1.0), 1.0)
  for ingredient in 0..count { region.limit(ingredient, 0.0, most) }
  region
}

// Each amount is within its own limits, and there are no other conditions.
pub fn box(limits: [(F64, F64)]) -> Region {
  var region = Region.new(limits.size)
  for ingredient, (low, high) in limits { region.limit(ingredient, low, high) }
  region
}

// Gives the first ingredients these steps, where 0 stands for none.
pub fn stepped(take region: Region, sizes: [F64]) -> Region {
  for ingredient, size in sizes {
    if size != 0.0 { region.step(ingredient, size) }
  }

  region
}

// The amounts sum to one, and each is from `low` to `high` and has its step, if that isn't 0.
pub fn weighed_blends(steps: [F64], low: F64 = 0.0, high: F64 = 1.0) -> Region {
  var region = box(List.filled(steps.size, (low, high)))
  region.exactly(List.filled(steps.size, 1.0), 1.0)
  stepped(region, steps)
}
