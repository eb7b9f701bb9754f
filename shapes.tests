// Regions that several modules' tests use.

import ./region { Region }

// The amounts are at least 0 and sum to one. The total is condition 0, and the limits follow.
pub fn blends(count: Size) -> Region {
  var region = Region.new(count)
  region.exactly(List.filled(count, 1.0), 1.0)
  for ingredient in 0..count { region.limit(ingredient, 0.0, F64.infinity()) }
  region
}

// Each amount is within its own limits, and there are no other conditions.
pub fn box(limits: [(F64, F64)]) -> Region {
  var region = Region.new(limits.size)
  for ingredient, (low, high) in limits { region.limit(ingredient, low, high) }
  region
}

// Gives the first ingredients these steps, where 0 stands for none.
pub fn stepped(take region: Region, sizes: [F64]) -> Region {
  for ingredient, size in sizes {
    if size != 0.0 { region.step(ingredient, size) }
  }

  region
}

// The amounts sum to one, and each is from `low` to `high` and has its step, if that isn't 0.
pub fn weighed_blends(steps: [F64], low: F64 = 0.0, high: F64 = 1.0) -> Region {
  var region = box(List.filled(steps.size, (low, high)))
  region.exactly(List.filled(steps.size, 1.0), 1.0)
  stepped(region, steps)
}

// Counts the points by how they print, so 0.30000000000000004 isn't 0.3.
pub fn tally(points: [List<F64>]) -> Map<Text, Int> {
  var counts = Map<Text, Int>()
  for point in points { counts.increment("{point}") }
  counts
}
