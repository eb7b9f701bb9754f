// Regions that several modules' tests use.

import ./region { Region }

// The amounts are at least 0 and sum to one. The total is condition 0, and the limits follow.
pub fn blends(count: Size) -> Region {
  var region = Region.new(count)
  region.exactly(List.filled(count, 1.0), 1.0)
  for ingredient in 0..count { region.limit(ingredient, 0.0, F64.infinity()) }
  region
}

// Each amount is within its own limits, and there are no other conditions.
pub fn box(limits: [(F64, F64)]) -> Region {
  var region = Region.new(limits.size)
  for ingredient, (low, high) in limits { region.limit(ingredient, low, high) }
  region
}

// Gives the first ingredients these steps, where 0 stands for none.
pub fn stepped(take region: Region, sizes: [F64]) -> Region {
  for ingredient, size in sizes {
    if size != 0.0 { region.step(ingredient, size) }
  }

  region
}
