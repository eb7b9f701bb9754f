// Keeps the amounts that have no step within their own limits, where rounding left them just past.

import ./region { Region, sole_ingredient }
import ./step { Span }

// Returns the limits that the caller put on each ingredient alone, if it has no step.
pub fn own_limits(region: Region) -> List<(Size, Span)> {
  claim every limit in result { limit.0 < region.ingredient_count }

  region.conditions.filter_map(condition => {
    at = try sole_ingredient(condition)
    if region.steps[at] is not none { return none }
    (first, second) =
      (condition.low / condition.weights[at], condition.high / condition.weights[at])
    (at, Span { low: min(first, second), high: max(first, second) })
  })
}

// Steps often settle a filler right on its limit, and rounding can leave it just past, at -3e-17.
pub fn held_within(limits: [(Size, Span)], take blend: List<F64>) -> List<F64> {
  proved require every limit in limits { limit.0 < blend.size }

  claim result.size == (old blend).size

  for (at, limit) in limits { blend[at] = min(max(blend[at], limit.low), limit.high) }
  blend
}
