// Measures the least and greatest amount of each ingredient.

import ./refusal { Refusal }
import ./region { Region }
import ./simplex
import ./step { Room, Span }

// Returns each ingredient's room, whose ends are multiples if it has a step. The region has been
// surveyed.
pub fn rooms_on_steps(region: Region, tolerance: F64) -> List<Room> fails Refusal {
  claim if succeeds { result.size == region.ingredient_count }

  // The survey has passed, so a climb that ends in any other verdict has lost its digits.
  rooms = rooms_of(region, tolerance) catch _ { fail :beyond_precision }
  List.filled_by(rooms.size, at => {
    step = region.steps[at] else return rooms[at]
    multiples = step.multiples_in(rooms[at]) else fail Refusal.none_weighable
    Room { exact: multiples, touching: multiples }
  })
}

// Returns the rooms that the conditions alone leave. This climbs a tableau of its own, since a
// survey flattens a thin region onto one of its sides, and the multiples may be on the other.
fn rooms_of(region: Region, tolerance: F64) -> List<Room> fails Refusal {
  claim if succeeds { result.size == region.ingredient_count }

  var tableau = simplex.first_corner(region, tolerance), found = List<Room>()
  for at in 0..region.ingredient_count {
    simplex.minimize(edit tableau, at)
    low = tableau.corner[at].high
    below = tableau.leeway(tableau.corner, is_at_corner: true)[at]

    simplex.maximize(edit tableau, at)
    high = tableau.corner[at].high
    above = tableau.leeway(tableau.corner, is_at_corner: true)[at]

    touching = Span { low: low - below, high: high + above }
    found.push(Room { exact: Span { low, high }, touching })
  }

  found
}
