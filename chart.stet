// A surveyed region that keeps its tableau, to answer the questions that steps raise.

import ./refusal { Refusal }
import ./region { Region }
import ./simplex
import ./step { Room, Span }
import ./survey { Extent, settle }
import ./tableau { Tableau }

pub type Chart { pub readonly tableau: Tableau, pub readonly extent: Extent }
  claim @extent.fits(@tableau) and @tableau.is_checked

// This looks only at the conditions, and refuses them just as `survey` does.
pub fn Chart.new(region: Region, tolerance: F64) -> Chart fails Refusal {
  claim if succeeds { result.tableau.ingredient_count == region.ingredient_count }

  var tableau = simplex.first_corner(region, tolerance)
  extent = settle(edit tableau, tolerance)
  Chart { tableau, extent }
}

// Returns the least and greatest amount of each ingredient.
pub fn Chart.rooms(self) -> List<Room> fails Refusal {
  claim if succeeds { result.size == @tableau.ingredient_count }

  var tableau = copy @tableau, rooms = List<Room>()
  for at in 0..@tableau.ingredient_count {
    simplex.minimize(edit tableau, at)
    (low, below) = (tableau.corner[at].high, tableau.leeway(tableau.corner)[at])
    simplex.maximize(edit tableau, at)
    (high, above) = (tableau.corner[at].high, tableau.leeway(tableau.corner)[at])
    touching = Span { low: low - below, high: high + above }
    rooms.push(Room { exact: Span { low, high }, touching })
  }

  rooms
}
