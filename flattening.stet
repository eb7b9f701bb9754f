// Decides whether a wall has any room, and flattens the region onto one that has none.

import ./evidence { conflict }
import ./refusal { Refusal }
import ./step { Step }
import ./tableau { Tableau }
import ./touching { far_share, resolution }
import ./wide

// A value that's under this share of its doubt is a speck, which our own digits may have left.
const speck_share = wide.cancellation / resolution

// Returns a row that has been climbed to its peak, or 0 if rounding could explain that peak. One
// that's tiny beside the row's terms is still real if it takes a long move to bring it to 0, or
// if it has room for another multiple of one of these ingredients' steps.
pub fn firm_peak(tableau: Tableau, row: Size, steps: [(Size, Step)]) -> F64 fails Refusal {
  proved require row < tableau.row_count(), tableau.is_checked
  proved require every pair in steps { pair.0 < tableau.ingredient_count }

  (peak, doubt) = (tableau.corner[row].high, tableau.doubts(tableau.corner, is_point: true)[row])
  if peak.abs() > doubt { return peak }

  edges = tableau.edges_that_move(row, tableau.open_edges())
  speck = speck_share * doubt
  if peak.abs() <= speck and edges.any(edge => is_far(tableau, edge, row, speck)) {
    // Digits that we don't have would decide where this wall is.
    fail :beyond_precision
  }

  is_real = edges.any(
    edge => is_far(tableau, edge, row, peak) or crosses_a_step(tableau, edge, row, peak, steps)
  )
  if is_real { peak } else { 0.0 }
}

// Says whether using up this much of the row along the edge could lead to another multiple.
fn crosses_a_step(
  tableau: Tableau,
  edge: Size,
  row: Size,
  room: F64,
  steps: [(Size, Step)],
) -> Bool {
  proved require edge < tableau.edges.size, row < tableau.row_count()
  proved require every pair in steps { pair.0 < tableau.ingredient_count }

  rates = tableau.edges[edge].rates
  distance = room / rates[row].high.abs()
  steps.any(((ingredient, step)) => distance * rates[ingredient].high.abs() >= 0.5 * step.size)
}

// Says whether it takes a long move along the edge to change the row by this much. The measure is
// the caller's own limits, so no choice of units changes the verdict.
fn is_far(tableau: Tableau, edge: Size, row: Size, change: F64) -> Bool {
  proved require edge < tableau.edges.size, row < tableau.row_count()

  rates = tableau.edges[edge].rates
  distance = (change / rates[row].high).abs()
  tableau.slacks.any(slack => {
    full_size = slack.reach + slack.pinned + slack.size_of_terms(tableau.corner)
    slack.reach > 0.0 and distance * slack.size_of_terms(rates) > far_share * full_size
  })
}

// The wall's slack is at its peak here, and that peak counts as 0. Every edge that would lower it
// is then of no use, and is locked, unless even a long move would only lower it by about as much as
// the rounding that has just been forgiven.
pub fn flatten(edit tableau: Tableau, row: Size) fails Refusal {
  proved require tableau.has_slack(row), tableau.is_checked

  claim tableau.is_same_size(old tableau) and tableau.is_checked

  conditions = conflict(tableau, row)
  lowering = tableau.edges_that_move(row, tableau.open_edges())
  useless = lowering.filter(edge => not is_far(tableau, edge, row, tableau.corner[row].high))
  tableau.hold_wall(row, useless, conditions)
}
