// Checks what a tableau seems to show against the caller's own numbers, before the region is called
// empty, flat or unbounded. It also names the conditions or the ingredient to blame.

import ./refusal { Refusal }
import ./tableau { Tableau }

// Rounding that has been through some ill-chosen pivots stays under this share of a weight.
const max_unexplained = 1e-6

// Returns the numbers of the row's own condition and of those that hold the row where it is.
pub fn conflict(tableau: Tableau, row: Size) -> List<Size> fails Refusal {
  proved require tableau.has_slack(row)

  holding = tableau.edges_that_move(row, tableau.slack_edges())
  if not is_explained(tableau, row, holding) { fail :beyond_precision }

  var conditions: List<Size> = [tableau.slack(row).condition]
  for edge in holding {
    owner = tableau.edges[edge].owner
    conditions.push(tableau.slack(owner).condition)
    if tableau.squeezed_by.get(owner) is some(others) { conditions.extend(others) }
  }

  conditions.sort()
  conditions.dedup()
  conditions
}

// Says whether the row's weights are those of these edges' owners, each times the row's rate. That
// shows from the caller's own numbers that nothing else moves the row. The edges can't show it,
// since a real rate passes for rounding on an edge that a stray weight has made very long.
fn is_explained(tableau: Tableau, row: Size, holding: [Size]) -> Bool {
  proved require tableau.has_slack(row)
  proved require every edge in holding {
    edge < tableau.edges.size and tableau.has_slack(tableau.edges[edge].owner)
  }

  var left = List.filled(tableau.ingredient_count, 0.0)
  var sizes = List.filled(tableau.ingredient_count, 0.0)
  parts = holding.map(edge => (tableau.edges[edge].owner, -tableau.edges[edge].rates[row].high))
  for (part, factor) in parts + [(row, 1.0)] {
    for (ingredient, weight) in tableau.slack(part).terms {
      left[ingredient] += factor * weight
      sizes[ingredient] += (factor * weight).abs()
    }
  }

  for at, size in sizes {
    if not (left[at].abs() <= max_unexplained * size) { return false }
  }

  true
}

// Says whether the corner is past some wall by more than both the tolerance and rounding. A pivot
// on a tiny rate can throw it so far out that any peak passes for rounding.
pub fn is_outside(tableau: Tableau, tolerance: F64) -> Bool {
  for at, slack in tableau.slacks {
    row = tableau.ingredient_count + at
    allowed = max(tolerance, max_unexplained * (slack.pinned + slack.size_of_terms(tableau.corner)))
    if tableau.is_wall[row] and tableau.corner[row].high < -allowed { return true }
  }

  false
}

// Returns the refusal for an edge that no wall stops.
pub fn unbounded_along(tableau: Tableau, edge: Size) -> Refusal fails Refusal {
  proved require edge < tableau.edges.size, tableau.is_checked

  amounts = tableau.firm_rates(edge)[..tableau.ingredient_count]
  ingredient = amounts.find_where(rate => rate != 0.0) else return :beyond_precision
  if is_endless(tableau, amounts) { :unbounded(ingredient) } else { :beyond_precision }
}

// Says whether the caller's own numbers let the amounts go on in this direction without end.
fn is_endless(tableau: Tableau, direction: [F64]) -> Bool {
  proved require direction.size == tableau.ingredient_count

  tableau.slacks.all(slack => {
    terms = slack.terms.map(((ingredient, weight)) => weight * direction[ingredient])
    fall = if slack.is_equality { terms.sum().abs() } else { -terms.sum() }
    fall <= max_unexplained * terms.sum(term => term.abs())
  })
}
