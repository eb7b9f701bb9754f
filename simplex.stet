// The simplex method, which finds a corner of the region and how high each slack can go.

import ./evidence { unbounded_along }
import ./reconcile { meet_conditions }
import ./refusal { Refusal }
import ./tableau { Tableau }
import ./region { Region }
import ./wide { Wide }

// Real climbs take a few pivots for each row. This many means that rounding has made one cycle.
pub const max_pivots_per_row = 1000

// How far a climb goes.
type Goal =
  // It stops once the row is 0, and heeds only the walls before it, which have been met already.
  | meet
  // It goes as high as all of the walls allow.
  | peak
  // It goes as low as they allow.
  | trough

// Returns a tableau that's at a corner of the region, and has no free edges.
pub fn first_corner(region: Region, tolerance: F64) -> Tableau fails Refusal {
  claim if succeeds {
    result.ingredient_count == region.ingredient_count and result.is_checked
  }

  var tableau = Tableau.new(region)
  find_corner(edit tableau, tolerance)
  tableau
}

// Does the same for a tableau that's still at the origin.
pub fn find_corner(edit tableau: Tableau, tolerance: F64) fails Refusal {
  proved require tableau.is_checked

  claim tableau.is_same_size(old tableau)
  claim if succeeds { tableau.is_checked }

  tableau.remove_equalities()
  for edge in tableau.free_edges() { move_to_nearest_wall(edit tableau, edge) }
  meet_conditions(edit tableau, tolerance)

  // This comes last, because a region with no points is empty even if nothing limits an edge.
  if tableau.free_edges().first() is some(edge) { fail unbounded_along(tableau, edge) }
}

// Moves to a corner where the row is as high as it can be.
pub fn maximize(edit tableau: Tableau, row: Size) fails Refusal {
  proved require row < tableau.row_count()

  claim tableau.is_same_size(old tableau)
  claim if succeeds { tableau.is_checked }

  climb(edit tableau, row, :peak)
}

// Moves to a corner where the row is as low as it can be.
pub fn minimize(edit tableau: Tableau, row: Size) fails Refusal {
  proved require row < tableau.row_count()

  claim tableau.is_same_size(old tableau)
  claim if succeeds { tableau.is_checked }

  climb(edit tableau, row, :trough)
}

// Raises the row to 0, or as near as the walls before it allow. Those have to be met already.
pub fn meet(edit tableau: Tableau, row: Size) fails Refusal {
  proved require row < tableau.row_count()

  claim tableau.is_same_size(old tableau)
  claim if succeeds { tableau.is_checked }

  climb(edit tableau, row, :meet)
}

// The nearest wall is chosen so that a huge, idle limit never swamps the other numbers.
fn move_to_nearest_wall(edit tableau: Tableau, edge: Size) fails Refusal {
  proved require edge < tableau.edges.size, tableau.is_checked

  claim tableau.is_same_size(old tableau)
  claim if succeeds { tableau.is_checked }

  rates = tableau.firm_rates(edge)
  var crossed = List<Size>()
  for row, rate in rates {
    if tableau.is_wall[row] and rate != 0.0 { crossed.push(row) }
  }

  nearest = crossed.min_by(row => (tableau.corner[row].high / rates[row]).abs()) else return
  tableau.pivot(edge, nearest)
  tableau.check()
}

fn climb(edit tableau: Tableau, row: Size, goal: Goal) fails Refusal {
  proved require row < tableau.row_count()

  claim tableau.is_same_size(old tableau)
  claim if succeeds { tableau.is_checked }

  for pivots in 0..max_pivots_per_row * tableau.row_count() {
    rising = rising_edge(tableau, row, goal, is_slow: pivots > tableau.row_count())
    if rising is some(edge)
        and tableau.can_follow(edge)
        and first_stop(tableau, edge, row, goal) is some(stop) {
      tableau.pivot(edge, stop)
    } else if not tableau.is_checked {
      // Whatever stopped the climb may be only drift.
      tableau.check()
    } else {
      endless = rising else return
      fail unbounded_along(tableau, endless)
    }
  }

  fail :beyond_precision
}

// Returns the edge to climb next, or none if the climb is over.
fn rising_edge(tableau: Tableau, row: Size, goal: Goal, is_slow: Bool) -> Size? fails Refusal {
  proved require row < tableau.row_count()

  claim if succeeds and result is some(edge) { edge < tableau.edges.size }

  if goal is :meet and tableau.corner[row].high >= 0.0 { return none }

  // The steepest edge is usually quickest, but only Bland's rule of the lowest row can't cycle.
  sign = if goal is :trough { -1.0 } else { 1.0 }
  rising = tableau.open_edges().filter(edge => sign * tableau.edges[edge].rates[row].high > 0.0)
  tableau.best_edge(row, rising, (owner, rate) => if is_slow { -F64(owner) } else { sign * rate })
}

// Returns the row that first reaches 0 along an edge. The lowest row wins a tie.
fn first_stop(tableau: Tableau, edge: Size, climbing: Size, goal: Goal) -> Size? fails Refusal {
  proved require edge < tableau.edges.size

  claim if succeeds and result is some(stop) { stop < tableau.row_count() }

  var nearest: Size? = none, shortest = wide.zero
  for row, firm_rate in tableau.firm_rates(edge) {
    can_stop = match goal {
      :meet => row == climbing or (row < climbing and firm_rate < 0.0)
      :peak | :trough => firm_rate < 0.0
    }

    if not (can_stop and tableau.is_wall[row]) { continue }

    distance = distance_to_zero(tableau.corner[row], tableau.edges[edge].rates[row])
    if nearest is none or distance.is_below(shortest) { (nearest, shortest) = (row, distance) }
  }

  nearest
}

// A wall that rounding has put just behind the corner stops the edge at once.
fn distance_to_zero(value: Wide, rate: Wide) -> Wide {
  estimate = -value.high / rate.high
  if estimate <= 0.0 { return wide.zero }
  if estimate.is_finite() { value.over(rate).negated() } else { Wide { high: estimate } }
}
