// Brings a corner inside all of the conditions, and decides when a miss is forgiven as rounding.
// That takes three stages, and uncertainty.stet says what the sizes in them are.
//
// 1. Each miss is judged alone (`screen_miss`). If it's far past its leeway, and past the tolerance
//    too, the region is empty. Otherwise it's let by for now, and its wall is flattened.
// 2. The misses are judged together (`touching_point`). Each may be explained by rounding in some
//    other condition, and yet two may need that to go opposite ways. So they're only forgiven if
//    one point misses each condition by no more than its own doubt. Otherwise the region is empty.
// 3. The limits are moved onto that point (`reconcile`), and the walls are met again.
//
// If the digits run out before stage 3 has moved the limits, nothing is forgiven. The region is
// then empty if stage 1 let by a miss that was past its leeway, and is otherwise beyond precision.

import ./easing { ease }
import ./evidence { conflict, is_outside }
import ./flattening { firm_peak, flatten }
import ./refusal { Refusal }
import ./simplex
import ./tableau { Tableau }
import ./touching { allowances }
import ./wide { Wide }

// A miss that's this many times its leeway is a clash, whatever has been forgiven before it.
const clear_margin = 1e6

// Each round brings a corner that has wandered some 14 digits nearer, so these cover all the
// floats.
const max_rounds = 30

// The conditions to blame for the first miss that was past its leeway, if any was.
pub type Suspects = List<Size>?

// Moves to a corner that meets every condition, once the misses that are rounding are forgiven.
pub fn meet_conditions(edit tableau: Tableau, tolerance: F64) fails Refusal {
  proved require tableau.is_checked

  claim tableau.is_same_size(old tableau)
  claim if succeeds { tableau.is_checked }

  var suspects: Suspects = none
  has_moved = {
    meet_walls(edit tableau, tolerance, edit suspects)
    screen_equalities(tableau, tolerance, edit suspects)
    reconcile(edit tableau, tolerance)
  } catch :beyond_precision {
    fail if suspects is some(clash) { Refusal.empty(clash) } else { :beyond_precision }
  }

  if has_moved { meet_walls(edit tableau, tolerance, edit suspects) }
}

fn meet_walls(edit tableau: Tableau, tolerance: F64, edit suspects: Suspects) fails Refusal {
  proved require tableau.is_checked

  claim tableau.is_same_size(old tableau)
  claim if succeeds { tableau.is_checked }

  for row in 0..tableau.row_count() {
    if not tableau.is_wall[row] { continue }
    simplex.meet(edit tableau, row)
    if tableau.corner[row].high >= 0.0 { continue }

    is_missed = firm_peak(tableau, row, steps: []) < 0.0
    if is_missed { screen_miss(tableau, row, tolerance, edit suspects) }

    // If the region has any points, they touch this wall.
    flatten(edit tableau, row)
  }
}

// Tests the equalities that the others decide.
pub fn screen_equalities(tableau: Tableau, tolerance: F64, edit suspects: Suspects) fails Refusal {
  proved require tableau.is_checked

  for row, value in tableau.firm_corner() {
    if tableau.is_equality(row) and value != 0.0 {
      screen_miss(tableau, row, tolerance, edit suspects)
    }
  }
}

// Refuses the region if a row that can't be brought to 0 clearly misses it. Any other miss may yet
// turn out to be rounding, and has to be judged along with all of the rest.
fn screen_miss(tableau: Tableau, row: Size, tolerance: F64, edit suspects: Suspects) fails Refusal {
  proved require tableau.has_slack(row), tableau.is_checked

  miss = tableau.corner[row].high.abs()
  leeway = tableau.leeway(tableau.corner, is_at_corner: true)[row]
  if miss > max(tolerance, clear_margin * leeway) { fail :empty(conflict(tableau, row)) }
  if miss > leeway and suspects is none { suspects = conflict(tableau, row) }
}

// Moves the region onto a point that touches all of its conditions, or else refuses it as empty.
// Returns true if it moved, and the corner may then be just outside some walls.
fn reconcile(edit tableau: Tableau, tolerance: F64) -> Bool fails Refusal {
  proved require tableau.is_checked

  claim tableau.is_same_size(old tableau)
  claim if succeeds { tableau.is_checked }

  if is_sound(tableau, tolerance) { return false }

  point = touching_point(tableau, tolerance)

  // A wall that only just touches mustn't fix an ingredient that it takes a long move to change.
  harmless = allowances(tableau.own_doubts_at(point), tolerance)
  spares = List.filled_by(tableau.row_count(), row => {
    if row >= tableau.ingredient_count and is_adrift(tableau, row) { harmless[row] } else { 0.0 }
  })

  tableau.pass_through(point, spares)
  true
}

// Says whether the corner's misses are harmless, and it can't move in a way that would add to them.
fn is_sound(tableau: Tableau, tolerance: F64) -> Bool fails Refusal {
  for row in 0..tableau.row_count() {
    if is_adrift(tableau, row) { return false }
  }

  is_within(tableau, tableau.corner, allowances(tableau.own_doubts_at(tableau.corner), tolerance))
}

// Says whether some open edge moves a row that's neither a wall nor an equality. That's an amount,
// or else a wall that was flattened, which the edge could take ever further out.
fn is_adrift(tableau: Tableau, row: Size) -> Bool fails Refusal {
  proved require row < tableau.row_count()

  not tableau.is_wall[row]
    and not tableau.is_equality(row)
    and tableau.open_edges().any(edge => tableau.moves(edge, row))
}

fn is_within(tableau: Tableau, point: [Wide], limits: [F64]) -> Bool {
  proved require point.size == tableau.row_count(), limits.size == tableau.row_count()

  for row in tableau.ingredient_count..tableau.row_count() {
    if tableau.miss(point, row) > limits[row] { return false }
  }

  true
}

// Returns a point that misses no condition by more than its own doubt. The corner may have wandered
// far past a wall that was flattened, to where the terms are large enough to excuse anything. So
// each point that's found is judged again by its own terms.
fn touching_point(tableau: Tableau, tolerance: F64) -> List<Wide> fails Refusal {
  proved require tableau.is_checked

  claim if succeeds { result.size == tableau.row_count() }

  var doubts = tableau.own_doubts_at(tableau.corner)
  for _ in 0..max_rounds {
    point = least_harmful(tableau, doubts, tolerance) catch :empty(_) {
      return least_harmful(tableau, largest_doubts(tableau, doubts, tolerance), tolerance)
    }

    // The terms differ a little from one point to the next, so the test has some room.
    doubts = tableau.own_doubts_at(point)
    if is_within(tableau, point, doubts.map(doubt => 1.01 * doubt)) { return point }
  }

  fail :beyond_precision
}

// A miss that's within the tolerance may be rounding at a corner where the terms are larger, so
// this returns the largest own doubt that each row has. It refuses at once a clash that no corner
// could excuse.
fn largest_doubts(given: Tableau, doubts: [F64], tolerance: F64) -> List<F64> fails Refusal {
  proved require doubts.size == given.row_count(), given.is_checked

  claim if succeeds { result.size == given.row_count() }

  var tableau = ease(given, doubts.map(doubt => max(doubt, tolerance))).tableau
  var largest = tableau.own_doubts_at(tableau.corner)
  for row in tableau.ingredient_count..tableau.row_count() {
    // A clash makes the region empty, even if a climb would go on without end.
    simplex.maximize(edit tableau, row) catch _ { break }
    if is_outside(tableau, tolerance) { break }
    for at, doubt in tableau.own_doubts_at(tableau.corner) {
      largest[at] = max(largest[at], min(doubt, tolerance))
    }
  }

  largest[..given.row_count()]
}

// Returns a point that's within the doubts, and well within the tolerance if there is one.
fn least_harmful(tableau: Tableau, doubts: [F64], tolerance: F64) -> List<Wide> fails Refusal {
  proved require doubts.size == tableau.row_count(), tableau.is_checked

  claim if succeeds { result.size == tableau.row_count() }

  tolerable = doubts.map(doubt => min(doubt, tolerance))
  for limits in [allowances(doubts, tolerance), tolerable] {
    if limits == doubts { break }
    return ease(tableau, limits).point(tableau.row_count()) catch :empty(_) { continue }
  }

  ease(tableau, doubts).point(tableau.row_count())
}
