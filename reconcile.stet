// Decides whether the misses that a corner has been forgiven are really rounding. Each one alone
// may be explained by rounding in some other condition, and yet two may need that to go opposite
// ways. So this looks for one point that misses each condition by no more than its own rounding.

import ./easing { ease }
import ./evidence { is_outside }
import ./refusal { Refusal }
import ./simplex
import ./tableau { Tableau }
import ./touching { allowances }
import ./wide { Wide }

// Each round brings a corner that has wandered some 14 digits nearer, so these cover all the
// floats.
const max_rounds = 30

// Moves the region onto a point that touches all of its conditions, or else refuses it as empty.
// Returns true if it moved, and the corner may then be just outside some walls.
pub fn reconcile(edit tableau: Tableau, tolerance: F64) -> Bool fails Refusal {
  proved require tableau.is_checked

  claim tableau.is_same_size(old tableau)
  claim if succeeds { tableau.is_checked }

  if is_sound(tableau, tolerance) { return false }

  point = touching_point(tableau, tolerance)
  tableau.pass_through(point, allowances(tableau.own_doubts_at(point), tolerance))
  true
}

// Says whether the corner's misses are harmless, and stay so all through the region.
fn is_sound(tableau: Tableau, tolerance: F64) -> Bool fails Refusal {
  for row in 0..tableau.row_count() {
    if tableau.is_adrift(row) { return false }
  }

  is_within(tableau, tableau.corner, allowances(tableau.own_doubts_at(tableau.corner), tolerance))
}

fn is_within(tableau: Tableau, point: [Wide], limits: [F64]) -> Bool {
  proved require point.size == tableau.row_count(), limits.size == tableau.row_count()

  for row in tableau.ingredient_count..tableau.row_count() {
    if tableau.miss(point, row) > limits[row] { return false }
  }

  true
}

// The corner may have wandered far past a wall that was flattened, to where the terms are large
// enough to excuse anything. So each point that's found is judged again by its own terms.
fn touching_point(tableau: Tableau, tolerance: F64) -> List<Wide> fails Refusal {
  proved require tableau.is_checked

  claim if succeeds { result.size == tableau.row_count() }

  var doubts = tableau.own_doubts_at(tableau.corner)
  for _ in 0..max_rounds {
    point = least_harmful(tableau, doubts, tolerance) catch :empty(_) {
      return least_harmful(tableau, largest_doubts(tableau, doubts, tolerance), tolerance)
    }

    // The terms differ a little from one point to the next, so the test has some room.
    doubts = tableau.own_doubts_at(point)
    if is_within(tableau, point, doubts.map(doubt => 1.01 * doubt)) { return point }
  }

  fail :beyond_precision
}

// A miss that's within the tolerance may be rounding at a corner where the terms are larger, so
// this returns the most that each row has. It refuses at once a clash that no corner could excuse.
fn largest_doubts(given: Tableau, doubts: [F64], tolerance: F64) -> List<F64> fails Refusal {
  proved require doubts.size == given.row_count(), given.is_checked

  claim if succeeds { result.size == given.row_count() }

  var tableau = ease(given, doubts.map(doubt => max(doubt, tolerance))).tableau
  var largest = tableau.own_doubts_at(tableau.corner)
  for row in tableau.ingredient_count..tableau.row_count() {
    // A clash makes the region empty, even if a climb would go on without end.
    simplex.maximize(edit tableau, row) catch _ { break }
    if is_outside(tableau, tolerance) { break }
    for at, doubt in tableau.own_doubts_at(tableau.corner) {
      largest[at] = max(largest[at], min(doubt, tolerance))
    }
  }

  largest[..given.row_count()]
}

// Returns a point that's within the doubts, and well within the tolerance if there is one.
fn least_harmful(tableau: Tableau, doubts: [F64], tolerance: F64) -> List<Wide> fails Refusal {
  proved require doubts.size == tableau.row_count(), tableau.is_checked

  claim if succeeds { result.size == tableau.row_count() }

  tolerable = doubts.map(doubt => min(doubt, tolerance))
  for limits in [allowances(doubts, tolerance), tolerable] {
    if limits == doubts { break }
    return ease(tableau, limits).point(tableau.row_count()) catch :empty(_) { continue }
  }

  ease(tableau, doubts).point(tableau.row_count())
}
