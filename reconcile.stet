// Decides whether the misses that a corner has been forgiven are really rounding. Each one alone
// may be explained by rounding in some other condition, and yet two may need that to go opposite
// ways. So this looks for a single point that misses each condition by no more than its own
// rounding.

import ./refusal { Refusal }
import ./simplex
import ./tableau { Tableau }
import ./wide { Wide }

// Moves the region onto a point that touches all of its conditions, or else refuses it as empty.
// Returns true if it moved, and the corner may then be just outside some walls.
pub fn reconcile(edit tableau: Tableau, tolerance: F64) -> Bool fails Refusal {
  proved require tableau.is_checked

  claim tableau.is_same_size(old tableau)
  claim if succeeds { tableau.is_checked }

  if is_sound(tableau, tolerance) { return false }

  nearby = roughly_met(tableau)
  var roundings = copy nearby.roundings(nearby.corner)[..tableau.row_count()]

  // A miss that's within the tolerance may be rounding at some corner where the terms are larger.
  // Visiting the corners is slow, so any clash that none of them could excuse is refused first.
  point = touching_point(tableau, roundings, tolerance) catch :empty(_) {
    _ = point_within(tableau, roundings.map(rounding => max(rounding, tolerance)))
    largest = largest_roundings(nearby)
    for row, edit rounding in roundings { rounding = max(rounding, min(largest[row], tolerance)) }
    touching_point(tableau, roundings, tolerance)
  }

  tableau.pass_through(point, roundings.map(rounding => allowance(rounding, tolerance)))
  true
}

// Returns the miss that's harmless in a row. Half of the tolerance is kept for rounding the
// amounts.
pub fn allowance(rounding: F64, tolerance: F64) -> F64 { min(rounding, 0.5 * tolerance) }

// Says whether the corner's misses are harmless, and stay so all through the region.
fn is_sound(tableau: Tableau, tolerance: F64) -> Bool fails Refusal {
  roundings = tableau.roundings(tableau.corner)
  for row in tableau.ingredient_count..tableau.row_count() {
    if tableau.miss(tableau.corner, row) > allowance(roundings[row], tolerance) { return false }
    if tableau.is_adrift(row) { return false }
  }

  true
}

// Returns the region with each wall loosened by whatever it misses by. The sizes of the terms are
// measured there, since a corner can wander far outside a wall that has been flattened.
fn roughly_met(given: Tableau) -> Tableau fails Refusal {
  claim if succeeds { result.row_count() >= given.row_count() }

  var tableau = given.unlocked().0
  for row in tableau.ingredient_count..tableau.row_count() {
    simplex.meet(edit tableau, row)
    if tableau.corner[row].high < 0.0 { tableau.loosen(row, tableau.corner[row].negated()) }
  }

  tableau
}

// Returns the most rounding that each row has at any corner where a wall's slack peaks.
fn largest_roundings(given: Tableau) -> List<F64> {
  claim result.size == given.row_count()

  var tableau = copy given, largest = given.roundings(given.corner)
  for row in given.ingredient_count..given.row_count() {
    invariant tableau.is_same_size(given) and largest.size == given.row_count()

    // A clash makes the region empty, even if a climb would go on without end.
    simplex.maximize(edit tableau, row) catch _ { break }
    for at, rounding in tableau.roundings(tableau.corner) {
      largest[at] = max(largest[at], rounding)
    }
  }

  largest
}

// Returns a point that touches every condition, with misses as harmless as can be.
fn touching_point(tableau: Tableau, roundings: [F64], tolerance: F64) -> List<Wide> fails Refusal {
  proved require roundings.size == tableau.row_count(), tableau.is_checked

  claim if succeeds { result.size == tableau.row_count() }

  harmless = roundings.map(rounding => allowance(rounding, tolerance))
  tolerable = roundings.map(rounding => min(rounding, tolerance))
  for allowances in [harmless, tolerable] {
    if allowances == roundings { break }
    return point_within(tableau, allowances) catch :empty(_) { continue }
  }

  point_within(tableau, roundings)
}

// Loosens the walls, each by no more than its allowance, until some corner meets them all. A wall
// is never tightened again, so if the allowances run out, there's no such point.
fn point_within(given: Tableau, allowances: [F64]) -> List<Wide> fails Refusal {
  proved require allowances.size == given.row_count(), given.is_checked

  claim if succeeds { result.size == given.row_count() }

  (unlocked, sources) = given.unlocked()
  limits = sources.map(row => allowances[row])
  var tableau = unlocked, spent = sources.map(_ => wide.zero)
  for _ in 0..simplex.max_pivots_per_row * tableau.row_count() {
    invariant tableau.ingredient_count == given.ingredient_count
    invariant spent.size == tableau.row_count() and limits.size == spent.size

    count = tableau.ingredient_count
    missed = tableau.corner[count..].find_where(slack => slack.high < 0.0)
      else return List.filled_by(given.row_count(), row => tableau.corner[row].minus(spent[row]))
    row = count + missed

    // Climbing out of a harmless miss could only trade it for another, and so on without end.
    gap = tableau.corner[row].negated()
    if gap.high + spent[row].high <= limits[row] {
      spend(edit tableau, row, gap, edit spent)
    } else {
      simplex.meet(edit tableau, row)
      if tableau.corner[row].high < 0.0 { give_way(edit tableau, row, limits, edit spent) }
    }
  }

  fail :beyond_precision
}

// The row is at its peak, and below 0. Loosens whichever wall can make up the most of that, since
// it has to move least for the size of its terms.
fn give_way(edit tableau: Tableau, row: Size, allowances: [F64], edit spent: [Wide]) fails Refusal {
  proved require tableau.has_slack(row), tableau.is_checked
  proved require allowances.size == tableau.row_count(), spent.size == allowances.size

  claim tableau.is_same_size(old tableau)

  // Each of these walls raises the row at this rate as it's loosened.
  var helpers: List<(Size, Wide)> = [(row, wide.one)]
  for at in tableau.open_edges() {
    invariant helpers.size > 0 and every helper in helpers { tableau.has_slack(helper.0) }

    edge = tableau.edges[at]
    if tableau.moves(at, row) { helpers.push((edge.owner, edge.rates[row].negated())) }
  }

  gap = tableau.corner[row].negated()
  unspent = List.filled_by(spent.size, wall => max(0.0, allowances[wall] - spent[wall].high))
  gains = helpers.map(((wall, rate)) => rate.high * unspent[wall])
  if not (gap.high <= gains.sum()) { fail :empty(tableau.conflict(row)) }

  (wall, rate) = helpers[gains.find_max_by(gain => gain) else panic("the row itself is a helper")]
  needed = gap.over(rate)
  amount = if needed.high < unspent[wall] { needed } else { Wide { high: unspent[wall] } }
  spend(edit tableau, wall, amount, edit spent)
}

fn spend(edit tableau: Tableau, wall: Size, amount: Wide, edit spent: [Wide]) fails Refusal {
  proved require tableau.has_slack(wall), spent.size == tableau.row_count()

  claim tableau.is_same_size(old tableau)

  spent[wall] = spent[wall].plus(amount)
  tableau.loosen(wall, amount)
  tableau.check()
}
