// Decides whether the misses that a corner has been forgiven are really rounding. Each one alone
// may be explained by rounding in some other condition, and yet two may need that to go opposite
// ways. So this looks for a single point that misses each condition by no more than its own
// rounding.

import ./refusal { Refusal }
import ./simplex
import ./tableau { Tableau }
import ./wide { Wide }

// Refuses the region as empty unless some point touches all of its conditions.
pub fn reconcile(tableau: Tableau) fails Refusal {
  proved require tableau.is_checked

  roundings = tableau.roundings()
  if is_within(tableau, roundings) { return }

  // The terms may be larger elsewhere in the region than at this corner.
  _ = touching_point(tableau, roundings) catch :empty(_) {
    touching_point(tableau, largest_roundings(tableau))
  }
}

fn is_within(tableau: Tableau, allowances: [F64]) -> Bool {
  proved require allowances.size == tableau.row_count()

  for row in tableau.ingredient_count..tableau.row_count() {
    if tableau.miss(row) > allowances[row] { return false }
  }

  true
}

// Returns the most rounding that each row has at any corner where a wall's slack peaks.
fn largest_roundings(given: Tableau) -> List<F64> {
  claim result.size == given.row_count()

  var tableau = copy given, largest = given.roundings()
  for row in 0..given.row_count() {
    invariant tableau.is_same_size(given) and largest.size == given.row_count()

    if not tableau.is_wall[row] { continue }

    // A clash makes the region empty, even if a climb would go on without end.
    simplex.maximize(edit tableau, row) catch _ { break }
    for at, rounding in tableau.roundings() { largest[at] = max(largest[at], rounding) }
  }

  largest
}

// Loosens the walls, each by no more than its rounding, until some corner meets them all. A wall is
// never tightened again, so if there's too little rounding left, no point touches them all.
fn touching_point(given: Tableau, roundings: [F64]) -> List<Wide> fails Refusal {
  proved require roundings.size == given.row_count(), given.is_checked

  claim if succeeds { result.size == given.ingredient_count }

  (unlocked, sources) = given.unlocked()
  var tableau = unlocked, unspent = sources.map(row => roundings[row])
  for _ in 0..simplex.max_pivots_per_row * tableau.row_count() {
    invariant tableau.ingredient_count == given.ingredient_count
    invariant unspent.size == tableau.row_count()

    count = tableau.ingredient_count
    missed = tableau.corner[count..].find_where(slack => slack.high < 0.0)
      else return tableau.corner[..count]
    simplex.meet(edit tableau, count + missed)
    if tableau.corner[count + missed].high < 0.0 {
      give_way(edit tableau, count + missed, edit unspent)
    }
  }

  fail :beyond_precision
}

// The row is at its peak, and below 0. Loosens whichever wall can make up the most of that, since
// it has to move least for the size of its terms.
fn give_way(edit tableau: Tableau, row: Size, edit unspent: [F64]) fails Refusal {
  proved require tableau.has_slack(row), unspent.size == tableau.row_count(), tableau.is_checked

  claim tableau.is_same_size(old tableau)

  // Each of these walls raises the row at this rate as it's loosened.
  var helpers: List<(Size, Wide)> = [(row, wide.one)]
  for at in tableau.open_edges() {
    edge = tableau.edges[at]
    if tableau.moves(at, row) { helpers.push((edge.owner, edge.rates[row].negated())) }
  }

  gap = tableau.corner[row].negated()
  gains = helpers.map(((wall, rate)) => rate.high * unspent[wall])
  if not (gap.high <= gains.sum()) { fail :empty(tableau.conflict(row)) }

  (wall, rate) = helpers[gains.find_max_by(gain => gain) else 0]
  needed = gap.over(rate)
  amount = if needed.high < unspent[wall] { needed } else { Wide { high: unspent[wall] } }
  unspent[wall] -= amount.high
  tableau.loosen(wall, amount)
}
