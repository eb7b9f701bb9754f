// Looks for a point that misses no condition by more than a given limit, by loosening the walls of
// a copy of the tableau, each no more than it has to.

import ./evidence { conflict }
import ./refusal { Refusal }
import ./simplex
import ./tableau { Tableau }
import ./wide { Wide }

// Each row is a wall that has been loosened by `spent`, and may be by up to its limit.
pub type Easing { pub readonly tableau: Tableau, limits: List<F64>, spent: List<Wide> }
  claim @limits.size == @tableau.row_count() and @spent.size == @tableau.row_count()

// Loosens the walls until some corner meets them all. A wall is never tightened again, so if the
// limits don't allow for that, there's no such point and the region is refused as empty.
pub fn ease(given: Tableau, limits: [F64]) -> Easing fails Refusal {
  proved require limits.size == given.row_count(), given.is_checked

  claim if succeeds { result.tableau.row_count() >= given.row_count() }

  (tableau, sources) = given.unlocked()
  spent = sources.map(_ => wide.zero)
  var easing = Easing { tableau, limits: sources.map(row => limits[row]), spent }
  for _ in 0..simplex.max_pivots_per_row * sources.size {
    count = easing.tableau.ingredient_count
    missed = easing.tableau.corner[count..].find_where(slack => slack.high < 0.0) else return easing
    easing.relieve(count + missed)
  }

  fail :beyond_precision
}

// Returns the corner's first rows, with the slacks measured from where the walls first were.
pub fn Easing.point(self, row_count: Size) -> List<Wide> {
  proved require row_count <= @tableau.row_count()

  List.filled_by(row_count, row => @tableau.corner[row].minus(@spent[row]))
}

// Works on the first wall that the corner is outside.
fn Easing.relieve(edit self, row: Size) fails Refusal {
  proved require @tableau.has_slack(row)

  claim @tableau.is_same_size(old @tableau)

  // Climbing out of a miss that's only rounding could trade it for another, and so on without end.
  gap = @tableau.corner[row].negated()
  if gap.high <= min(@unspent(row), @tableau.own_doubts_at(@tableau.corner)[row]) {
    return @spend(row, gap)
  }

  simplex.meet(edit @tableau, row)
  if @tableau.corner[row].high < 0.0 { @give_way(row) }
}

// The row is at its peak, and below 0. Loosens whichever wall can make up the most of that, since
// it has to move least for the size of its terms.
fn Easing.give_way(edit self, row: Size) fails Refusal {
  proved require @tableau.has_slack(row), @tableau.is_checked

  claim @tableau.is_same_size(old @tableau)

  // The row rises at `rate` as `wall` is loosened.
  var wall = row, rate = wide.one, total = @unspent(row)
  for at in @tableau.open_edges() {
    if not @tableau.moves(at, row) { continue }
    (owner, rise) = (@tableau.edges[at].owner, @tableau.edges[at].rates[row].negated())
    gain = rise.high * @unspent(owner)
    if gain > rate.high * @unspent(wall) { (wall, rate) = (owner, rise) }
    total += gain
  }

  gap = @tableau.corner[row].negated()
  if not (gap.high <= total) { fail :empty(conflict(@tableau, row)) }

  needed = gap.over(rate)
  @spend(wall, if needed.high < @unspent(wall) { needed } else { Wide { high: @unspent(wall) } })
}

fn Easing.unspent(self, wall: Size) -> F64 {
  proved require wall < @tableau.row_count()

  max(0.0, @limits[wall] - @spent[wall].high)
}

fn Easing.spend(edit self, wall: Size, amount: Wide) fails Refusal {
  proved require @tableau.has_slack(wall)

  claim @tableau.is_same_size(old @tableau)

  @spent[wall] = @spent[wall].plus(amount)
  @tableau.loosen(wall, amount)
  @tableau.check()
}
