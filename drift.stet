// Finds and repairs drift, which is how far the pivots have taken a row from the value that the
// amounts give it.

part of tableau

// Each refinement wins back some 20 digits, so these cover the whole range of the floats.
const max_refinements = 30

// Compares the corner and every edge with the caller's numbers, and mends them if they've drifted.
pub fn Tableau.check(edit self) fails Refusal {
  claim @is_same_size(old self)
  claim if succeeds { @is_checked }
  claim if succeeds and not (old @is_checked) { Tableau.has_any_drift returned false }

  if not @is_checked and @has_any_drift() { @rebuild() }
  @is_checked = true
}

// Says whether the corner and this one edge can be trusted. That's all that a step along the edge
// needs, and it costs far less than `check`.
pub fn Tableau.can_follow(self, edge: Size) -> Bool {
  proved require edge < @edges.size

  if @is_checked { return true }
  not @has_drifted(@corner, is_point: true)
    and not @has_drifted(@edges[edge].rates, is_point: false)
}

// Returns how much of the row's drift is more than rounding. It's only large if a pivot on a tiny
// rate has used up all of our digits.
pub fn Tableau.excess_drift(self, vector: [Wide], row: Size, is_point: Bool) -> F64 {
  proved require vector.size == @row_count(), @has_slack(row)

  @slack(row).excess_drift(vector, row, is_point)
}

fn Tableau.has_drifted(self, vector: [Wide], is_point: Bool) -> Bool {
  proved require vector.size == @row_count()

  for row in @ingredient_count..@row_count() {
    if @excess_drift(vector, row, is_point) > 0.0 { return true }
  }

  false
}

fn Tableau.has_any_drift(self) -> Bool {
  @has_drifted(@corner, is_point: true)
    or @edges.any(edge => @has_drifted(edge.rates, is_point: false))
}

// Works out the same corner afresh, so that the route that led to it leaves no trace. Its own
// pivots can lose digits too. Repeating them on their result then only has those errors to remove.
fn Tableau.rebuild(edit self) fails Refusal {
  claim @is_same_size(old self)
  claim if succeeds { Tableau.has_any_drift returned false }

  owners = @edges.map(edge => edge.owner)
  @corner = origin(@ingredient_count, @slacks)
  @edges = edges_from_origin(@ingredient_count, @slacks)
  for at, owner in owners {
    steepest = @edges[at..].find_max_by(edge => edge.rates[owner].high.abs())
      else panic("there is an edge for each owner")
    @edges.swap(at, at + steepest)
    _ = @try_pivot(at, owner)
  }

  for _ in 0..max_refinements {
    if @refine(owners) and not @has_any_drift() { return }
  }

  fail :beyond_precision
}

// Works out the slacks from the amounts, and pivots each edge on its owner again. Returns false if
// some edge didn't move its owner.
fn Tableau.refine(edit self, owners: [Size]) -> Bool fails Refusal {
  proved require owners.size == @edges.size, every owner in owners { owner < @row_count() }

  claim @is_same_size(old self)

  work_out_slacks(edit @corner, @slacks, is_point: true)
  for edit edge in @edges { work_out_slacks(edit edge.rates, @slacks, is_point: false) }

  (corner, edges) = (copy @corner, copy @edges)
  var is_complete = true
  for at, owner in owners {
    if not @try_pivot(at, owner) { is_complete = false }
  }

  // An amount that should be 0 would otherwise shrink in each round, and never get there.
  count = @ingredient_count
  wide.clear_specks(edit @corner[..count], corner[..count])
  for at, edit edge in @edges {
    wide.clear_specks(edit edge.rates[..count], edges[at].rates[..count])
  }

  is_complete
}

fn Tableau.try_pivot(edit self, edge: Size, row: Size) -> Bool fails Refusal {
  proved require edge < @edges.size, row < @row_count()

  claim @is_same_size(old self)

  if @edges[edge].rates[row].high == 0.0 { return false }
  @pivot(edge, row)
  true
}

fn work_out_slacks(edit vector: [Wide], slacks: [Slack], is_point: Bool) {
  proved require slacks.size <= vector.size, every slack in slacks { slack.fits(vector.size) }

  first = vector.size - slacks.size
  for at, slack in slacks {
    var sum = if is_point { slack.at_origin() } else { wide.zero }
    for (ingredient, weight) in slack.terms {
      sum = sum.plus(vector[ingredient].times(Wide { high: weight }))
    }

    vector[first + at] = sum
  }
}
