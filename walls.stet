// The ways to move a tableau's limits, and to lock or unlock its edges. Other modules decide when.

part of tableau

// Holds a wall at its peak from now on, by locking these open edges. `conditions` are those that
// together leave it no room.
pub fn Tableau.hold_wall(edit self, row: Size, edges: [Size], conditions: [Size]) {
  proved require @has_slack(row)
  proved require every edge in edges { edge < @edges.size and @has_slack(@edges[edge].owner) }

  claim @is_same_size(old self) and @is_checked == old @is_checked

  room = max(0.0, @corner[row].high) + @plays()[row]
  for edge in edges {
    owner = @edges[edge].owner
    @is_wall[owner] = false
    @squeezed_by[owner] = conditions
    @slacks[owner - @ingredient_count].play = room / @edges[edge].rates[row].high.abs()
  }

  @is_wall[row] = false
}

// Lets a row that's no wall own a locked edge in place of its present owner, and stay at 0.
pub fn Tableau.take_over(edit self, edge: Size, row: Size) fails Refusal {
  proved require edge < @edges.size, @has_slack(row)

  claim @is_same_size(old self) and @is_wall == old @is_wall
  claim if succeeds { @is_checked }

  @slacks[row - @ingredient_count].play = @plays()[row] + @corner[row].high.abs()
  @pivot(edge, row)
  @check()
}

// Moves a row's limit so that its slack grows by this much. If it owns an edge, the corner follows.
pub fn Tableau.loosen(edit self, row: Size, amount: Wide) fails Refusal {
  proved require @has_slack(row)

  claim @is_same_size(old self)

  edit slack = @slacks[row - @ingredient_count]
  slack.offset = slack.offset.plus(amount)
  @corner[row] = @corner[row].plus(amount)
  if @edges.first_where(edge => edge.owner == row) is some(edge) {
    wide.subtract_multiple(edit @corner, amount, edge.rates)
  }

  if not is_finite(@corner) { fail :beyond_precision }
  @is_checked = false
}

// Moves the limits just far enough for the region to hold a point, whose slacks are measured from
// where they are now. Each wall moves by at least its spare. Every wall that was flattened is
// restored, so the corner may be outside some.
pub fn Tableau.pass_through(edit self, point: [Wide], spares: [F64]) fails Refusal {
  proved require point.size == @row_count(), spares.size == @row_count()

  claim @is_same_size(old self)
  claim if succeeds { @is_checked }

  for row in @ingredient_count..@row_count() {
    if @is_equality(row) {
      if not @edges.any(edge => edge.owner == row) { continue }
      @loosen(row, point[row].negated())
      @slacks[row - @ingredient_count].play = point[row].high.abs()
      continue
    }

    spare = Wide { high: spares[row] }
    @loosen(row, if spare.is_below(point[row].negated()) { point[row].negated() } else { spare })
    @is_wall[row] = true
  }

  @squeezed_by = Map()
  @check()
}

// Returns this corner with no edges locked and every slack a wall. Each equality gets a second row
// at the end, which faces the other way. For each row, it also returns the one that it came from.
pub fn Tableau.unlocked(self) -> (Tableau, List<Size>) {
  claim result.0.ingredient_count == @ingredient_count and result.0.is_checked == @is_checked
  claim result.1.size == result.0.row_count() >= @row_count()
  claim every row in result.1 { row < @row_count() }

  rows = List<Size>.filled_by(@row_count(), row => row)
  turned = rows.filter(row => @is_equality(row))
  slacks = @slacks + turned.map(row => @slack(row).negated())
  corner = @corner + turned.map(row => @corner[row].negated())
  edges = @edges.map(edge => {
    Edge { owner: edge.owner, rates: edge.rates + turned.map(row => edge.rates[row].negated()) }
  })

  is_wall = List.filled(@ingredient_count, false) + slacks.map(_ => true)
  walls = slacks.map(slack => Slack { ..slack, is_equality: false })
  (ingredient_count, is_checked) = (@ingredient_count, @is_checked)
  (Tableau { ingredient_count, corner, edges, is_wall, is_checked, slacks: walls }, rows + turned)
}
