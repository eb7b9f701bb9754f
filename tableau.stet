// A simplex tableau, kept as one corner of the region and the edges that leave it.
//
// Every vector here has a row for each ingredient's amount, and then a row for each slack.
//
// This file builds a tableau and pivots it. Its parts repair its drift, estimate its uncertainty
// and move its walls. What its numbers mean for the region is decided elsewhere: reconcile.stet
// forgives misses, flattening.stet finds the walls that have no room, and evidence.stet confirms a
// verdict.

part drift, uncertainty, walls

import ./refusal { Refusal }
import ./region { Region }
import ./slack { Slack, slacks_of }
import ./wide { Wide }

// A direction that raises the row `owner` by 1, and leaves the other edges' owners alone. The edge
// is free if its owner is an amount, open if that's a wall, and otherwise locked.
pub data Edge { owner: Size, rates: List<Wide> }

pub type Tableau {
  pub readonly ingredient_count: Size,
  // Each edge's owner is 0 at this point.
  pub readonly corner: List<Wide>,
  pub readonly edges: List<Edge>,
  // A wall is a row that can't be negative, and isn't known to be 0 all through the region.
  pub readonly is_wall: List<Bool>,
  // Nothing has drifted from the caller's numbers. A pivot puts that in doubt, since a single one
  // can use up all of our digits, so `check` has to come between a pivot and any verdict.
  pub readonly is_checked: Bool = true,
  pub readonly slacks: List<Slack>,
  // For each flattened wall, the conditions that together leave it no room.
  pub readonly squeezed_by: Map<Size, List<Size>> = Map(),
}
  claim @corner.size == @ingredient_count + @slacks.size and @is_wall.size == @corner.size
  claim @edges.size == @ingredient_count
  claim every edge in @edges {
    edge.rates.size == @corner.size and edge.owner < @corner.size
  }
  claim every row in 0..@ingredient_count { not @is_wall[row] }
  claim every slack in @slacks { slack.fits(@ingredient_count) }

pub spec fn Tableau.has_slack(self, row: Int) -> Bool { @ingredient_count <= row < @corner.size }

pub spec fn Tableau.has_edges(self, edges: [Size]) -> Bool {
  every edge in edges { edge < @edges.size }
}

pub spec fn Tableau.is_same_size(self, other: Tableau) -> Bool {
  @ingredient_count == other.ingredient_count and @corner.size == other.corner.size
}

// Starts at the origin, with a free edge for each ingredient.
pub fn Tableau.new(region: Region) -> Tableau {
  claim result.ingredient_count == region.ingredient_count and result.is_checked

  Tableau.of_slacks(region.ingredient_count, slacks_of(region))
}

// `count` is the number of ingredients.
pub fn Tableau.of_slacks(count: Size, take slacks: List<Slack>) -> Tableau {
  proved require every slack in slacks { slack.fits(count) }

  claim result.ingredient_count == count and result.is_checked

  is_wall = List.filled(count, false) + slacks.map(slack => not slack.is_equality)
  (corner, edges) = (origin(count, slacks), edges_from_origin(count, slacks))
  Tableau { ingredient_count: count, corner, edges, is_wall, slacks }
}

fn origin(count: Size, slacks: [Slack]) -> List<Wide> {
  claim result.size == count + slacks.size

  List.filled(count, wide.zero) + slacks.map(slack => slack.at_origin())
}

fn edges_from_origin(count: Size, slacks: [Slack]) -> List<Edge> {
  proved require every slack in slacks { slack.fits(count) }

  claim result.size == count
  claim every edge in result {
    edge.rates.size == count + slacks.size and edge.owner < count
  }

  zeros = List.filled(count, wide.zero) + slacks.map(_ => wide.zero)
  var edges = List.filled_by(count, owner => Edge { owner, rates: zeros })
  for edit edge in edges { edge.rates[edge.owner] = wide.one }
  for at, slack in slacks {
    for (ingredient, weight) in slack.terms {
      edges[ingredient].rates[count + at] = Wide { high: weight }
    }
  }

  edges
}

pub fn Tableau.row_count(self) -> Size { @corner.size }

pub fn Tableau.is_equality(self, row: Size) -> Bool {
  proved require row < @row_count()

  row >= @ingredient_count and @slack(row).is_equality
}

pub fn Tableau.free_edges(self) -> List<Size> { @edges_where(owner => owner < @ingredient_count) }

pub fn Tableau.open_edges(self) -> List<Size> { @edges_where(owner => @is_wall[owner]) }

// Returns the edges that aren't free, which are the open ones and the locked ones.
pub fn Tableau.slack_edges(self) -> List<Size> { @edges_where(owner => owner >= @ingredient_count) }

fn Tableau.edges_where(self, is_wanted: fn(Size) -> Bool) -> List<Size> {
  claim every edge in result { edge < @edges.size and is_wanted(@edges[edge].owner) }

  var found = List<Size>()
  for at, edge in @edges {
    if is_wanted(edge.owner) { found.push(at) }
  }

  found
}

pub fn Tableau.slack(self, row: Size) -> read Slack {
  proved require @has_slack(row)

  @slacks[row - @ingredient_count]
}

// Moves along an edge to where `row` is 0, and makes that row the edge's owner.
pub fn Tableau.pivot(edit self, edge: Size, row: Size) fails Refusal {
  proved require edge < @edges.size, row < @row_count()

  claim @is_same_size(old self)
  claim if succeeds { not @is_checked }

  rate = @edges[edge].rates[row]
  var rates = @edges[edge].rates.map(each_rate => each_rate.over(rate))
  rates[row] = wide.one

  // An overflow or an underflow would give the region another shape, so neither may pass.
  var smallest = 1.0
  for at, before in @edges[edge].rates {
    if before.high != 0.0 { smallest = min(smallest, rates[at].high.abs()) }
  }

  if not (smallest > 0.0) { fail :beyond_precision }

  @is_checked = false
  distance = @corner[row]
  wide.subtract_multiple(edit @corner, distance, rates)
  for edit other in @edges {
    factor = other.rates[row]
    if factor.high == 0.0 { continue }
    may_underflow = not (factor.high.abs() * smallest >= F64.smallest_normal())
    if may_underflow and loses_a_rate(other.rates, factor, rates) { fail :beyond_precision }
    wide.subtract_multiple(edit other.rates, factor, rates)
    if not is_finite(other.rates) { fail :beyond_precision }
  }

  if not is_finite(@corner) { fail :beyond_precision }
  @edges[edge] = Edge { owner: row, rates }
}

// Says whether some product of `factor` and `rates` underflows, with nothing larger to be added to.
fn loses_a_rate(vector: [Wide], factor: Wide, rates: [Wide]) -> Bool {
  proved require vector.size == rates.size

  for at, rate in rates {
    size = (factor.high * rate.high).abs() + vector[at].high.abs()
    if rate.high != 0.0 and not (size >= F64.smallest_normal()) { return true }
  }

  false
}

fn is_finite(vector: [Wide]) -> Bool { vector.all(value => value.high.is_finite()) }

// Returns the edge among these that moves the row and has the highest score, if any moves it. A
// score comes from the edge's owner and the row's rate.
pub fn Tableau.best_edge(self, row: Size, among: [Size], score: fn(Size, F64) -> F64) -> Size?
    fails Refusal {
  proved require row < @row_count(), @has_edges(among)

  claim if succeeds and result is some(best) { best < @edges.size }

  for edge in among.sorted_by(at => -score(@edges[at].owner, @edges[at].rates[row].high)) {
    if @moves(edge, row) { return edge }
  }

  none
}

// Locks one edge for each equality, except for those that the earlier ones already decide.
pub fn Tableau.remove_equalities(edit self) fails Refusal {
  proved require @is_checked

  claim @is_same_size(old self)
  claim if succeeds { @is_checked }

  for row in 0..@row_count() {
    if not @is_equality(row) { continue }
    steepest = @best_edge(row, @free_edges(), (_, rate) => rate.abs())
    if steepest is some(edge) { @pivot(edge, row) }
    @check()
  }
}

// Returns how far a point is outside a row's side of its condition.
pub fn Tableau.miss(self, point: [Wide], row: Size) -> F64 {
  proved require point.size == @row_count(), @has_slack(row)

  if @slack(row).is_equality { point[row].high.abs() } else { -point[row].high }
}
