// Estimates how uncertain a tableau's numbers are. These are all of the sizes that the solver uses.
// Each is in the units of its row, except for blur.
//
//   size          what it is                                  what it decides
//   rounding      what the caller's numbers leave uncertain   whether a point touches a limit
//                 in a row's own terms (touching.stet)
//   drift         how far our pivots have taken a row from    nothing by itself
//                 the value that the amounts give it
//   excess drift  the drift that's more than the rounding     when to rebuild (drift.stet)
//   own doubt     the rounding, and twice the drift           the most that a miss can be forgiven
//   allowance     the own doubt, up to half the tolerance     whether such a miss is harmless too
//   blur          the own doubt in an edge's owner, as a      how far that edge is trusted
//                 share of the edge
//   doubt         the own doubt, and that of the edges'       whether a value or a rate is really 0
//                 owners, as far as their blur lets it pass
//   play          how far a row could really move along the   nothing by itself
//                 locked edges, whose owners are held at 0
//   leeway        the doubt with no regard to blur, and the   how far from a limit or a multiple a
//                 play                                        worked-out value could be by rounding

part of tableau

// An edge with more blur than this passes on only a share of its owner's doubt. All of it could
// slide the corner across the region, and real walls would then be taken for rounding.
const slight_blur = 1e-9

// On an edge with more blur than this, rounding could explain even a real rate, so rates are taken
// as they stand. Otherwise a climb would stop short of its peak, and flatten a solid region.
const heavy_blur = 1e-2

// Returns each row's own doubt at a point.
pub fn Tableau.own_doubts_at(self, point: [Wide]) -> List<F64> {
  proved require point.size == @row_count()

  claim result.size == @row_count()

  @own_doubts(point, is_point: true)
}

fn Tableau.own_doubts(self, vector: [Wide], is_point: Bool) -> List<F64> {
  proved require vector.size == @row_count()

  claim result.size == vector.size

  var doubts = List.filled(@ingredient_count, 0.0)
  for at, slack in @slacks {
    doubts.push(slack.own_doubt(vector, @ingredient_count + at, is_point))
  }

  doubts
}

// Returns each row's own doubt, plus that of the conditions which fix the vector, as it's passed on
// along their edges. No choice of units changes the verdict.
pub fn Tableau.doubts(self, vector: [Wide], is_point: Bool) -> List<F64> fails Refusal {
  proved require vector.size == @row_count()

  claim if succeeds { result.size == vector.size }

  @doubts_passed_by(vector, is_point, edge => min(1.0, slight_blur / @blur(@edges[edge])))
}

// `share` says how much of its owner's doubt each edge passes on.
fn Tableau.doubts_passed_by(
  self,
  vector: [Wide],
  is_point: Bool,
  share: fn(Size) -> F64,
) -> List<F64> fails Refusal {
  proved require vector.size == @row_count()

  claim if succeeds { result.size == vector.size }

  own_doubts = @own_doubts(vector, is_point)
  var doubts = copy own_doubts
  for at, edge in @edges {
    if own_doubts[edge.owner] == 0.0 { continue }
    inherited = own_doubts[edge.owner] * share(at)
    for row, rate in edge.rates { doubts[row] += inherited * rate.high.abs() }
  }

  if not doubts.all(doubt => doubt.is_finite()) { fail :beyond_precision }
  doubts
}

// Returns the fraction of itself by which rounding in its owner's terms could change an edge.
// That's large where two nearly parallel walls meet, since one's edge has to run a long way beside
// the other.
fn Tableau.blur(self, edge: Edge) -> F64 {
  proved require edge.owner < @row_count(), edge.rates.size == @row_count()

  if edge.owner < @ingredient_count { return 0.0 }
  @slack(edge.owner).own_doubt(edge.rates, edge.owner, is_point: false)
}

// Returns how far each row could move along the edges that are locked.
fn Tableau.plays(self) -> List<F64> {
  claim result.size == @row_count()

  var plays = List.filled(@row_count(), 0.0)
  for edge in @edges {
    if edge.owner < @ingredient_count { continue }
    play = @slack(edge.owner).play
    if play == 0.0 { continue }
    for row, rate in edge.rates { plays[row] += play * rate.high.abs() }
  }

  plays
}

// Returns the furthest that each row of a point could be moved by rounding in the caller's numbers,
// and by the room that was flattened as rounding. The walls that own edges only hold a point in
// place if it's at their corner.
pub fn Tableau.leeway(self, point: [Wide], is_at_corner: Bool) -> List<F64> fails Refusal {
  proved require point.size == @row_count()

  claim if succeeds { result.size == point.size }

  doubts = @doubts_passed_by(point, true, edge => {
    if is_at_corner or not @is_wall[@edges[edge].owner] { 1.0 } else { 0.0 }
  })

  plays = @plays()
  List.filled_by(doubts.size, row => doubts[row] + plays[row])
}

// Returns the corner, with 0 for each value that rounding in the caller's numbers could explain.
pub fn Tableau.firm_corner(self) -> List<F64> fails Refusal {
  claim if succeeds { result.size == @row_count() }

  @firm(@corner, is_point: true)
}

// Returns an edge's rates, with 0 for each that rounding in the caller's numbers could explain.
pub fn Tableau.firm_rates(self, edge: Size) -> List<F64> fails Refusal {
  proved require edge < @edges.size

  @firm(@edges[edge].rates, is_point: false)
}

fn Tableau.firm(self, vector: [Wide], is_point: Bool) -> List<F64> fails Refusal {
  proved require vector.size == @row_count()

  claim if succeeds { result.size == vector.size }

  doubts = @doubts(vector, is_point)
  List.filled_by(vector.size, row => {
    if vector[row].high.abs() > doubts[row] { vector[row].high } else { 0.0 }
  })
}

pub fn Tableau.moves(self, edge: Size, row: Size) -> Bool fails Refusal {
  proved require edge < @edges.size, row < @row_count()

  @edges[edge].rates[row].high != 0.0
    and (@firm_rates(edge)[row] != 0.0 or @blur(@edges[edge]) > heavy_blur)
}

// Returns the edges among these on which the row changes by more than rounding.
pub fn Tableau.edges_that_move(self, row: Size, among: [Size]) -> List<Size> fails Refusal {
  proved require row < @row_count(), @has_edges(among)

  claim if succeeds {
    every edge in result { among.has(edge) }
  }

  among.filter(edge => @moves(edge, row))
}
