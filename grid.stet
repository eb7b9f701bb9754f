// Splits the stepped ingredients into leaders, which can be rounded one after another, and
// followers, which the equalities then decide. It works out what blend the leaders' amounts make.

import math
import ./chart { Chart }
import ./frame { Vector }
import ./refusal { Refusal }
import ./region { Condition, Region }
import ./step { Span, Step }
import ./survey { max_error, vector_of }
import ./tableau { Tableau, resolution }
import ./wide { Wide }

// `direction` changes this ingredient, and leaves the earlier leaders alone.
pub data Leader { ingredient: Size, step: Step, direction: Vector }

pub type Grid {
  pub readonly leaders: List<Leader>,
  // The directions in which the ingredients with no step can move by themselves.
  pub readonly slides: List<Vector>,
  region: Region,
  spans: List<Span>,
  // Each leader owns a free edge, and each slide is an open one.
  tableau: Tableau,
  peaks: List<F64>,
}

// The chart is of the part of the region that's within the spans.
pub fn Grid.new(region: Region, spans: [Span], chart: Chart) -> Grid fails Refusal {
  var tableau = copy chart.tableau, leaders = List<Leader>()
  peaks = chart.extent.peaks
  for (ingredient, step) in coarsest_first(region) {
    open = tableau.open_edges()
    best =
      tableau.best_edge(ingredient, open, (wall, rate) => rate.abs() * peaks[wall]) else continue

    // It's still a follower if only a stray weight moves it, by no more than rounding.
    edge = tableau.edges[best]
    direction = vector_of(tableau, peaks, edge.rates, peaks[edge.owner])
    leeway = tableau.leeway(chart.extent.center, is_at_corner: false)
    if direction.amounts[ingredient].abs() <= leeway[ingredient] { continue }

    leaders.push(Leader { ingredient, step, direction })
    tableau.pivot(best, ingredient)
    tableau.check()
  }

  slides = tableau.open_edges().map(at => {
    vector_of(tableau, peaks, tableau.edges[at].rates, peaks[tableau.edges[at].owner])
  })

  Grid { leaders, slides, region, spans, tableau, peaks }
}

// This leaves the finest steps to follow, since they're the likeliest to land on a multiple. A
// step's share of each equality says how coarse it is, in a way that no choice of units changes.
fn coarsest_first(region: Region) -> List<(Size, Step)> {
  var stepped = List<(Size, Step)>()
  for ingredient, step in region.steps {
    if step is some(given) { stepped.push((ingredient, given)) }
  }

  var shares = List.filled(region.ingredient_count, 0.0)
  for condition in region.conditions {
    total = stepped.sum(((at, step)) => condition.weights[at].abs() * step.size)
    if condition.low != condition.high or not (0.0 < total < F64.infinity()) { continue }
    for (at, step) in stepped {
      shares[at] += condition.weights[at].abs() * step.size / total
    }
  }

  stepped.sorted_by(((at, step)) => (-shares[at], -step.size))
}

// Takes a point whose leaders are on their steps, and returns its blend if that's weighable. The
// rest is worked out afresh in 32 digits, so that the walk's rounding can't push it off a limit.
pub fn Grid.blend_at(self, point: Vector) -> List<F64>? fails Refusal {
  rows = @rows_at(point)
  leeway = @tableau.leeway(rows, is_at_corner: false)
  for row, peak in @peaks {
    // A wall whose whole range is within rounding rests on a stray weight, which counts in full.
    allowed = if leeway[row] < peak { leeway[row] } else { max_error * peak }
    if @tableau.is_wall[row] and rows[row].high < -allowed { return none }
  }

  var blend = List<F64>(), doubts = List<F64>()
  for at, span in @spans {
    amount = rows[at].high
    if @region.steps[at] is some(step) {
      multiple = step.nearest(min(max(amount, span.low), span.high))
      if (multiple - amount).abs() > leeway[at] { return none }
      blend.push(multiple)
      doubts.push(0.0)
    } else {
      blend.push(amount)
      doubts.push(leeway[at])
    }
  }

  if @region.conditions.all(condition => touches(blend, doubts, condition)) { blend } else { none }
}

fn Grid.rows_at(self, point: Vector) -> List<Wide> {
  var rows = copy @tableau.corner
  for edge in @tableau.edges {
    distance = if edge.owner < @tableau.ingredient_count {
      point.amounts[edge.owner]
    } else if @tableau.is_wall[edge.owner] {
      point.slacks[@tableau.is_wall[..edge.owner].count(is_wall => is_wall)] * @peaks[edge.owner]
    } else {
      continue
    }

    wide.subtract_multiple(edit rows, Wide { high: -distance }, edge.rates)
  }

  rows
}

// Says whether rounding, with that in the amounts themselves, can explain any miss.
fn touches(blend: [F64], doubts: [F64], condition: Condition) -> Bool {
  weights = condition.weights
  terms = math.sum_of_pairs(weights, blend, (weight, amount) => (weight * amount).abs())
  inherited = math.sum_of_pairs(weights, doubts, (weight, doubt) => weight.abs() * doubt)
  condition.miss(blend) <= resolution * (terms + math.dot(weights, blend).abs()) + inherited
}
