// Splits the stepped ingredients into leaders, which can be rounded one after another, and
// followers, which the equalities then decide. It works out what blend the leaders' amounts make.

import math
import ./chart { Chart, is_vector_of }
import ./frame { Frame, Vector, have_same_sizes }
import ./refusal { Refusal }
import ./region { Region, sole_ingredient, steps_of }
import ./slack { slacks_of }
import ./step { Span, Step }
import ./survey { max_misplacement, vector_of }
import ./tableau { Tableau }
import ./touching { allowance, rounding_at, rounding_in }
import ./unstepped { Unstepped }
import ./wide { Wide }

// `direction` changes this ingredient, and leaves the earlier leaders alone.
pub data Leader { ingredient: Size, step: Step, direction: Vector }

pub spec fn Leader.fits(self, point: Vector) -> Bool {
  @ingredient < point.amounts.size and have_same_sizes(@direction, point)
}

pub type Grid {
  pub readonly leaders: List<Leader>,
  // The directions in which the ingredients with no step can move by themselves.
  pub readonly slides: List<Vector>,
  region: Region,
  spans: List<Span>,
  // This is of the part of the region that's within the spans.
  chart: Chart,
  // This is the chart's tableau, pivoted so that each leader owns a free edge, and each slide is an
  // open one.
  pub readonly tableau: Tableau,
  unstepped: Unstepped,
}
  claim @spans.size == @region.ingredient_count and @spans.size == @tableau.ingredient_count
  claim @tableau.is_same_size(@chart.tableau) and @tableau.is_wall == @chart.tableau.is_wall
  claim @unstepped.places.size == @spans.size
  claim every leader in @leaders {
    leader.ingredient < @spans.size and is_vector_of(leader.direction, @tableau)
  }
  claim every slide in @slides { is_vector_of(slide, @tableau) }

// Lays a grid over the part of the region in which each stepped amount is in its span, unless
// that's empty. The region has been surveyed.
pub fn Grid.of(region: Region, spans: [Span], tolerance: F64) -> Grid? fails Refusal {
  proved require spans.size == region.ingredient_count

  claim if succeeds and result is some(grid) {
    grid.tableau.ingredient_count == region.ingredient_count
  }

  part = narrowed(region, spans) catch _ { fail :beyond_precision }
  chart = try Chart.of(part.ingredient_count, slacks_of(part), steps_of(part), tolerance)

  var tableau = copy chart.tableau, leaders = List<Leader>()
  peaks = chart.extent.peaks
  for (ingredient, step) in coarsest_first(region) {
    best = longest_edge(tableau, peaks, ingredient) else continue

    // It's still a follower if only a stray weight moves it, by no more than rounding.
    edge = tableau.edges[best]
    direction = vector_of(tableau, peaks, edge.rates, peaks[edge.owner])
    leeway = tableau.leeway(chart.extent.center, is_at_corner: false)
    if direction.amounts[ingredient].abs() <= leeway[ingredient] { continue }

    leaders.push(Leader { ingredient, step, direction })
    tableau.pivot(best, ingredient)
    tableau.check()
  }

  slides = tableau.open_edges().map(at => {
    vector_of(tableau, peaks, tableau.edges[at].rates, peaks[tableau.edges[at].owner])
  })

  Grid { leaders, slides, region, spans, chart, tableau, unstepped: Unstepped.new(region) }
}

// The spans come first, so that a pinned amount is exact. They stand in for the stepped
// ingredients' own limits.
fn narrowed(region: Region, spans: [Span]) -> Region {
  proved require spans.size == region.ingredient_count

  claim if succeeds { result.ingredient_count == region.ingredient_count }

  var part = Region.new(region.ingredient_count)
  for at, span in spans {
    step = region.steps[at] else continue
    part.limit(at, span.low, span.high)

    // The multiples of a finer step only differ by rounding.
    if step.size > rounding_in(max(-span.low, span.high)) { part.step(at, step.size) }
  }

  for condition in region.conditions {
    if sole_ingredient(condition) is some(at) and region.steps[at] is not none { continue }
    part.between(condition.weights, condition.low, condition.high)
  }

  part
}

// Returns the open edge that moves an ingredient furthest while it crosses the region, if any does.
fn longest_edge(tableau: Tableau, peaks: [F64], ingredient: Size) -> Size? fails Refusal {
  proved require peaks.size == tableau.row_count(), ingredient < tableau.ingredient_count

  claim if succeeds and result is some(edge) { edge < tableau.edges.size }

  longest = try tableau.open_edges().max_by(at => {
    tableau.edges[at].rates[ingredient].high.abs() * peaks[tableau.edges[at].owner]
  })

  if tableau.moves(longest, ingredient) { longest } else { none }
}

// This leaves the finest steps to follow, since they're the likeliest to land on a multiple. A
// step's share of each equality says how coarse it is, in a way that no choice of units changes.
fn coarsest_first(region: Region) -> List<(Size, Step)> {
  claim every pair in result { pair.0 < region.ingredient_count }

  stepped = steps_of(region)
  var shares = List.filled(region.ingredient_count, 0.0)
  for condition in region.conditions {
    total = stepped.sum(((at, step)) => condition.weights[at].abs() * step.size)
    if condition.low != condition.high or not (0.0 < total < F64.infinity()) { continue }
    for (at, step) in stepped {
      shares[at] += condition.weights[at].abs() * step.size / total
    }
  }

  stepped.sorted_by(((at, step)) => (-shares[at], -step.size))
}

// Returns the frame of the part of the region that the grid is over.
pub fn Grid.frame(self) -> Frame fails Refusal {
  claim if succeeds { is_vector_of(result.origin, @tableau) }

  @chart.frame()
}

// Says whether the stepped amounts settle the whole blend.
pub fn Grid.is_settled(self) -> Bool { @slides.is_empty() }

// Takes a point whose leaders are on their steps, and returns its blend if that's weighable. The
// rest is worked out afresh in 32 digits, so that the walk's rounding can't push it off a limit.
pub fn Grid.blend_at(self, point: Vector) -> List<F64>? fails Refusal {
  proved require is_vector_of(point, @tableau)

  claim if succeeds and result is some(blend) { blend.size == point.amounts.size }

  rows = @rows_at(point)
  leeway = @tableau.leeway(rows, is_at_corner: false)
  if not @is_within_walls(rows, leeway) { return none }

  blend = try @put_on_steps(rows, leeway)
  match @fit_of(blend, leeway) {
    :missed => none
    // The amounts with no step were worked out before the followers were put on their steps.
    :strained if @unstepped.count > 0 and @is_settled() => {
      @unstepped.complete(blend, @chart.tolerance)
    }
    :strained | :sound => blend
  }
}

fn Grid.rows_at(self, point: Vector) -> List<Wide> {
  proved require is_vector_of(point, @tableau)

  claim result.size == @tableau.row_count()

  var rows = copy @tableau.corner
  for edge in @tableau.edges {
    distance = if edge.owner < @tableau.ingredient_count {
      point.amounts[edge.owner]
    } else if @tableau.is_wall[edge.owner] {
      point.slacks[@tableau.is_wall[..edge.owner].count(is_wall => is_wall)]
        * @chart.extent.peaks[edge.owner]
    } else {
      continue
    }

    wide.subtract_multiple(edit rows, Wide { high: -distance }, edge.rates)
  }

  rows
}

fn Grid.is_within_walls(self, rows: [Wide], leeway: [F64]) -> Bool {
  proved require rows.size == @tableau.row_count(), leeway.size == rows.size

  for row, peak in @chart.extent.peaks {
    // A wall whose whole range is within rounding rests on a stray weight, which counts in full.
    allowed = if leeway[row] < peak { leeway[row] } else { max_misplacement * peak }
    if @tableau.is_wall[row] and rows[row].high < -allowed { return false }
  }

  true
}

// Returns the amounts with each follower on its nearest multiple, unless that's past its leeway.
fn Grid.put_on_steps(self, rows: [Wide], leeway: [F64]) -> List<F64>? {
  proved require rows.size == @tableau.row_count(), leeway.size == rows.size

  claim if result is some(blend) { blend.size == @spans.size }

  var blend = List<F64>()
  for at, span in @spans {
    amount = rows[at].high
    if @region.steps[at] is some(step) {
      multiple = step.nearest(min(max(amount, span.low), span.high))
      if (multiple - amount).abs() > leeway[at] { return none }
      blend.push(multiple)
    } else {
      blend.push(amount)
    }
  }

  blend
}

// How well a blend meets the caller's own conditions.
type Fit =
  // It misses none by more than the allowance.
  | sound
  // It misses one by more, but rounding and the leeway in the amounts with no step explain that.
  | strained
  | missed

fn Grid.fit_of(self, blend: [F64], leeway: [F64]) -> Fit {
  proved require blend.size == @spans.size, leeway.size == @tableau.row_count()

  // An amount that's on its step is exact.
  loose = List.filled_by(blend.size, at => if @region.steps[at] is none { leeway[at] } else { 0.0 })

  var fit: Fit = :sound
  for condition in @region.conditions {
    (miss, rounding) = (condition.miss(blend), rounding_at(condition, blend))
    inherited = math.sum_of_pairs(condition.weights, loose, (weight, move) => weight.abs() * move)
    if not (miss <= rounding + inherited) { return :missed }
    if miss > allowance(rounding, @chart.tolerance) { fit = :strained }
  }

  fit
}
