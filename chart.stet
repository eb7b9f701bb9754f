// A surveyed region that keeps its tableau, to answer the questions that steps raise.

import ./frame { Frame, Vector }
import ./refusal { Refusal }
import ./region { Region, sole_ingredient, steps_of }
import ./simplex
import ./slack { Slack }
import ./step { Span }
import ./survey { Extent, frame_of, settle }
import ./tableau { Tableau }
import ./touching { rounding_in }

pub type Chart {
  pub readonly tableau: Tableau,
  pub readonly extent: Extent,
  pub readonly tolerance: F64,
}
  claim @extent.fits(@tableau) and @tableau.is_checked

// This refuses the conditions just as `survey` does. The steps only keep it from flattening a part
// that holds several of their multiples.
pub fn Chart.new(region: Region, tolerance: F64) -> Chart fails Refusal {
  claim if succeeds { result.tableau.ingredient_count == region.ingredient_count }

  var tableau = simplex.first_corner(region, tolerance)
  extent = settle(edit tableau, steps_of(region), tolerance)
  Chart { tableau, extent, tolerance }
}

// Charts what these slacks leave of a surveyed region with `count` ingredients, unless that's
// empty.
pub fn Chart.of(count: Size, take slacks: List<Slack>, tolerance: F64) -> Chart? fails Refusal {
  proved require every slack in slacks { slack.fits(count) }

  claim if succeeds and result is some(chart) { chart.tableau.ingredient_count == count }

  var tableau = Tableau.of(count, slacks)
  extent = {
    simplex.find_corner(edit tableau, tolerance)
    settle(edit tableau, [], tolerance)
  } catch reason {
    if reason is :empty(_) { return none }
    fail :beyond_precision
  }

  Chart { tableau, extent, tolerance }
}

// Charts the part of the region in which each stepped amount is in its span, unless that's empty.
pub fn Chart.within(region: Region, spans: [Span], tolerance: F64) -> Chart? fails Refusal {
  proved require spans.size == region.ingredient_count

  claim if succeeds and result is some(chart) {
    chart.tableau.ingredient_count == region.ingredient_count
  }

  part = narrowed(region, spans) catch _ { fail :beyond_precision }
  Chart.new(part, tolerance) catch reason {
    if reason is :empty(_) { return none }
    fail :beyond_precision
  }
}

// The spans come first, so that a pinned amount is exact. They stand in for the stepped
// ingredients' own limits.
fn narrowed(region: Region, spans: [Span]) -> Region {
  proved require spans.size == region.ingredient_count

  claim if succeeds { result.ingredient_count == region.ingredient_count }

  var part = Region.new(region.ingredient_count)
  for at, span in spans {
    step = region.steps[at] else continue
    part.limit(at, span.low, span.high)

    // The multiples of a finer step only differ by rounding.
    if step.size > rounding_in(max(-span.low, span.high)) { part.step(at, step.size) }
  }

  for condition in region.conditions {
    if sole_ingredient(condition) is some(at) and region.steps[at] is not none { continue }
    part.between(condition.weights, condition.low, condition.high)
  }

  part
}

pub fn Chart.frame(self) -> Frame fails Refusal {
  claim if succeeds {
    is_vector_of(result.origin, @tableau) and result.axes.size == @tableau.open_edges().size
  }

  frame_of(@tableau, @extent)
}

pub spec fn is_vector_of(vector: Vector, tableau: Tableau) -> Bool {
  vector.amounts.size == tableau.ingredient_count
    and vector.slacks.size == tableau.is_wall.count_of(true)
}
