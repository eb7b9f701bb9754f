// A surveyed region that keeps its tableau, to answer the questions that steps raise.

import ./frame { Frame, Vector }
import ./refusal { Refusal }
import ./simplex
import ./slack { Slack }
import ./step { Step }
import ./survey { Extent, frame_of, settle }
import ./tableau { Tableau }

pub type Chart {
  pub readonly tableau: Tableau,
  pub readonly extent: Extent,
  pub readonly tolerance: F64,
}
  claim @extent.fits(@tableau) and @tableau.is_checked

// Charts what these slacks leave of a surveyed region with `count` ingredients, unless that's
// empty. The steps only keep it from flattening a part that holds several of their multiples.
pub fn Chart.of(
  count: Size,
  take slacks: List<Slack>,
  steps: [(Size, Step)],
  tolerance: F64,
) -> Chart? fails Refusal {
  proved require every slack in slacks { slack.fits(count) }
  proved require every pair in steps { pair.0 < count }

  claim if succeeds and result is some(chart) { chart.tableau.ingredient_count == count }

  var tableau = Tableau.of_slacks(count, slacks)
  extent = {
    simplex.find_corner(edit tableau, tolerance)
    settle(edit tableau, steps, tolerance)
  } catch reason {
    if reason is :empty(_) { return none }
    fail :beyond_precision
  }

  Chart { tableau, extent, tolerance }
}

pub fn Chart.frame(self) -> Frame fails Refusal {
  claim if succeeds {
    is_vector_of(result.origin, @tableau) and result.axes.size == @tableau.open_edges().size
  }

  frame_of(@tableau, @extent)
}

pub spec fn is_vector_of(vector: Vector, tableau: Tableau) -> Bool {
  vector.amounts.size == tableau.ingredient_count
    and vector.slacks.size == tableau.is_wall.count_of(true)
}
