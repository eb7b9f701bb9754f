// Finds a region's true dimension and a point well inside it, by maximizing each slack in turn.

import ./evidence { is_outside }
import ./flattening { firm_peak, flatten }
import ./frame { Frame, Vector }
import ./refusal { Refusal }
import ./region { Region }
import ./simplex
import ./step { Step }
import ./tableau { Tableau }
import ./touching
import ./wide { Wide }

// No number of samples would show a wall that's out of place by this share of its range.
pub const max_misplacement = 1e-6

// `center` is the mean of the corners where the slacks peak, so it's at least a fixed share of each
// peak away from that wall. `peaks` is 0 for a row that isn't a wall.
pub data Extent { center: List<Wide>, peaks: List<F64> }

pub spec fn Extent.fits(self, tableau: Tableau) -> Bool {
  @center.size == tableau.row_count() and @peaks.size == tableau.row_count()
}

// Returns a frame for the region, which has no axes if the region is a single point.
pub fn survey(region: Region, tolerance: F64) -> Frame fails Refusal {
  claim terminates
  claim if succeeds { result.origin.amounts.size == region.ingredient_count }
  claim if succeeds {
    every slack in result.origin.slacks { slack > 0.0 }
  }

  var tableau = simplex.first_corner(region, tolerance)
  extent = settle(edit tableau, [], tolerance)
  frame_of(tableau, extent)
}

// Flattens the walls that have no room, and measures the rest. Room for another multiple of one of
// these ingredients' steps is never taken for rounding.
pub fn settle(edit tableau: Tableau, steps: [(Size, Step)], tolerance: F64) -> Extent
    fails Refusal {
  proved require tableau.is_checked
  proved require every pair in steps { pair.0 < tableau.ingredient_count }

  claim tableau.is_same_size(old tableau)
  claim if succeeds { result.fits(tableau) and tableau.is_checked }

  // Inequalities can hide an equality. Finding one changes the edges, so the measuring starts over.
  loop {
    decreases tableau.open_edges().size

    dimension = tableau.open_edges().size
    var extent = measure(edit tableau, steps, tolerance)
    if tableau.open_edges().size >= dimension {
      choose_sharp_locks(edit tableau, edit extent, tolerance)
      choose_narrow_edges(edit tableau, extent.peaks)
      check_walls(tableau, extent)
      return extent
    }
  }
}

fn measure(edit tableau: Tableau, steps: [(Size, Step)], tolerance: F64) -> Extent fails Refusal {
  proved require tableau.is_checked
  proved require every pair in steps { pair.0 < tableau.ingredient_count }

  claim tableau.is_same_size(old tableau)
  claim if succeeds { result.fits(tableau) and tableau.is_checked }

  var center = copy tableau.corner, peaks = List.filled(tableau.row_count(), 0.0), corners = 0.0
  for row in 0..tableau.row_count() {
    if not tableau.is_wall[row] { continue }

    simplex.maximize(edit tableau, row)
    peak = firm_peak(tableau, row, steps)
    if peak <= 0.0 {
      if is_outside(tableau, tolerance) { fail :beyond_precision }
      flatten(edit tableau, row)
      continue
    }

    peaks[row] = peak
    corners += 1.0
    for at, edit mean in center {
      mean = mean.plus(tableau.corner[at].minus(mean).over(Wide { high: corners }))
    }
  }

  Extent { center, peaks }
}

// A condition that the others decide should stay put all through the region, but it strays if it
// magnifies their rounding. It then takes the place of the one that it magnifies most, which is
// left to stray by far less.
fn choose_sharp_locks(edit tableau: Tableau, edit extent: Extent, tolerance: F64) fails Refusal {
  proved require extent.fits(tableau), tableau.is_checked

  claim tableau.is_same_size(old tableau) and extent.fits(tableau)
  claim if succeeds { tableau.is_checked }

  allowances = touching.allowances(tableau.own_doubts_at(extent.center), tolerance)
  for _ in 0..simplex.max_pivots_per_row * tableau.row_count() + 1 {
    (edge, row) = blunt_lock(tableau, extent, allowances) else return
    tableau.take_over(edge, row)
    distance = extent.center[row]
    wide.subtract_multiple(edit extent.center, distance, tableau.edges[edge].rates)
  }

  fail :beyond_precision
}

// Returns a locked edge, and a row that strays too far and would be over twice as sharp a lock.
fn blunt_lock(tableau: Tableau, extent: Extent, allowances: [F64]) -> (Size, Size)? {
  proved require extent.fits(tableau), allowances.size == tableau.row_count()

  claim if result is some((edge, row)) { edge < tableau.edges.size and tableau.has_slack(row) }

  for row in tableau.ingredient_count..tableau.row_count() {
    if tableau.is_wall[row] { continue }

    var miss = tableau.miss(extent.center, row), bluntest: Size? = none
    var most = 2.0 * allowances[row]
    for at, edge in tableau.edges {
      rate = edge.rates[row].high.abs()
      if tableau.is_wall[edge.owner] {
        miss += rate * extent.peaks[edge.owner]
      } else if rate * allowances[edge.owner] > most {
        (bluntest, most) = (at, rate * allowances[edge.owner])
      }
    }

    if allowances[row] < miss <= most and bluntest is some(edge) { return (edge, row) }
  }

  none
}

// Pivots until no edge crosses another wall's whole range more than twice while it crosses its
// owner's. The edges then lie along the region, however thin or slanted that is, and so lose
// nothing when they're rounded to floats. Each pivot halves the volume that they span.
fn choose_narrow_edges(edit tableau: Tableau, peaks: [F64]) fails Refusal {
  proved require peaks.size == tableau.row_count(), tableau.is_checked

  claim tableau.is_same_size(old tableau)
  claim if succeeds { tableau.is_checked }

  for _ in 0..simplex.max_pivots_per_row * tableau.row_count() + 1 {
    (edge, row) = overshoot(tableau, peaks) else return
    tableau.pivot(edge, row)
    tableau.check()
  }

  fail :beyond_precision
}

fn overshoot(tableau: Tableau, peaks: [F64]) -> (Size, Size)? {
  proved require peaks.size == tableau.row_count()

  claim if result is some((edge, row)) { edge < tableau.edges.size and row < tableau.row_count() }

  var found: (Size, Size)? = none, worst = 2.0
  for edge in tableau.open_edges() {
    length = peaks[tableau.edges[edge].owner]
    for row, rate in tableau.edges[edge].rates {
      if not tableau.is_wall[row] { continue }
      crossings = rate.high.abs() * length / peaks[row]
      if crossings > worst { (found, worst) = ((edge, row), crossings) }
    }
  }

  found
}

// Refuses the region if the pivots have moved a wall from where the caller put it. The walks would
// otherwise cover some other region, and nothing would show it if that lay inside the real one.
fn check_walls(tableau: Tableau, extent: Extent) fails Refusal {
  proved require extent.fits(tableau)

  for row, peak in extent.peaks {
    if not tableau.is_wall[row] { continue }

    var drift = tableau.excess_drift(extent.center, row, is_point: true)
    for at in tableau.open_edges() {
      edge = tableau.edges[at]
      drift += tableau.excess_drift(edge.rates, row, is_point: false) * extent.peaks[edge.owner]
    }

    if drift > max_misplacement * peak { fail :beyond_precision }
  }
}

pub fn frame_of(tableau: Tableau, extent: Extent) -> Frame fails Refusal {
  proved require extent.fits(tableau), tableau.is_checked

  origin = vector_of(tableau, extent.peaks, extent.center, 1.0)
  axes = tableau.open_edges().map(at => {
    edge = tableau.edges[at]
    vector_of(tableau, extent.peaks, edge.rates, extent.peaks[edge.owner])
  })

  if not origin.slacks.all(slack => slack > 0.0) { fail :beyond_precision }
  Frame.new(origin, axes)
}

// Slacks are given as shares of their peaks, so that the walks never see the caller's units.
pub fn vector_of(tableau: Tableau, peaks: [F64], rows: [Wide], scale: F64) -> Vector fails Refusal {
  proved require peaks.size == tableau.row_count(), rows.size == tableau.row_count()

  claim if succeeds {
    result.amounts.size == tableau.ingredient_count
      and result.slacks.size == tableau.is_wall.count_of(true)
  }

  amounts = rows[..tableau.ingredient_count].map(amount => amount.high * scale)
  var slacks = List<F64>()
  for row, slack in rows {
    if tableau.is_wall[row] { slacks.push(slack.high * scale / peaks[row]) }
  }

  if not (amounts + slacks).all(value => value.is_finite()) { fail :beyond_precision }
  Vector { slacks, amounts }
}
