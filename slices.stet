// A slice is what one choice of stepped amounts leaves the other ingredients. This draws from a
// list of slices by throwing points at boxes around them, so each is as likely as its volume,
// however far apart they are and whichever way they lie.

import math
import random
import ./chart { Chart }
import ./covariance { cholesky }
import ./frame { Frame }
import ./limits { held_within }
import ./quota { Quota }
import ./refusal { Refusal }
import ./region { Region }
import ./unstepped { Unstepped }
import ./step { Span }

// A slice of this dimension fills about 1/720 of its box, and the share falls fast after that.
const max_dimension = 6

const max_throws = 10_000_000

// The box starts at the coordinates `corner`, and is 1 long on each axis.
pub type Slice { pub readonly frame: Frame, corner: List<F64>, log_box_volume: F64 }
  claim @corner.size == @frame.axes.size

pub fn Slice.is_point(self) -> Bool { @frame.dimension() == 0 }

// Returns the slices that have the highest dimension, since the others have no volume beside them.
// Returns none if that's too high for `draw`.
pub fn largest(region: Region, choices: [List<F64>], tolerance: F64) -> List<Slice>? fails Refusal {
  proved require every choice in choices { choice.size == region.ingredient_count }

  claim if succeeds and result is some(found) {
    every slice in found { slice.frame.origin.amounts.size == region.ingredient_count }
  }

  unstepped = Unstepped.new(region)
  var slices = List<Slice>(), highest = 0
  for choice in choices {
    chart = unstepped.chart(choice, tolerance) else continue
    highest = max(highest, chart.tableau.open_edges().size)
    if highest > max_dimension { return none }
    slices.push(slice_of(unstepped, chart, choice))
  }

  slices.retain(slice => slice.frame.dimension() == highest)
  slices
}

// Each axis takes one wall's slack through its whole range, so together they enclose the region.
fn slice_of(unstepped: Unstepped, chart: Chart, choice: [F64]) -> Slice fails Refusal {
  proved require choice.size == unstepped.places.size,
    chart.tableau.ingredient_count == unstepped.count

  claim if succeeds { result.frame.origin.amounts.size == choice.size }

  corner = chart.tableau.open_edges().map(edge => {
    wall = chart.tableau.edges[edge].owner
    -chart.extent.center[wall].high / chart.extent.peaks[wall]
  })

  Slice { frame: unstepped.frame(chart, choice), corner, log_box_volume: log_box_volume(chart) }
}

// The pivots shear the box, which keeps its volume. They leave its sides far from parallel,
// whatever the units, so that floats can measure it.
fn log_box_volume(chart: Chart) -> F64 fails Refusal {
  var tableau = copy chart.tableau, sides = List<List<F64>>(), total = 0.0
  for edge in chart.tableau.open_edges() {
    invariant every side in sides { side.size == tableau.ingredient_count }

    rates = tableau.firm_rates(edge)[..tableau.ingredient_count]
    steepest = rates.find_max_by(rate => rate.abs()) else fail :beyond_precision
    sides.push(rates.map(rate => rate / rates[steepest]))
    total += (rates[steepest] * chart.extent.peaks[tableau.edges[edge].owner]).abs().ln()
    tableau.pivot(edge, steepest)
    tableau.check()
  }

  products = List.filled_by(sides.size, row => {
    List.filled_by(row + 1, column => math.dot(sides[row], sides[column]))
  })

  triangle = cholesky(products) else fail :beyond_precision
  for row, entries in triangle { total += entries[row].ln() }
  total
}

// Returns independent, even draws from all of the slices together. Blends only count as different
// if they still are once they're held within the limits.
pub fn draw(
  slices: [Slice],
  limits: [(Size, Span)],
  quota: Quota,
  edit rng: random.Rng,
) -> List<List<F64>> fails Refusal {
  proved require every slice in slices {
    every limit in limits { limit.0 < slice.frame.origin.amounts.size }
  }

  claim if succeeds { quota.allows(result.size) }
  claim if succeeds {
    every blend in result {
      any slice in slices { blend.size == slice.frame.origin.amounts.size }
    }
  }

  greatest = slices.map(slice => slice.log_box_volume).max() else fail :none_weighable
  var ends = List<F64>(), total = 0.0
  for slice in slices {
    total += (slice.log_box_volume - greatest).exp()
    ends.push(total)
  }

  quota.fill(_ => throw_until_inside(slices, ends, edit rng), blend => held_within(limits, blend))
}

// `ends` has the running total of the boxes' volumes.
fn throw_until_inside(slices: [Slice], ends: [F64], edit rng: random.Rng) -> List<F64>
    fails Refusal {
  proved require ends.size == slices.size, ends.size > 0

  claim if succeeds {
    any slice in slices { result.size == slice.frame.origin.amounts.size }
  }

  last = ends.size - 1
  for _ in 0..max_throws {
    mark = ends[last] * rng.float()
    slice = slices[ends[..last].partition_point(end => end <= mark)]
    point = slice.frame.point(slice.corner.map(start => start + rng.float()))
    if point.slacks.all(slack => slack >= 0.0) { return point.amounts }
  }

  fail :unsettled
}
