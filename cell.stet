// Rounds a point's leaders to their steps. The points that round to a blend are its cell, which has
// the same shape around every blend. So rounding favors none of them, as long as the points come
// evenly from a region that's been widened to hold each cell whole, even one on a limit.
//
// That's true of any shape. The one that's chosen here only serves to waste fewer points.

import math
import ./chart { is_vector_of }
import ./frame { Frame, Vector, add_multiple, have_same_sizes }
import ./grid { Grid, Leader }

// The reaches settle to within a few percent in this many rounds.
const fitting_rounds = 30

// A point is in no cell if it takes more than `reach` times a leader's direction to round it.
data Side { leader: Leader, reach: F64 }

// Nor is it in one if rounding takes it further from some wall than that wall's margin.
pub type Cell { sides: List<Side>, margins: List<F64> }

pub spec fn Cell.fits(self, point: Vector) -> Bool {
  @margins.size == point.slacks.size and every side in @sides { side.leader.fits(point) }
}

// `shares` says how much of the region lies between its center and each wall.
pub fn Cell.new(grid: Grid, center: Vector, shares: [F64]) -> Cell {
  proved require is_vector_of(center, grid.tableau), shares.size == center.slacks.size

  claim result.fits(center)

  distances = center.slacks
  dimension = F64(grid.leaders.size + grid.slides.size)
  var sides = gentlest(grid, center).map(leader => Side { leader, reach: half_step(leader) })

  // A longer side makes the cell larger, but the widened region too. It stops paying when the
  // region grows by as large a share as the side does.
  for _ in 0..fitting_rounds {
    invariant every side in sides { side.leader.fits(center) }

    widths = List.filled_by(distances.size, wall => usual_width(sides, wall))
    for edit side in sides {
      var growth = 0.0
      for wall, width in widths {
        if width == 0.0 { continue }
        growth += shares[wall] * side.width(wall).powi(2) / width / (distances[wall] + width)
      }

      // The very finest steps underflow to give 0 over 0.
      best = side.reach / (dimension * growth).sqrt()
      side.reach = best.min_ignoring_nan(half_step(side.leader))
    }
  }

  // Few points are in the cell's far corners, so they're cut off unless it costs little to keep
  // them. The last term keeps the floats' own rounding from counting against a very fine step.
  margins = List.filled_by(distances.size, wall => {
    affordable = usual_width(sides, wall) + distances[wall] / dimension
    min(sides.sum(side => side.width(wall)), affordable) + 0.01 * distances[wall] / dimension
  })

  Cell { sides, margins }
}

// Lets the later leaders and the slides make up for each leader's move, so that it disturbs the
// walls as little as it can. That keeps a cell thin wherever the region is.
fn gentlest(grid: Grid, center: Vector) -> List<Leader> {
  proved require is_vector_of(center, grid.tableau)

  claim every leader in result { leader.fits(center) }

  distances = center.slacks
  var directions = grid.leaders.map(leader => leader.direction) + grid.slides
  for at in reverse 0..directions.size {
    later = copy directions[at]
    weighted = List.filled_by(distances.size, wall => later.slacks[wall] / distances[wall].powi(2))
    square = math.dot(weighted, later.slacks)
    for edit earlier in directions[..at] {
      earlier.add_multiple(-math.dot(weighted, earlier.slacks) / square, later)
    }
  }

  List.filled_by(grid.leaders.size, at => Leader { ..grid.leaders[at], direction: directions[at] })
}

// Returns how many times its direction a leader has to move, to change its amount by this much.
fn move_for(leader: Leader, change: F64) -> F64 {
  proved require leader.ingredient < leader.direction.amounts.size

  change / leader.direction.amounts[leader.ingredient]
}

fn half_step(leader: Leader) -> F64 {
  proved require leader.ingredient < leader.direction.amounts.size

  move_for(leader, 0.5 * leader.step.size).abs()
}

fn Side.width(self, wall: Size) -> F64 {
  proved require wall < @leader.direction.slacks.size

  @reach * @leader.direction.slacks[wall].abs()
}

fn usual_width(sides: [Side], wall: Size) -> F64 {
  proved require every side in sides { wall < side.leader.direction.slacks.size }

  sides.sum(side => side.width(wall).powi(2)).sqrt()
}

// Moves each wall out by its margin.
pub fn Cell.widen(self, frame: Frame) -> Frame {
  proved require @fits(frame.origin)

  claim result.is_same_size(frame)

  var origin = copy frame.origin
  add_multiple(edit origin.slacks, 1.0, @margins)
  Frame.new(origin, frame.axes)
}

// Returns the middle of the point's cell, if it's in one.
pub fn Cell.round(self, point: Vector) -> Vector? {
  proved require @fits(point)

  claim if result is some(middle) { have_same_sizes(middle, point) }

  var rounded = copy point
  for side in @sides {
    Side { leader, reach } = side
    amount = rounded.amounts[leader.ingredient]
    multiple = leader.step.nearest(amount)
    move = move_for(leader, multiple - amount)
    if move.abs() > reach and reach < half_step(leader) { return none }
    rounded.add_multiple(move, leader.direction)
    rounded.amounts[leader.ingredient] = multiple
  }

  // This also measures the slacks from the real walls again.
  for wall, margin in @margins {
    rounded.slacks[wall] -= margin
    if not (rounded.slacks[wall] <= point.slacks[wall]) { return none }
  }

  rounded
}
