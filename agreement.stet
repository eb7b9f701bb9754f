// Measures how well the walks agree, by Gelman and Rubin's split R-hat. That compares the spread of
// all the points with the spread inside half of one walk, so it also notices a walk that drifts.

import math
import ./frame { Frame }
import ./region { Region }

// With fewer, the measure would be mostly noise.
pub const min_points_per_walk = 100

// How many points the walks give in all. With very many walks, that can be more than a Size.
pub type Turns = Int where it >= 0

// Returns the worst R-hat of any ingredient or axis. The axes count because a thin direction hardly
// shows in the ingredients. `visits` has the coordinates of the walks' points, taken in turns.
pub fn worst_r_hat(frame: Frame, visits: [List<F64>], walk_count: Size) -> F64 {
  require walk_count > 0
  proved require every visit in visits { visit.size == frame.axes.size }

  var worst = 0.0
  for axis in 0..frame.dimension() {
    worst = max(worst, r_hat(visits.map(visit => visit[axis]), walk_count))
  }

  for ingredient in 0..frame.origin.amounts.size {
    weights = unit_weights(frame, ingredient) else continue
    worst = max(worst, r_hat(visits.map(visit => math.dot(weights, visit)), walk_count))
  }

  worst
}

// The same for weighable blends, which have no axes. The conditions' sums show the thin directions
// instead. What's the same in every blend is left out, since the steps may be holding it there.
pub fn worst_r_hat_of_blends(region: Region, blends: [List<F64>], walk_count: Size) -> F64 {
  require walk_count > 0
  proved require every blend in blends { blend.size == region.ingredient_count }

  compared = blends[..blends.size - blends.size % (2 * walk_count)]
  of_amounts = List.filled_by(region.ingredient_count, at => {
    r_hat_if_varied(compared.map(blend => blend[at]), walk_count)
  })

  of_sums = region.conditions.map(condition => {
    r_hat_if_varied(compared.map(blend => math.dot(condition.weights, blend)), walk_count)
  })

  (of_amounts + of_sums).filter_map(found => found).max() else F64.infinity()
}

// The values' offset and units are taken out first, as in `unit_weights`.
fn r_hat_if_varied(values: [F64], walk_count: Size) -> F64? {
  require walk_count > 0

  (least, greatest) = (try values.min(), try values.max())
  if not (0.0 < greatest - least < F64.infinity()) { return none }
  r_hat(values.map(value => (value - least) / (greatest - least)), walk_count)
}

// Returns how an ingredient depends on the coordinates, or none if it's fixed. Its offset and its
// units are left out, since they don't change R-hat and could drown its variance in rounding.
fn unit_weights(frame: Frame, ingredient: Size) -> List<F64>? {
  require ingredient < frame.origin.amounts.size

  largest = try frame.axes.map(axis => axis.amounts[ingredient].abs()).max()
  if largest == 0.0 { return none }
  frame.axes.map(axis => axis.amounts[ingredient] / largest)
}

// The walks take turns in `values`. A few at the end are left out, to make equal halves.
fn r_hat(values: [F64], walk_count: Size) -> F64 {
  require walk_count > 0

  length = values.size / walk_count / 2
  var halves = List<List<F64>>()
  for walk in 0..walk_count {
    for start in [0, length] {
      halves.push(List.filled_by(length, step => values[(start + step) * walk_count + walk]))
    }
  }

  within = mean(halves.map(half => variance(half)))
  between = variance(halves.map(half => mean(half)))

  // Walks that never moved show nothing, which mustn't pass for agreement.
  if within == 0.0 { return F64.infinity() }
  (F64(length - 1) / F64(length) + between / within).sqrt()
}

fn mean(values: [F64]) -> F64 { math.sum(values) / F64(values.size) }

fn variance(values: [F64]) -> F64 {
  center = mean(values)
  math.sum_of(values, value => (value - center) * (value - center)) / F64(values.size - 1)
}
