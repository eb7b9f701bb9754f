// Measures how well the walks agree, by Gelman and Rubin's split R-hat. That compares the spread of
// all the points with the spread inside half of one walk, so it also notices a walk that drifts.

import math
import ./frame { Frame }

// With fewer, the measure would be mostly noise.
pub const min_points_per_walk = 100

// Returns the worst R-hat of any ingredient or axis. The axes count because a thin direction hardly
// shows in the ingredients. `visits` has the coordinates of the walks' points, taken in turns.
pub fn worst_r_hat(frame: Frame, visits: [List<F64>], walk_count: Size) -> F64 {
  require walk_count > 0
  proved require every visit in visits { visit.size == frame.axes.size }

  var worst = 0.0
  for axis in 0..frame.dimension() {
    worst = max(worst, r_hat(visits.map(visit => visit[axis]), walk_count))
  }

  for ingredient in 0..frame.origin.amounts.size {
    weights = unit_weights(frame, ingredient) else continue
    worst = max(worst, r_hat(visits.map(visit => math.dot(weights, visit)), walk_count))
  }

  worst
}

// Returns how an ingredient depends on the coordinates, or none if it's fixed. Its offset and its
// units are left out, since they don't change R-hat and could drown its variance in rounding.
fn unit_weights(frame: Frame, ingredient: Size) -> List<F64>? {
  require ingredient < frame.origin.amounts.size

  largest = try frame.axes.map(axis => axis.amounts[ingredient].abs()).max()
  if largest == 0.0 { return none }
  frame.axes.map(axis => axis.amounts[ingredient] / largest)
}

// The walks take turns in `values`. A few at the end are left out, to make equal halves.
fn r_hat(values: [F64], walk_count: Size) -> F64 {
  require walk_count > 0

  length = values.size / walk_count / 2
  var halves = List<List<F64>>()
  for walk in 0..walk_count {
    for start in [0, length] {
      halves.push(List.filled_by(length, step => values[(start + step) * walk_count + walk]))
    }
  }

  within = mean(halves.map(half => variance(half)))
  between = variance(halves.map(half => mean(half)))

  // Walks that never moved show nothing, which mustn't pass for agreement.
  if within == 0.0 { return F64.infinity() }
  (F64(length - 1) / F64(length) + between / within).sqrt()
}

fn mean(values: [F64]) -> F64 { math.sum(values) / F64(values.size) }

fn variance(values: [F64]) -> F64 {
  center = mean(values)
  math.sum_of(values, value => (value - center) * (value - center)) / F64(values.size - 1)
}
