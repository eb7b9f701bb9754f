// Lets the walks spread out from the origin, and rescales the frame until the region is round in
// it. A walk along a thin region only makes short jumps, so each round sees a little more of its
// length.

import random
import ./covariance { Cloud, cholesky, is_matrix, is_variance_under, solve }
import ./frame { Frame }
import ./walk { Walk, sweeps_to_forget }

// Two or three rounds are usual. If these aren't enough, the walks' agreement will show it.
const max_rounds = 30

// Each round scales the variance that it saw to 1. Noise alone seldom makes the next see this much.
const settled_variance = 4.0

// Returns walks that are each at an even draw from the region. The frame mustn't change after this,
// since a walk whose jumps depend on its past isn't even.
pub fn warm_up(edit frame: Frame, walk_count: Size, edit rng: random.Rng) -> List<Walk> {
  require walk_count > 0

  claim frame.is_same_size(old frame)
  claim result.size == walk_count and every walk in result { walk.fits(frame) }

  var walks = List.filled(walk_count, Walk.new(frame, List.filled(frame.dimension(), 0.0)))
  for round in 0..max_rounds {
    cloud = explore(frame, edit walks, edit rng)
    covariance = cloud.covariance()

    // A flat cloud says nothing about the missing direction, so the walks just go on.
    stretch = cholesky(covariance) else continue
    rescale(edit frame, edit walks, cloud.mean(), stretch)
    if round > 0 and is_variance_under(covariance, settled_variance) { break }
  }

  walks
}

fn explore(frame: Frame, edit walks: [Walk], edit rng: random.Rng) -> Cloud {
  require walks.size > 0
  proved require every walk in walks { walk.fits(frame) }

  claim every walk in walks { walk.fits(frame) }
  claim result.dimension() == frame.axes.size

  // A covariance takes about ten independent points for each dimension, and a few from every walk.
  points_per_walk = max(5, (100 + 10 * frame.dimension()).ceil_div(walks.size))

  var cloud = Cloud.new(frame.dimension())
  for edit walk in walks {
    for _ in 0..points_per_walk {
      for _ in 0..sweeps_to_forget(frame.dimension()) {
        walk.sweep(frame, edit rng)
        cloud.add(walk.coordinates)
      }
    }
  }

  cloud
}

// Moves the origin to `center` and makes each column of `stretch` an axis. The walks stay put.
fn rescale(edit frame: Frame, edit walks: [Walk], center: [F64], stretch: [List<F64>]) {
  require center.size == frame.dimension(), stretch.size == frame.dimension()
  proved require is_matrix(stretch), every walk in walks { walk.fits(frame) }

  claim frame.is_same_size(old frame)
  claim every walk in walks { walk.fits(frame) }

  axes = List.filled_by(frame.dimension(), column => {
    frame.direction(stretch.map(row => if column < row.size { row[column] } else { 0.0 }))
  })

  frame = Frame.new(frame.point(center), axes)
  for edit walk in walks {
    offset = List.filled_by(center.size, axis => walk.coordinates[axis] - center[axis])
    walk = Walk.new(frame, solve(stretch, offset))
  }
}
