// Checks that each choice of stepped amounts is as likely as the volume that it leaves, against
// plain rejection sampling.

import mixtures { Region }
import random
import ../test/support/shapes { weighed_blends }

const count = 3000

// The first two ingredients go in quarters, and the last makes up the total.
fn by_rejection(region: Region, most: F64, edit rng: random.Rng) -> List<List<F64>> {
  var points = List<List<F64>>()
  while points.size < count {
    var point = List.filled_by(region.ingredient_count - 1, at => {
      if at < 2 { 0.25 * F64(rng.below(5)) } else { most * rng.float() }
    })

    filler = 1.0 - point.sum()
    point.push(filler)
    if 0.0 <= filler <= most and region.contains(point, 1e-12) { points.push(point) }
  }

  points
}

fn share_under(points: [List<F64>], at: Size, limit: F64) -> F64 {
  F64(points.count(point => point[at] < limit)) / F64(count)
}

// The slices of the largest have too many directions to be listed.
test "areas and volumes are shared out as rejection sampling shares them" {
  set_time_limit(120s)
  (size, most) = each((5, 0.5), (7, 0.3), (11, 0.15))
  var rng = random.new(each(1, 2))
  var region = weighed_blends([0.25, 0.25] + List.filled(size - 2, 0.0))
  for at in 2..size { region.limit(at, 0.0, most) }
  prices = List.filled_by(size, _ => rng.float())
  region.at_most(prices, prices.sum() / F64(size))

  expected = by_rejection(region, most, edit rng)
  points = mixtures.sample(region, count, edit rng).points
  for at in 0..size {
    for limit in [0.05, 0.1, 0.3] {
      expect share_under(points, at, limit).is_near(share_under(expected, at, limit), 0.045)
    }
  }
}
