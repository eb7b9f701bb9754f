// Samples regions that are too large for the ordinary tests, through the public interface.

import mixtures { Region }
import ./support/confirm { WrongResult, confirm }
import ./support/drawing { draw }
import ./support/shapes { blends }

fn check(name: Str, region: Region, dimension: Size, mean: F64) {
  samples = draw(region, 1000)
  :spread(spread) = samples.shape else fail WrongResult { expected: "{name}: a spread" }
  confirm(spread.dimension == dimension, "{name}: the dimension")
  confirm(spread.r_hat <= 1.05, "{name}: the walks agree")

  // Each region treats its ingredients alike, so they all have the same mean.
  for at in 0..region.ingredient_count {
    drawn = samples.points.sum(point => point[at]) / 1000.0
    confirm(drawn.is_near(mean, 0.15 * mean), "{name}: the mean of ingredient {at}")
  }
}

// Tables whose rows and columns each sum to one. Many walls meet at each corner of this region.
fn tables(side: Size) -> Region {
  size = side * side
  var region = Region.new(size)
  for line in 0..side {
    region.exactly(List.filled_by(size, at => if at / side == line { 1.0 } else { 0.0 }), 1.0)
    region.exactly(List.filled_by(size, at => if at % side == line { 1.0 } else { 0.0 }), 1.0)
  }

  for at in 0..size { region.limit(at, 0.0, 1.0) }
  region
}

// Only three ingredients are free, and the rest are fixed at the mean. A sum of this many terms
// rounds by more than a short one does.
fn mostly_fixed(size: Size) -> Region {
  share = 1.0 / F64(size)
  var region = Region.new(size)
  region.exactly(List.filled(size, 1.0), 1.0)
  region.at_most(List.filled(size, 0.7), 5.0)
  for at in 0..size {
    if at < 3 { region.limit(at, 0.0, 1.0) } else { region.limit(at, share, share) }
  }

  region
}

fn main() {
  check("blends", blends(60, 1.0), 59, 1.0 / 60.0)
  check("tables", tables(7), 36, 1.0 / 7.0)
  check("mostly fixed", mostly_fixed(250), 2, 1.0 / 250.0)
}
