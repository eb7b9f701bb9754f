// Times regions whose stepped amounts settle the whole blend, with a step for each filler and
// without. Leaving those steps out should give the same blends, in little more time.

import mixtures { Options, Region }
import random

data WrongResult { expected: Text }

fn confirm(is_true: Bool, expected: Str) {
  if not is_true { fail WrongResult { expected } }
}

// The last ingredient is the base, and the rest are additives in steps of 0.05.
fn dosed(size: Size, least_base: F64) -> Region {
  var region = Region.new(size)
  region.exactly(List.filled(size, 1.0), 1.0)
  for at in 0..size { region.limit(at, 0.0, 1.0) }
  region.limit(size - 1, least_base, 1.0)
  for k in 2..12 {
    region.between(List.filled_by(size, at => F64(k * at % 101)), 0.0, 100.0)
  }

  for at in 0..size - 1 { region.step(at, 0.05) }
  region
}

// Returns none unless the region is refused for having too few blends.
fn count_blends(region: Region, count: Size) -> Size? {
  var rng = random.new(1)
  options = Options { no_repeats: true }
  _ = mixtures.sample(region, count, edit rng, options) catch :too_few_blends(total) {
    return total
  }

  none
}

fn check_two_doses_of_99() {
  var rng = random.new(1)
  start = Clock.monotonic()
  samples = mixtures.sample(dosed(100, 0.9), 20, edit rng)
  confirm(Clock.monotonic() - start < 10s, "20 samples take under 10 seconds")
  confirm(samples.shape is :spread(spread) and spread.dimension == 99, "a spread of dimension 99")
  confirm(samples.points.all(point => point[..99].sum() <= 0.1), "at most two doses")
  confirm(count_blends(dosed(100, 0.9), 5051) == 5050, "there are 5,050 blends")
}

fn main() { check_two_doses_of_99() }
