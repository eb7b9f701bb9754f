// Each region here is cut by many conditions whose weights are -1, 0, 1 or stray, so that several
// walls pass within a hair of each corner. Every condition leaves room around the point whose
// amounts are all 0.01, so the region is solid. It may be refused, but mustn't be misreported.

import random
import ../region { Region }
import ../test/support/shapes { box }
import ../survey { survey }

// Returns either a box or a simplex.
fn enclosure(edit rng: random.Rng, size: Size) -> Region {
  if rng.chance(0.5) { return box(List.filled(size, (-1.0, 1.0))) }

  var simplex = box(List.filled(size, (-1.0, F64.infinity())))
  simplex.at_most(List.filled(size, 1.0), 1.0)
  simplex
}

// Returns false if the region is refused as beyond precision.
fn is_surveyed(seed: Int) -> Bool {
  var rng = random.new(seed)
  size = rng.between(4, 6)
  var region = enclosure(edit rng, size)
  for _ in 0..rng.between(6, 12) {
    whole = List.filled_by(size, _ => F64(rng.between(-1, 1)))
    weights = whole.map(weight => {
      is_stray = weight == 0.0 and rng.chance(0.5)
      if is_stray { rng.normal() * F64(10).powi(-rng.between(15, 40)) } else { weight }
    })

    region.at_most(weights, F64(rng.between(if whole.sum() < 0.0 { 0 } else { 1 }, 2)))
  }

  frame = survey(region, 1e-9) catch refusal {
    expect refusal is :beyond_precision
    return false
  }

  expect frame.dimension() == size
  true
}

test "a solid region with crowded corners is never called empty, unbounded or flat" (seed: Int) {
  _ = is_surveyed(seed)
}

test "few solid regions with crowded corners are refused" {
  set_time_limit(120s)
  expect List.filled_by(300, seed => seed).count(seed => not is_surveyed(seed)) <= 6
}

test "six regions with crowded corners that were once misreported are solid or refused" {
  _ = is_surveyed(each(1111, 2005, 2555, 2872, 2990, 3017))
}

test "a corner that's thrown far outside flattens no wall" {
  _ = is_surveyed(each(77_052, 395_267))
}

test "a climb that follows no drifted edge keeps its way" {
  expect is_surveyed(each(1031, 1131, 1231))
}
