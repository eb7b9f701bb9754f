// Times regions whose stepped amounts settle the whole blend, with a step for each filler and
// without. Leaving those steps out should give the same blends, in little more time.

import mixtures { Region }
import ./support/confirm { confirm }
import ./support/drawing { draw, refusal_of_no_repeats }
import ./support/shapes { blends }

// The last ingredient is the base, and the rest are additives in steps of 0.05.
fn dosed(size: Size, least_base: F64) -> Region {
  var region = blends(size, 1.0)
  region.limit(size - 1, least_base, 1.0)
  for k in 2..12 {
    region.between(List.filled_by(size, at => F64(k * at % 101)), 0.0, 100.0)
  }

  for at in 0..size - 1 { region.step(at, 0.05) }
  region
}

// Says whether asking for one more than `total` different blends is refused with that number.
fn has_blends(region: Region, total: Size) -> Bool {
  refusal_of_no_repeats(region, total + 1) == :too_few_blends(total)
}

fn check_two_doses_of_99() {
  start = Clock.monotonic()
  samples = draw(dosed(100, 0.9), 20)
  confirm(Clock.monotonic() - start < 10s, "20 samples take under 10 seconds")
  confirm(samples.shape is :spread(spread) and spread.dimension == 99, "a spread of dimension 99")
  confirm(samples.points.all(point => point[..99].sum() <= 0.1), "at most two doses")
  confirm(has_blends(dosed(100, 0.9), 5050), "there are 5,050 blends")
}

// The ingredients with no step in `region` can have one of 0.05 without losing any blend.
fn compare(name: Str, region: Region, total: Size) {
  var stepped = copy region
  for at in 0..region.ingredient_count { stepped.step(at, 0.05) }

  start = Clock.monotonic()
  confirm(has_blends(stepped, total), "{name}: the number with steps")
  middle = Clock.monotonic()
  confirm(has_blends(region, total), "{name}: the number without")
  _ = draw(region, 20)

  // This is two calls against one, and other scripts may be running.
  confirm(Clock.monotonic() - middle < (middle - start) * 6 + 2s, "{name}: the time")
}

// Half of the additives go with one base and half with another, and each half totals 0.5.
fn two_bases(size: Size) -> Region {
  var region = Region.new(size)
  for half in 0..2 {
    region.exactly(List.filled_by(size, at => if at % 2 == half { 1.0 } else { 0.0 }), 0.5)
  }

  for at in 0..size {
    region.limit(at, if at < 2 { 0.45 } else { 0.0 }, 1.0)
  }

  for k in 2..12 {
    region.between(List.filled_by(size, at => F64(k * at % 101)), 0.0, 100.0)
  }

  for at in 2..size { region.step(at, 0.05) }
  region
}

// No condition is an equality, but a floor and a ceiling fix the total.
fn with_hidden_total(given: Region) -> Region {
  var region = Region.new(given.ingredient_count)
  for condition in given.conditions {
    region.at_least(condition.weights, condition.low)
    region.at_most(condition.weights, condition.high)
  }

  for at in 0..given.ingredient_count - 1 { region.step(at, 0.05) }
  region
}

// Only a cost keeps the doses down to two, though the base's own limits would allow three.
fn held_by_cost(size: Size) -> Region {
  var region = dosed(size, 0.85)
  region.at_most(List.filled_by(size, at => if at < size - 1 { 3.0 } else { 1.0 }), 1.2)
  region
}

fn main() {
  check_two_doses_of_99()
  compare("60 ingredients", dosed(60, 0.9), 1830)
  compare("two bases", two_bases(100), 2500)
  compare("a hidden total", with_hidden_total(dosed(60, 0.9)), 1830)
  compare("a cost", held_by_cost(50), 1275)
  compare("three doses", dosed(45, 0.85), 16_215)
}
