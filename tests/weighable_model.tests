// Checks the weighable blends against a model that tries every combination in whole numbers. The
// package gets the same region in decimal units that round every number.

import random
import ../grid { Grid }
import ../mixtures { Options, Refusal, Region }
import ../quota { Quota }
import ../rounding
import ../test/support/drawing { tally }
import ../step { Span }

data Rule { weights: List<Int>, low: Int, high: Int }

// Ingredient i is counted in units of 10 to the power of `units[i]`, and is from `least` to `most`.
data Model { steps: List<Int>, units: List<Int>, rules: List<Rule>, has_filler: Bool }

const least = -3
const most = 6

// A filler has no step in the region, but the total settles it at a whole number all the same.
fn random_model(edit rng: random.Rng) -> Model {
  (size, has_filler) = (rng.between(2, 4), rng.chance(0.5))
  steps = List.filled_by(size, at => if has_filler and at == 0 { 1 } else { rng.between(1, 3) })
  spread = if rng.chance(0.5) { 0 } else { 9 }
  units = List.filled_by(size, _ => rng.between(-spread, spread) - 1)

  inside = List.filled_by(size, _ => rng.between(least, most))
  var rules = List<Rule>()
  if has_filler {
    rules.push(Rule { weights: List.filled(size, 1), low: inside.sum(), high: inside.sum() })
  }

  for _ in 0..rng.between(1, 3) {
    weights = List.filled_by(size, _ => rng.between(-3, 3))
    (sum, room) = (weighted(weights, inside), 4 * rng.below(3))
    rules.push(Rule { weights, low: sum - rng.between(0, room), high: sum + rng.between(0, room) })
  }

  Model { steps, units, rules, has_filler }
}

fn weighted(weights: [Int], amounts: [Int]) -> Int {
  List.filled_by(weights.size, at => weights[at] * amounts[at]).sum()
}

fn Model.blends(self) -> List<List<Int>> {
  var blends: List<List<Int>> = [[]]
  for step in @steps {
    multiples = List.filled_by(most - least + 1, at => least + at).filter(n => n % step == 0)
    blends = blends.flat_map(blend => multiples.map(amount => blend + [amount]))
  }

  blends.filter(blend => @rules.all(rule => rule.low <= weighted(rule.weights, blend) <= rule.high))
}

fn Model.region(self) -> Region {
  var region = Region.new(@steps.size)
  for at, unit in @units {
    region.limit(at, F64.from_decimal(least, unit), F64.from_decimal(most, unit))
    if at > 0 or not @has_filler { region.step(at, F64.from_decimal(@steps[at], unit)) }
  }

  for rule in @rules {
    weights = List.filled_by(@units.size, at => F64.from_decimal(rule.weights[at], -@units[at] - 2))
    region.between(weights, F64.from_decimal(rule.low, -2), F64.from_decimal(rule.high, -2))
  }

  region
}

fn Model.in_units(self, point: [F64]) -> List<Int> {
  List.filled_by(point.size, at => {
    whole = (point[at] / F64.from_decimal(1, @units[at])).round().to_int() else panic("it's small")
    expect point[at].bits() == F64.from_decimal(whole, @units[at]).bits()
      or (@has_filler and at == 0)
    whole
  })
}

const draws_per_blend = 40

// Expects the points to be all of the blends and no others, about equally often.
fn Model.expect_even(self, blends: [List<Int>], points: [List<F64>]) {
  var counts = Map<List<Int>, Int>()
  for point in points { counts.increment(@in_units(point)) }

  expect Set.of(counts.keys()) == Set.of(blends) and tally(points).size == blends.size
  chi_square = counts.values().sum(n => F64(n - draws_per_blend).powi(2)) / F64(draws_per_blend)
  expect chi_square < 2.0 * F64(blends.size) + 40.0
}

fn check_samples(seed: Int) {
  var rng = random.new(seed)
  model = random_model(edit rng)
  blends = model.blends()
  options = Options { tolerance: if rng.chance(0.5) { 1e-9 } else { 1e9 } }
  if blends.is_empty() {
    expect mixtures.sample(model.region(), 0, edit rng, options) fails Refusal.none_weighable
    return
  }

  samples = mixtures.sample(model.region(), draws_per_blend * blends.size, edit rng, options)
  expect (samples.shape is :single_point(_)) == (blends.size == 1)
  model.expect_even(blends, samples.points)
}

test "the verdict is true, and the samples are the weighable blends, evenly" (seed: Int) {
  check_samples(seed)
}

test "a filler in large units isn't refused for lying on its limit" { check_samples(-379_957_349) }

test "with no repeats, every blend can be had once, and one more is refused" (seed: Int) {
  var rng = random.new(seed)
  model = random_model(edit rng)
  (region, total) = (model.region(), model.blends().size)
  if total == 0 { return }

  options = Options { no_repeats: true }
  samples = mixtures.sample(region, total, edit rng, options)
  expect (samples.shape is :single_point(_)) == (total == 1)
  expect samples.points.map(point => model.in_units(point)).sorted() == model.blends()
  expect mixtures.sample(region, total + 1, edit rng, options) fails Refusal.too_few_blends(total)
}

test "rounding draws the model's weighable blends, evenly" (seed: Int) {
  var rng = random.new(seed)
  model = random_model(edit rng)
  (region, blends) = (model.region(), model.blends())
  if blends.size < 2 { return }

  spans = List.filled_by(model.steps.size, at => {
    (step, unit) = (model.steps[at], model.units[at])
    Span { low: F64.from_decimal(least / step * step, unit), high: F64.from_decimal(most, unit) }
  })

  grid = Grid.of(region, spans, 1e-9) else panic("it has weighable blends")
  quota = Quota { turns: draws_per_blend * blends.size }
  points = rounding.draw(grid, grid.frame(), [], quota, Options {}, edit rng)
  model.expect_even(blends, points)
}
