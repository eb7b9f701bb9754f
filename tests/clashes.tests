// A weight that's small beside its neighbors lets rounding move an amount a long way. That mustn't
// excuse conditions that clash with each other, or get those that agree refused.

import mixtures { Condition, Options, Refusal, Region, Samples }
import random
import ../shapes { stepped }

const open = F64.infinity()

fn between(weights: [F64], low: F64, high: F64) -> Condition { Condition { weights, low, high } }

fn limit(size: Size, ingredient: Size, low: F64, high: F64) -> Condition {
  between(List.filled_by(size, at => if at == ingredient { 1.0 } else { 0.0 }), low, high)
}

fn region_of(conditions: [Condition]) -> Region {
  var region = Region.new(conditions[0].weights.size)
  for condition in conditions {
    region.between(condition.weights, condition.low, condition.high)
  }

  region
}

fn draw(region: Region, count: Size, tolerance: F64 = 1e-9) -> Samples {
  var rng = random.new(1)
  mixtures.sample(region, count, edit rng, Options { tolerance })
}

// Expects the region to be refused as empty, and returns the conditions that are blamed.
fn named_as_empty(conditions: [Condition], region: Region, tolerance: F64) -> List<Condition> {
  expect draw(region, 2, tolerance) fails Refusal.empty(_)
  _ = draw(region, 2, tolerance) catch :empty(named) { return named.map(at => conditions[at]) }
  []
}

// These hold the first two amounts at 0.8 and 0.1.
fn held_by_a_small_weight() -> List<Condition> {
  [
    between([1.0, 1.0, 1.0, 1.0], 1.0, 1.0),
    limit(4, 0, 0.8, 0.8),
    between([3350.0, 0.02, 0.0, 0.0], 2680.002, 2680.002),
    limit(4, 1, 0.0, 1.0),
    limit(4, 2, 0.0, 1.0),
    limit(4, 3, 0.0, 1.0),
  ]
}

const second = [0.0, 3350.0, 0.0, 0.0]

test "a floor above a ceiling is empty, whatever the order, the tolerance and the steps" {
  clash: List<Condition> = if each(false, true) {
    [between(second, 335.0, 334.999999)]
  } else {
    [between(second, 335.0, open), between(second, -open, 334.999999)]
  }

  var conditions = held_by_a_small_weight() + clash
  if each(false, true) { conditions.reverse() }

  region = stepped(region_of(conditions), each([0.0, 0.0], [0.1, 0.1]))
  named = named_as_empty(conditions, region, each(1e-9, 1e-6, 1.0))
  expect named.count(given => given.weights == second) == clash.size
}
