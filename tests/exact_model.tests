// Checks the survey against Fourier-Motzkin elimination, done exactly on small whole numbers. The
// survey gets the same region after it's been moved, and put in wild units that round every number.

import random
import ../refusal { Refusal }
import ../region { Region }
import ../survey { survey }

// Says that the weighted sum is at most `bound`, or is below it if the row is strict.
data Row { weights: List<Int>, bound: Int, is_strict: Bool = false }

data Rule { weights: List<Int>, bound: Int, is_equality: Bool }

// In units up to e to this power, no region may be refused as beyond precision.
const usual_spread = 30.0

fn rows_of(rules: [Rule]) -> List<Row> {
  var rows = List<Row>()
  for rule in rules {
    rows.push(Row { weights: rule.weights, bound: rule.bound })
    if rule.is_equality {
      rows.push(Row { weights: rule.weights.map(w => -w), bound: -rule.bound })
    }
  }

  rows
}

// Returns the combination of two rows in which the weight at `at` cancels.
fn combined(a: Row, b: Row, at: Size) -> Row {
  (p, q) = (-b.weights[at], a.weights[at])
  weights = List.filled_by(a.weights.size, i => p * a.weights[i] + q * b.weights[i])
  bound = p * a.bound + q * b.bound
  var divisor = bound.abs()
  for weight in weights { divisor = divisor.gcd(weight) }
  if divisor == 0 { divisor = 1 }

  is_strict = a.is_strict or b.is_strict
  Row { weights: weights.map(w => w / divisor), bound: bound / divisor, is_strict }
}

fn has_point(rows: [Row], size: Size) -> Bool {
  var left = copy rows
  for at in 0..size {
    var next = Set.of(left.filter(row => row.weights[at] == 0))
    for a in left.filter(row => row.weights[at] > 0) {
      for b in left {
        if b.weights[at] < 0 { next.add(combined(a, b, at)) }
      }
    }

    left = next.keys()
  }

  left.all(row => row.bound > 0 or (row.bound == 0 and not row.is_strict))
}

fn is_unlimited(rows: [Row], size: Size, ingredient: Size) -> Bool {
  directions = rows.map(row => Row { ..row, bound: 0 })
  [-1, 1].any(sign => {
    weights = List.filled_by(size, i => if i == ingredient { sign } else { 0 })
    has_point(directions + [Row { weights, bound: -1 }], size)
  })
}

// Each independent row that no point meets strictly takes away one direction.
fn dimension_of(rows: [Row], size: Size) -> Int {
  var tight = rows.filter(row => not has_point(rows + [Row { ..row, is_strict: true }], size))
  var dimension = Int(size)
  for at in 0..size {
    pivot = copy (tight.first_where(row => row.weights[at] != 0) else continue)
    tight = tight.map(row => combined(pivot, row, at))
    dimension -= 1
  }

  dimension
}

// Few values are used, so that rows are often parallel and corners often coincide.
fn random_rules(edit rng: random.Rng, size: Size) -> List<Rule> {
  List.filled_by(rng.between(size, 2 * size + 3), _ => {
    weights = List.filled_by(size, _ => rng.between(-2, 2))
    bound = if rng.chance(0.4) { 0 } else { rng.between(-1, 4) }
    Rule { weights, bound, is_equality: rng.chance(0.12) }
  })
}

fn disguised(edit rng: random.Rng, rules: [Rule], size: Size, widest: F64) -> Region {
  spread = [0.0, 1.0, widest][rng.below(3)]
  distance = [0, 3, 100_000][rng.below(3)]
  units = List.filled_by(size, _ => (spread * (2.0 * rng.float() - 1.0)).exp())
  offsets = List.filled_by(size, _ => rng.between(-distance, distance))

  var region = Region.new(size)
  for rule in rules {
    unit = (spread * (2.0 * rng.float() - 1.0)).exp()
    weights = List.filled_by(size, i => F64(rule.weights[i]) * units[i] * unit)
    var bound = rule.bound
    for i, offset in offsets { bound += rule.weights[i] * offset }
    high = F64(bound) * unit
    region.between(weights, if rule.is_equality { high } else { -F64.infinity() }, high)
  }

  region
}

// Returns the kind of region that it drew, so that a caller can see that every kind was tried. The
// units go up to e to the power of `widest`.
fn check_one(seed: Int, widest: F64 = usual_spread) -> Text {
  var rng = random.new(seed)
  size = rng.between(1, 4)
  rules = random_rules(edit rng, size)
  rows = rows_of(rules)

  frame = survey(disguised(edit rng, rules, size, widest), 1e-9) catch e {
    match e {
      :empty(conflict) => {
        expect not has_point(rows_of(conflict.map(number => rules[number])), size)
        return "empty"
      }
      :unbounded(ingredient) => {
        expect has_point(rows, size) and is_unlimited(rows, size, ingredient)
        return "unbounded"
      }
      :beyond_precision if widest > usual_spread => return "beyond precision"
      else => panic("seed {seed} was refused: {e}")
    }
  }

  expect has_point(rows, size)
  for ingredient in 0..size { expect not is_unlimited(rows, size, ingredient) }
  expect frame.dimension() == dimension_of(rows, size)
  if frame.dimension() == 0 { "point" } else if frame.dimension() < size { "flat" } else { "solid" }
}

test "the survey agrees with the exact model" {
  set_time_limit(120s)
  _ = check_one(each(0..1500))
}

test "the survey agrees with the exact model on any seed" (seed: Int) { _ = check_one(seed) }

test "the model's regions are of every kind" {
  kinds = List.filled_by(500, seed => check_one(seed))
  for kind in ["empty", "unbounded", "point", "flat", "solid"] {
    expect kinds.count(drawn => drawn == kind) >= 10
  }
}

test "in units near the ends of the floats, the survey agrees or else says that it can't tell" {
  set_time_limit(120s)
  kinds = List.filled_by(1000, seed => check_one(seed, widest: 345.0))
  expect kinds.count(kind => kind == "beyond precision") < 100
}

test "drift from pivoting isn't taken for an ingredient's real movement" {
  expect check_one(152_608) == "unbounded"
}
