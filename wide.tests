import math
import random

test "a sum keeps what a float would lose" {
  speck = Wide { high: 1e-20 }
  expect one.plus(speck).minus(one) == speck
  expect one.is_below(one.plus(speck)) and not one.is_below(one)
}

test "terms that should cancel leave exactly zero" {
  seventh = one.over(Wide { high: 7.0 })
  var vector = [one, Wide { high: 3.0 }]
  subtract_multiple(edit vector, seventh, [Wide { high: 7.0 }, Wide { high: 21.0 }])
  expect vector == [zero, zero]
}

// Returns a * b - product, from an exact sum of all their parts.
fn product_error(a: Wide, b: Wide, product: Wide) -> F64 {
  math.exact_dot(
    [a.high, a.high, a.low, a.low, product.high, product.low],
    [b.high, b.low, b.high, b.low, -1.0, -1.0],
  )
}

test "products and quotients are right to 30 digits" (seed: u32) {
  var rng = random.new(seed)
  a = exact_sum(rng.normal(), rng.normal() * 1e-17)
  b = exact_sum(rng.normal(), rng.normal() * 1e-17)
  expect product_error(a, b, a.times(b)).abs() <= 1e-30 * (a.high * b.high).abs()
  expect product_error(a.over(b), b, a).abs() <= 1e-30 * a.high.abs()
}
