test "each kind of condition accepts what's inside it and nothing else" {
  var region = Region.new(3)
  region.exactly([1.0, 1.0, 1.0], 8.0)
  region.at_most([2.0, 1.0, 0.0], 9.0)
  region.at_least([0.0, 1.0, 0.0], 1.0)
  region.limit(2, 2.0, 5.0)

  expect region.contains([4.0, 1.0, 3.0], 0.0)
  expect region.contains([-9.0, 12.0, 5.0], 0.0)
  for outside in [
    [3.0, 1.0, 3.0],
    [4.0, 1.0, 4.0],
    [4.0, 2.0, 2.0],
    [4.0, 0.0, 4.0],
    [0.0, 7.0, 1.0],
    [0.0, 2.0, 6.0],
  ] {
    expect not region.contains(outside, 0.99)
    expect region.contains(outside, 1.0)
  }
}

test "large terms that cancel don't hide a miss" {
  var region = Region.new(3)
  region.at_most([1.0, 1.0, 1.0], 0.0)
  expect not region.contains([1e30, 1.0, -1e30], 0.5)
}

test "terms that overflow don't hide a miss" {
  var region = Region.new(2)
  region.at_most([1e300, 1e300], 0.0)
  expect not region.contains([2e300, -1e300], 0.5)
}

test "a term that overflows doesn't outweigh finite terms that are larger together" {
  var region = Region.new(3)
  region.at_least([2.0, -1.5, -1.5], 0.0)
  expect not region.contains([1e308, 1e308, 1e308], 0.5)
}

test "a condition with no limits rules nothing out, even where it overflows" {
  var region = Region.new(1)
  region.between([2.0], -F64.infinity(), F64.infinity())
  expect region.contains([1e308], 0.0)
}

test "a point of the wrong size, or that isn't finite, is in no region" {
  expect not Region.new(2).contains([1.0], 1.0)
  expect not Region.new(1).contains([each(F64.nan(), F64.infinity())], 1.0)
}

test "a condition that makes no sense is refused" {
  var region = Region.new(2)
  expect region.exactly([1.0], 1.0) fails :wrong_weight_count
  expect region.limit(each(-1, 2), 0.0, 1.0) fails :no_such_ingredient
  expect region.at_most([1.0, F64.infinity()], 1.0) fails :not_finite
  expect region.at_most([1.0, 1.0], F64.nan()) fails :not_finite
  expect region.at_least([1.0, 1.0], F64.nan()) fails :not_finite
  expect region.exactly([1.0, 1.0], each(F64.infinity(), -F64.infinity())) fails :not_finite
  expect region.conditions.is_empty()
}

test "a stepped amount has to be within the tolerance of a multiple" {
  var region = Region.new(2)
  region.step(0, 0.1)
  expect region.contains([each(0.3, -0.7, 0.0, -0.0), 0.123], 0.0)
  expect not region.contains([0.1 + 0.2, 0.0], 0.0)

  near = [each(0.28, 0.32), 0.0]
  expect region.contains(near, 0.021) and not region.contains(near, 0.019)
}

test "a later step replaces an earlier one, and neither takes a condition number" {
  var region = Region.new(1)
  region.step(0, 0.3)
  region.step(0, 0.35)
  expect region.contains([0.7], 0.0) and not region.contains([0.6], 0.0)
  expect region.conditions.is_empty()
}

test "a bad step is refused, and changes nothing" {
  var region = Region.new(3)
  region.step(0, 0.25)
  before = copy region
  expect region.step(0, each(0.0, -0.25, F64.infinity(), F64.nan())) fails :invalid_step
  expect region.step(each(-1, 3), 0.25) fails :no_such_ingredient
  expect region == before
}

// Returns what's printed for the call's failure, on a region of two ingredients.
fn complaint(call: fn(edit Region) fails InvalidCondition) -> Text? {
  var region = Region.new(2)
  call(edit region) catch reason { return "{reason}" }
  none
}

test "each invalid condition or step says what's wrong with it" {
  expect complaint((edit region) => region.at_most([1.0], 1.0))
    == "a condition needs one weight for each ingredient"
  expect complaint((edit region) => region.step(2, 0.1))
    == "the region has no ingredient with that number"
  expect complaint((edit region) => region.step(0, 0.0))
    == "a step has to be a finite number above 0"
  expect complaint((edit region) => region.at_least([1.0, 1.0], F64.nan()))
    == `a condition has a NaN, or an infinity that doesn't mean "no limit"`
}
