// The conditions and steps that a caller states, and the test of whether a point meets them.

import math
import ./step { Step, is_step, step_of }

// Says that the weighted sum of a point's amounts is from `low` to `high`. A side with no limit is
// infinite, and an equality has the same number on both sides.
pub data Condition { weights: List<F64>, low: F64, high: F64 }

pub type InvalidCondition = wrong_weight_count | no_such_ingredient | not_finite | invalid_step

InvalidCondition is Shown {
  fn text(self) -> Text {
    match self {
      :wrong_weight_count => "a condition needs one weight for each ingredient"
      :no_such_ingredient => "the region has no ingredient with that number"
      :not_finite => "a condition has a NaN, or an infinity that doesn't mean \"no limit\""
      :invalid_step => "a step has to be a finite number above 0"
    }
  }
}

// The points that meet a list of conditions, which are numbered from 0 in the order that they're
// added. An ingredient may also have a step, and its amount is then a whole multiple of that.
pub type Region {
  pub readonly ingredient_count: Size,
  pub readonly conditions: List<Condition>,
  pub readonly steps: List<Step?>,
}
  claim @steps.size == @ingredient_count
  claim every condition in @conditions { is_valid(condition, @ingredient_count) }

// A condition has a finite weight for each ingredient, and each side is either finite or open.
pub spec fn is_valid(condition: Condition, ingredient_count: Size) -> Bool {
  condition.weights.size == ingredient_count
    and (every weight in condition.weights { weight.is_finite() })
    and (condition.low.is_finite() or condition.low == -F64.infinity())
    and (condition.high.is_finite() or condition.high == F64.infinity())
}

// Says that a call added the condition and did nothing else, or that it rightly refused to.
pub spec fn adds(before: Region, after: Region, condition: Condition, is_refused: Bool) -> Bool {
  is_refused == not is_valid(condition, before.ingredient_count)
    and after.ingredient_count == before.ingredient_count
    and identical(after.steps, before.steps)
    and identical(
      after.conditions,
      if is_refused { before.conditions } else { before.conditions + [condition] },
    )
}

// Returns a region with no conditions, so amounts can even be negative until they're limited.
pub fn Region.new(ingredient_count: Size) -> Region {
  claim result.ingredient_count == ingredient_count and result.conditions.is_empty()
  claim every step in result.steps { step is none }

  Region { ingredient_count, conditions: [], steps: List.filled(ingredient_count, none) }
}

// Keeps a weighted sum from `low` to `high`. An infinity leaves its side open.
pub fn Region.between(edit self, weights: [F64], low: F64, high: F64) fails InvalidCondition {
  claim adds(old self, self, Condition { weights, low, high }, fails)

  if weights.size != @ingredient_count { fail :wrong_weight_count }
  if not weights.all(weight => weight.is_finite()) { fail :not_finite }
  if not (low < F64.infinity() and high > -F64.infinity()) { fail :not_finite }
  @conditions.push(Condition { weights, low, high })
}

// Fixes a weighted sum, such as the total of all the ingredients.
pub fn Region.exactly(edit self, weights: [F64], value: F64) fails InvalidCondition {
  claim adds(old self, self, Condition { weights, low: value, high: value }, fails)

  @between(weights, value, value)
}

// Puts a ceiling on a weighted sum, such as the cost.
pub fn Region.at_most(edit self, weights: [F64], high: F64) fails InvalidCondition {
  claim adds(old self, self, Condition { weights, low: -F64.infinity(), high }, fails)

  @between(weights, -F64.infinity(), high)
}

// Puts a floor under a weighted sum, such as the protein.
pub fn Region.at_least(edit self, weights: [F64], low: F64) fails InvalidCondition {
  claim adds(old self, self, Condition { weights, low, high: F64.infinity() }, fails)

  @between(weights, low, F64.infinity())
}

// Keeps one ingredient from `low` to `high`. Ingredients are numbered from 0.
pub fn Region.limit(edit self, ingredient: Int, low: F64, high: F64) fails InvalidCondition {
  claim if 0 <= ingredient < @ingredient_count {
    adds(
      old self,
      self,
      Condition { weights: alone(ingredient, @ingredient_count), low, high },
      fails,
    )
  } else {
    fails and identical(self, old self)
  }

  if not (0 <= ingredient < @ingredient_count) { fail :no_such_ingredient }

  var weights = List.filled(@ingredient_count, 0.0)
  weights[ingredient] = 1.0
  @between(weights, low, high)
}

// Keeps one ingredient to whole multiples of `size`, counted from 0. This replaces any step that it
// had, and takes no condition number.
pub fn Region.step(edit self, ingredient: Int, size: F64) fails InvalidCondition {
  claim succeeds == (0 <= ingredient < @ingredient_count and is_step(size))
  claim identical(self, Region { ..old self, steps: @steps })
  claim every at, step in @steps {
    if succeeds and at == ingredient {
      step is some(given) and given.size == size
    } else {
      identical(step, (old @steps)[at])
    }
  }

  if not (0 <= ingredient < @ingredient_count) { fail :no_such_ingredient }
  step = step_of(size) else fail :invalid_step
  @steps[ingredient] = step
}

// The weights that pick out one ingredient.
pub spec fn alone(ingredient: Int, ingredient_count: Size) -> [F64] {
  range_list(0, ingredient_count).map(at => if at == ingredient { 1.0 } else { 0.0 })
}

// Returns the ingredient that a condition limits, if it's about just one.
pub fn sole_ingredient(condition: Condition) -> Size? {
  claim if result is some(at) { at < condition.weights.size }

  if condition.weights.count(weight => weight != 0.0) > 1 { return none }
  condition.weights.find_where(weight => weight != 0.0)
}

// Returns each ingredient that has a step, along with that step.
pub fn steps_of(region: Region) -> List<(Size, Step)> {
  claim every pair in result { pair.0 < region.ingredient_count }

  var stepped = List<(Size, Step)>()
  for ingredient, step in region.steps {
    if step is some(given) { stepped.push((ingredient, given)) }
  }

  stepped
}

// The point's weighted sum less the limit, worked out exactly and then rounded once. This is kept
// apart from `excess_over`, so that a slip there can't change what the claims mean.
pub spec fn exact_excess(weights: [F64], point: [F64], limit: F64) -> F64 {
  var total = math.ExactSum.new()
  total.add_dot(weights, point)
  total.add(-limit)
  total.value()
}

// Says that the point's weighted sum is past neither limit by more than the tolerance. That's only
// known if no term overflows, since `exact_excess` isn't exact otherwise.
pub spec fn meets(point: [F64], condition: Condition, tolerance: F64) -> Bool {
  Condition { weights, low, high } = condition
  is_exact = every at, weight in weights { (weight * point[at]).is_finite() }
  tolerance >= 0.0
    and (not low.is_finite() or (is_exact and exact_excess(weights, point, low) >= -tolerance))
    and (not high.is_finite() or (is_exact and exact_excess(weights, point, high) <= tolerance))
}

pub spec fn has_steps(region: Region) -> Bool {
  any step in region.steps { step is not none }
}

// Says that each stepped amount is within the tolerance of a multiple of its step.
pub spec fn is_on_steps(point: [F64], region: Region, tolerance: F64) -> Bool {
  every at, step in region.steps {
    if step is some(given) { (point[at] - given.nearest(point[at])).abs() <= tolerance }
  }
}

// Says that the point has a finite amount of each ingredient, and meets every condition and step.
pub spec fn is_inside(point: [F64], region: Region, tolerance: F64) -> Bool {
  point.size == region.ingredient_count
    and (every amount in point { amount.is_finite() })
    and (every condition in region.conditions { meets(point, condition, tolerance) })
    and is_on_steps(point, region, tolerance)
}

// Says whether the point has a finite amount of each ingredient, and misses no condition or step by
// more than the tolerance.
pub fn Region.contains(self, point: [F64], tolerance: F64) -> Bool {
  claim if tolerance.is_finite() { result == is_inside(point, self, tolerance) }

  point.size == @ingredient_count
    and point.all(amount => amount.is_finite())
    and @conditions.all(condition => condition.miss(point) <= tolerance)
    and keeps_to_steps(point, self, tolerance)
}

pub fn keeps_to_steps(point: [F64], region: Region, tolerance: F64) -> Bool {
  proved require point.size == region.ingredient_count

  claim result == is_on_steps(point, region, tolerance)

  for at, amount in point {
    step = region.steps[at] else continue
    if not ((amount - step.nearest(amount)).abs() <= tolerance) { return false }
  }

  true
}

// Returns how far the point's weighted sum is outside the limits, or 0 if it's inside them. The sum
// is exact, so large terms that cancel can't hide a miss. If a term overflows, the miss is
// infinite.
pub fn Condition.miss(self, point: [F64]) -> F64 {
  require point.size == @weights.size

  // The miss is the smallest tolerance within which the point meets the condition.
  claim every tolerance: F64 {
    if tolerance.is_finite() { (result <= tolerance) == meets(point, self, tolerance) }
  }

  // One infinite term would outweigh all the finite ones, even if together they're larger.
  has_limit = @low.is_finite() or @high.is_finite()
  if has_limit and @overflows_at(point) { return F64.infinity() }

  below = if @low.is_finite() { -@excess_over(@low, point) } else { 0.0 }
  above = if @high.is_finite() { @excess_over(@high, point) } else { 0.0 }
  max(0.0, max(below, above))
}

fn Condition.overflows_at(self, point: [F64]) -> Bool {
  require point.size == @weights.size

  for at, weight in @weights {
    if not (weight * point[at]).is_finite() { return true }
  }

  false
}

fn Condition.excess_over(self, limit: F64, point: [F64]) -> F64 {
  require point.size == @weights.size

  claim identical(result, exact_excess(@weights, point, limit))

  var total = math.ExactSum.new()
  total.add_dot(@weights, point)
  total.add(-limit)
  total.value()
}
