// Draws points evenly from a region that's given by linear equalities and inequalities.
//
//     var region = mixtures.Region.new(3)
//     region.exactly([1.0, 1.0, 1.0], 1.0)
//     for ingredient in 0..3 { region.limit(ingredient, 0.1, 0.7) }
//
//     var rng = random.new(2027)
//     blends = mixtures.sample(region, 1000, edit rng).points

pub module

must not panic

import random
import ./agreement
import ./frame { Frame }
import ./quota { Quota, are_different, first_different }
import ./refusal
import ./region as regions { has_steps, is_inside, is_on_steps, keeps_to_steps }
import ./step as steps
import ./survey { survey }
import ./walk { Walk, sweeps_to_forget }
import ./warm_up { warm_up }
import ./weighing { weigh }

pub type Region = regions.Region
pub type Condition = regions.Condition
pub type InvalidCondition = regions.InvalidCondition
pub type Step = steps.Step
pub type Refusal = refusal.Refusal
pub type Miss = refusal.Miss

pub type Tolerance = F64 where it >= 0.0 and it.is_finite()
pub type WalkCount = Size where it >= 2
pub type Effort = Size where it >= 1

pub data Options {
  // How far a sample may miss a condition, in that condition's own units.
  tolerance: Tolerance = 1e-9,
  // How many separate walks share the samples.
  walks: WalkCount = 4,
  // Multiplies the number of jumps from one sample to the next.
  effort: Effort = 1,
  // Keeps any blend from coming twice. The call is refused if there are too few for that.
  no_repeats: Bool = false,
}

pub type Shape =
  // The conditions and any steps allow only this point, and every sample is a copy of it.
  | single_point(List<F64>)
  | spread(Spread)

pub data Spread {
  // The number of independent directions that the conditions leave free, whatever the steps. It's
  // 1 if they leave so little room that they count as a single point, but several blends are on the
  // steps.
  dimension: Size,
  // How well the walks agree, as the worst split R-hat. It's near 1 if they cover the same ground.
  // Above 1.05, draw again with more effort.
  r_hat: F64,
}

// Each point has an amount for each ingredient. The walks take turns to give them.
pub data Samples { points: List<List<F64>>, shape: Shape }

// Returns `count` points that are spread evenly over the region. If it has steps, they're spread
// over the blends that can be weighed out.
pub fn sample(
  region: Region,
  count: Size,
  edit rng: random.Rng,
  options: Options = Options {},
) -> Samples fails Refusal {
  claim if succeeds { result.points.size == count }
  claim if succeeds and options.no_repeats { are_different(result.points) }
  claim if succeeds {
    every point in result.points { is_inside(point, region, options.tolerance) }
  }

  claim if succeeds and result.shape is :single_point(only) {
    is_inside(only, region, options.tolerance)
      and every point in result.points { identical(point, only) }
  }

  // Stepped amounts are exact multiples, whatever the tolerance.
  claim if succeeds {
    every point in result.points { is_on_steps(point, region, 0.0) }
  }

  claim if succeeds and result.shape is :single_point(only) { is_on_steps(only, region, 0.0) }

  // The survey's verdict is passed on as it is, and reaching one takes no random numbers.
  claim if survey(region, options.tolerance) fails reason {
    fails given and identical(given, reason) and identical(rng, old rng)
  }

  claim if succeeds and result.shape is :spread(spread) {
    survey(region, options.tolerance) returns found
      and spread.dimension == max(1, found.dimension())
  }

  claim if not has_steps(region) and survey(region, options.tolerance) returns found {
    if succeeds {
      match result.shape {
        :single_point(_) => found.dimension() == 0 and identical(rng, old rng)
        :spread(spread) => spread.dimension == found.dimension() > 0
      }
    } else if fails :too_few_blends(total) {
      options.no_repeats and found.dimension() == 0 and total == 1 < count
    } else if fails :too_few_found(different) {
      options.no_repeats and found.dimension() > 0 and different < count
    } else {
      // The only other reason to refuse is a point that really is outside the region.
      (fails :tolerance_too_tight(_) or fails :beyond_precision)
        and any check(_, point, _) failed _ { not is_inside(point, region, options.tolerance) }
    }
  }

  // The points come from walks that were warmed up, and that have had the effort asked for.
  claim if not has_steps(region) and succeeds and result.shape is :spread(_) { take_turns called }
  claim before warm_up(_, walk_count, _) { walk_count == options.walks }
  claim before take_turns(_, walks, _, effort, _) {
    effort == options.effort and last warm_up returned warmed and identical(walks, warmed)
  }

  // The R-hat that's reported is the one that was measured, on all that the walks visited.
  claim if not has_steps(region) and succeeds and result.shape is :spread(spread) {
    last agreement.worst_r_hat returned measured and identical(spread.r_hat, measured)
  }

  claim before agreement.worst_r_hat(_, visits, walk_count) {
    walk_count == options.walks and last take_turns returned taken and identical(visits, taken)
  }

  // With steps, `sample_weighable` makes the claims about the verdict and R-hat.
  claim if has_steps(region) and succeeds {
    last sample_weighable returned weighed and identical(result, weighed)
  }

  var frame = survey(region, options.tolerance)
  if region.steps.any(step => step is not none) {
    return sample_weighable(region, frame.dimension(), count, edit rng, options)
  }

  quota = quota_for(count, options)
  if frame.dimension() == 0 {
    only = frame.origin.amounts
    check(region, only, options.tolerance)
    quota.check(1)
    return Samples { points: List.filled(count, only), shape: :single_point(only) }
  }

  var walks = warm_up(edit frame, options.walks, edit rng)
  visits = take_turns(frame, edit walks, quota, options.effort, edit rng)
  r_hat = agreement.worst_r_hat(frame, visits, options.walks)

  // Even with no steps, points repeat if the region is only a few floats wide.
  points = if options.no_repeats {
    without_repeats(visits.map(coordinates => frame.point(coordinates).amounts), count)
  } else {
    visits[..count].map(coordinates => frame.point(coordinates).amounts)
  }

  for point in points { check(region, point, options.tolerance) }
  Samples { points, shape: :spread(Spread { dimension: frame.dimension(), r_hat }) }
}

// `dimension` is the one that the conditions alone give. They count a region that's as thin as
// their rounding as a single point, though it may hold several weighable blends.
fn sample_weighable(
  region: Region,
  dimension: Size,
  count: Size,
  edit rng: random.Rng,
  options: Options,
) -> Samples fails Refusal {
  claim if succeeds { result.points.size == count }
  claim if succeeds and options.no_repeats { are_different(result.points) }
  claim if succeeds {
    every point in result.points { is_weighable(point, region, options.tolerance) }
  }

  claim if succeeds and result.shape is :single_point(only) {
    is_weighable(only, region, options.tolerance)
      and every point in result.points { identical(point, only) }
  }

  claim if succeeds and result.shape is :spread(spread) { spread.dimension == max(1, dimension) }

  // A spread's R-hat is the one that was measured on the blends drawn, and two of those differ.
  claim if succeeds and result.shape is :spread(spread) {
    last agreement.worst_r_hat_of_blends returned measured and identical(spread.r_hat, measured)
  }

  claim before agreement.worst_r_hat_of_blends(_, compared, walk_count) {
    walk_count == options.walks
      and last weigh returned :several(drawn)
      and identical(compared, drawn)
      and any blend in drawn { blend != drawn[0] }
  }

  quota = quota_for(count, options)
  match weigh(region, quota, options, edit rng) {
    :one(only) => {
      check_weighable(region, only, options.tolerance)
      quota.check(1)
      Samples { points: List.filled(count, only), shape: :single_point(only) }
    }
    :several(blends) => {
      // It takes two different blends to show that there's more than one.
      if blends.all(blend => blend == blends[0]) { fail :unsettled }
      r_hat = agreement.worst_r_hat_of_blends(region, blends, options.walks)

      points = if options.no_repeats { without_repeats(blends, count) } else { blends[..count] }
      for point in points { check_weighable(region, point, options.tolerance) }
      Samples { points, shape: :spread(Spread { dimension: max(1, dimension), r_hat }) }
    }
  }
}

fn quota_for(count: Size, options: Options) -> Quota {
  // The walks go on past a small count, so that there's enough to compare them by.
  turns = max(count, options.walks * agreement.min_points_per_walk)
  Quota { turns, different: if options.no_repeats { count } else { 0 } }
}

// This works on the finished blends, so that nothing rests on how they were drawn.
fn without_repeats(blends: [List<F64>], count: Size) -> List<List<F64>> fails Refusal {
  claim if succeeds { result.size == count and are_different(result) }
  claim if succeeds {
    every kept in result {
      any blend in blends { identical(blend, kept) }
    }
  }

  claim if fails reason { reason is :too_few_found(found) and found < count }

  different = first_different(blends, count)
  if different.size < count { fail :too_few_found(different.size) }
  different
}

// Advances each walk in turn, and returns the coordinates at which they stop.
fn take_turns(
  frame: Frame,
  edit walks: [Walk],
  quota: Quota,
  effort: Effort,
  edit rng: random.Rng,
) -> List<List<F64>> fails Refusal {
  require walks.size > 0
  proved require every walk in walks { walk.fits(frame) }

  claim if fails reason { reason is :too_few_found(found) and found < quota.different }
  claim if succeeds { quota.allows(result.size) }
  claim if succeeds {
    every visit in result { visit.size == frame.axes.size }
  }

  claim if succeeds { Walk.advance.calls.size == effort * result.size }
  claim before Walk.advance(_, _, sweeps, _) { sweeps == sweeps_to_forget(frame.dimension()) }

  quota.fill(
    turn => {
      edit walk = walks[turn % walks.size]
      for _ in 0..effort {
        walk.advance(frame, sweeps_to_forget(frame.dimension()), edit rng)
      }

      walk.coordinates
    },
    coordinates => frame.point(coordinates).amounts,
  )
}

// Tests a point against the caller's own conditions, so that nothing rests on the geometry.
fn check(region: Region, point: [F64], tolerance: Tolerance) fails Refusal {
  require point.size == region.ingredient_count

  claim succeeds == is_inside(point, region, tolerance)
  claim if fails reason {
    match reason {
      :tolerance_too_tight(miss) => {
        miss.condition < region.conditions.size
          and miss.amount == region.conditions[miss.condition].miss(point)
          and miss.amount > tolerance
      }
      :beyond_precision => true
      :empty(_) | :unbounded(_) | :none_weighable | :unsettled => false
      :too_few_blends(_) | :too_few_found(_) => false
    }
  }

  if region.contains(point, tolerance) { return }
  for number, condition in region.conditions {
    amount = condition.miss(point)
    if amount > tolerance and amount.is_finite() {
      fail :tolerance_too_tight(Miss { condition: number, amount })
    }
  }

  fail :beyond_precision
}

spec fn is_weighable(point: [F64], region: Region, tolerance: F64) -> Bool {
  is_inside(point, region, tolerance) and is_on_steps(point, region, 0.0)
}

// A sample has to be exactly on its steps, whatever the tolerance.
fn check_weighable(region: Region, point: [F64], tolerance: Tolerance) fails Refusal {
  require point.size == region.ingredient_count

  claim succeeds == is_weighable(point, region, tolerance)

  if not keeps_to_steps(point, region, 0.0) { fail :beyond_precision }
  check(region, point, tolerance)
}
