import ./test/support/drawing { draw, numbers_used }
import ./test/support/shapes { blends, box }

fn feed() -> Region {
  var region = box([(0.1, 0.6), (0.0, 0.5), (0.05, 0.3), (0.0, 0.02)])
  region.exactly([1.0, 1.0, 1.0, 1.0], 1.0)
  region.at_most([2.0, 3.5, 6.0, 40.0], 3.6)
  region
}

test "exactly as many blends are drawn as were asked for, and each meets the conditions" {
  count = each(0, 1, 3, 4, 101)
  var rng = random.new(1)
  samples = sample(feed(), count, edit rng, Options { tolerance: 1e-14, walks: each(2, 7) })
  expect samples.shape is :spread(spread) and spread.dimension == 3 and 0.98 < spread.r_hat < 1.05
  expect samples.points.size == count
  expect Set.of(samples.points.map(point => point[0].bits())).size == count

  for point in samples.points {
    [a, b, c, d] = point else panic("a blend has four amounts")
    expect (a + b + c + d).is_near(1.0, 1e-14) and 2.0 * a + 3.5 * b + 6.0 * c + 40.0 * d <= 3.6
    expect 0.1 <= a <= 0.6 and 0.0 <= b <= 0.5 and 0.05 <= c <= 0.3 and 0.0 <= d <= 0.02
  }
}

test "the samples depend on the random numbers and nothing else" {
  var first = random.new(1), again = random.new(1)
  points = sample(feed(), 5, edit first).points
  expect sample(feed(), 5, edit again).points == points
  expect sample(feed(), 5, edit again).points != points
}

test "a budget that only the cheapest blend meets gives that single point" {
  var region = blends(3), rng = random.new(1)
  region.at_most([5.0, 2.0, 3.0], 2.0)

  count = each(0, 3)
  samples = sample(region, count, edit rng)
  expect samples.shape == :single_point([0.0, 1.0, 0.0])
  expect samples.points == List.filled(count, [0.0, 1.0, 0.0])
}

test "empty and unbounded regions are refused with different reasons" {
  var cheap = blends(2), rng = random.new(1)
  cheap.at_most([2.0, 3.0], 1.5)
  count = each(0, 5)
  expect sample(cheap, count, edit rng) fails Refusal.empty([0, 2, 3])

  endless = box([(0.0, 1.0), (0.0, F64.infinity())])
  expect sample(endless, count, edit rng) fails Refusal.unbounded(1)
}

test "a loose tolerance neither fills an empty region nor flattens a thin one" {
  var rng = random.new(1)
  loose = Options { tolerance: 0.1 }
  expect sample(box([(1.0, 0.999)]), 1, edit rng, loose) fails Refusal.empty([0])
  expect sample(box([(0.999, 1.0)]), 1, edit rng, loose).shape is :spread(_)
}

test "a tolerance that floats can't meet is refused, and a looser one works" {
  var region = box([(0.0, 1e12), (0.0, 1e12)]), rng = random.new(1)
  region.exactly([0.3, 0.7], 1e11)
  expect sample(region, 20, edit rng) fails Refusal.tolerance_too_tight(Miss { condition: 2, .. })
  expect sample(region, 20, edit rng, Options { tolerance: 1e-3 }).points.size == 20
}

test "a single point that misses the tolerance is refused" {
  var region = Region.new(1), rng = random.new(1)
  region.exactly([3.0], 1.0)
  expect sample(region, 1, edit rng, Options { tolerance: 0.0 }) fails Refusal.tolerance_too_tight(
    _
  )
}

test "the default options are those that the README states" {
  Options { tolerance, walks, effort, no_repeats } = Options {}
  expect tolerance == 1e-9 and walks == 4 and effort == 1 and not no_repeats
}

test "with no options, a miss of 4.7e-10 is allowed and one of 3.7e-9 isn't" {
  var small = Region.new(1), large = Region.new(1), rng = random.new(1)
  small.exactly([3.0], 1e7)
  large.exactly([3.0], 1e8)

  expect sample(small, 1, edit rng).points == [[1e7 / 3.0]]
  miss = Miss { condition: 0, amount: F64(2).powi(-28) }
  expect sample(large, 1, edit rng) fails Refusal.tolerance_too_tight(miss)
}

test "a point whose terms overflow is beyond precision, since no tolerance would help" {
  var region = Region.new(1)
  region.at_least([2.0], 0.0)
  expect check(region, [1e308], 1e-9) fails Refusal.beyond_precision
}

test "walks that are stuck in different places are seen to disagree" {
  var frame = survey(box([(0.0, 1.0), (0.0, 1.0)]), 1e-9), rng = random.new(1)

  // The axes are now nearly parallel, so the walks can hardly move sideways.
  frame = Frame.new(frame.origin, [frame.direction([1.0, 0.001]), frame.direction([1.0, -0.001])])
  var walks = [-100.0, 100.0].map(offset => Walk.new(frame, [offset, -offset]))
  visits = take_turns(frame, edit walks, Quota { turns: 200 }, 1, edit rng)
  expect agreement.worst_r_hat(frame, visits, 2) > 2.0
}

test "more effort brings walks together that were slow to meet" {
  var frame = survey(box([(0.0, 1.0), (0.0, 1.0)]), 1e-9), rng = random.new(1)
  frame = Frame.new(frame.origin, [frame.direction([1.0, 0.02]), frame.direction([1.0, -0.02])])
  r_hats = [1, 100].map(effort => {
    var walks = [-10.0, 10.0].map(offset => Walk.new(frame, [offset, -offset]))
    agreement.worst_r_hat(
      frame,
      take_turns(frame, edit walks, Quota { turns: 200 }, effort, edit rng),
      2,
    )
  })

  expect r_hats[0] > 1.05 and r_hats[1] < 1.02
}

// Measures the work of drawing this many blends, by the random numbers that it takes.
fn work(count: Size, options: Options) -> F64 {
  numbers_used((edit rng) => { _ = sample(feed(), count, edit rng, options) })
}

// The walks forget so quickly that the samples can't show the effort, but the work that's done can.
test "effort multiplies the jumps from one sample to the next" {
  effort = each(2, 5)
  usual = work(800, Options {}) - work(400, Options {})
  raised = work(800, Options { effort }) - work(400, Options { effort })
  expect usual > 0.0 and (raised / usual).is_near(F64(effort), 0.05)
}

test "the warm-up stops once the region is round, and costs less than 800 samples" {
  per_400 = work(800, Options {}) - work(400, Options {})
  expect work(400, Options {}) - per_400 < 2.0 * per_400
}

data Pair { first: F64, second: F64 }

test "any floats at all give samples or a refusal" (
  conditions: List<(Pair, Pair)>,
  is_boxed: Bool,
) {
  var region = if is_boxed { box([(-1.0, 1.0), (-1.0, 1.0)]) } else { Region.new(2) }
  for (weights, limits) in conditions {
    region.between([weights.first, weights.second], limits.first, limits.second) catch _ {}
  }

  var rng = random.new(1)
  no_repeats = each(false, true)
  samples = sample(region, 3, edit rng, Options { no_repeats }) catch _ { return }
  if no_repeats {
    expect samples.points is [a, b, c] and a != b and a != c and b != c
  }

  expect samples.points.size == 3 and samples.points.all(point => region.contains(point, 1e-9))
  if samples.shape is :spread(spread) { expect spread.r_hat.is_finite() }
}

test "regions near the ends of the floats are sampled, and one past them is refused" {
  var rng = random.new(1)
  limits = each((0.0, 1e-300), (1e-300, 1.0), (5e-324, 1.0), (-1e300, 1e300))
  shape = sample(box([limits, (0.0, 1.0)]), 3, edit rng).shape
  expect shape is :spread(spread) and spread.dimension == 2

  widest = box([(-F64.max_value(), F64.max_value())])
  expect sample(widest, 3, edit rng) fails Refusal.beyond_precision
}

// The first share is fixed at 0.3, and the other two can trade freely.
fn with_one_fixed() -> Region {
  var region = blends(3)
  region.limit(0, 0.3, 0.3)
  region
}

test "a floor that every blend meets, with a stray weight in it, doesn't leave a single point" {
  var region = with_one_fixed(), rng = random.new(1)

  // The second floor is 0.3 as well, but for rounding.
  region.at_least([1.0, 1e-18, 0.0], each(0.3, 0.1 + 0.2))
  samples = sample(region, 200, edit rng)
  expect samples.shape is :spread(spread) and spread.dimension == 1
  expect samples.points.any(point => point[1] < 0.1) and samples.points.any(point => point[1] > 0.6)
}

test "a trace ingredient stays free under a floor that the bulk already meets" {
  var region = box([(0.0, 1.0), (0.0, 1.0), (0.0, 1e-15)]), rng = random.new(1)
  region.exactly([1.0, 1.0, 0.0], 1.0)
  region.at_least([1.0, 1.0, 1.0], 1.0)
  expect sample(region, 1, edit rng).shape is :spread(spread) and spread.dimension == 2
}

fn without_ingredients(floor: F64) -> Region {
  var region = Region.new(0)
  region.at_most([], 1.0)
  region.at_least([], floor)
  region
}

test "a region with no ingredients is a single point, unless a condition rules out a sum of 0" {
  expect draw(without_ingredients(1.0), 3) fails Refusal.empty([1])
  expect draw(without_ingredients(0.0), 3)
    == Samples { points: [[], [], []], shape: :single_point([]) }
}
