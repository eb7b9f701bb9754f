// These regions are small enough to list, which is how their true shares are known.

import ./grid { grid_of }
import ./region { Region }
import ./test/support/drawing { numbers_used, tally }
import ./test/support/shapes { box, stepped, weighed_blends }

fn rounded(region: Region, turns: Size, different: Size = 0) -> List<List<F64>> {
  var rng = random.new(1)
  rounded_with(region, Quota { turns, different }, Options {}, edit rng)
}

fn rounded_with(
  region: Region,
  quota: Quota,
  options: Options,
  edit rng: random.Rng,
) -> List<List<F64>> {
  grid = grid_of(region)
  draw(grid, grid.frame(), [], quota, options, edit rng)
}

test "rounded blends at a corner, on a side and inside are equally likely" {
  counts = tally(rounded(weighed_blends([0.25, 0.25, 0.25]), 15_000))
  expect counts.size == 15 and counts.all((_, n) => 900 <= n <= 1100)
}

test "rounded blends with wide gaps between them are equally likely" {
  set_time_limit(120s)
  var region = weighed_blends([0.02, 0.02, 0.02, 0.02])
  region.exactly([9.0, 12.0, 46.0, 36.0], 21.0)
  counts = tally(rounded(region, 4400))
  expect counts.size == 22 and counts.all((_, n) => 150 <= n <= 250)
}

test "rounded blends with a filler are equally likely, and each has just one amount of it" {
  counts = tally(rounded(weighed_blends([0.25, 0.3, 0.0]), 11_000))
  expect counts.size == 11 and counts.all((_, n) => 900 <= n <= 1100)
}

test "each choice is as likely as the length that it leaves, and that's covered evenly" {
  points = rounded(weighed_blends([0.25, 0.0, 0.0]), 10_000)
  counts = tally(points.map(point => [point[0], (4.0 * point[1]).floor()]))
  expect counts.size == 10 and counts.all((_, n) => 900 <= n <= 1100)
}

// The first ingredient switches between 25 blends of the next two, and 5 of the last.
fn two_clusters() -> Region {
  var region = stepped(box(List.filled(4, (0.0, 1.0))), [1.0, 0.25, 0.25, 0.25])
  region.at_most([1.0, 1.0, 0.0, 0.0], 1.0)
  region.at_most([1.0, 0.0, 1.0, 0.0], 1.0)
  region.at_most([-1.0, 0.0, 0.0, 1.0], 0.0)
  region
}

test "two clusters that share no ingredient get their true shares" {
  counts = tally(rounded(two_clusters(), 6000))
  expect counts.size == 30 and counts.all((_, n) => 150 <= n <= 250)
}

test "where repeats are skipped, a walk doesn't linger in the narrow cluster" {
  set_time_limit(120s)
  is_narrow = rounded(two_clusters(), 10_000, 30).map(blend => blend[0] == 1.0)
  stays = List.filled_by(10_000 - 4, turn => is_narrow[turn] and is_narrow[turn + 4])

  // A share of 0.21 stay if every blend is taken.
  share = F64(stays.count(stay => stay)) / F64(is_narrow.count(narrow => narrow))
  expect share.is_near(5.0 / 30.0, 0.035)
}

test "a limit that rests on a stray weight still holds" {
  var region = stepped(box([(1.0, 1.0), (-1.0, 1.0), (0.0, 1.0)]), [0.0, 0.0, 0.25])
  region.at_most([1.0, 1e-17, 0.0], 1.0)
  region.at_least([0.0, 1.0, 1.0], 0.0)
  expect rounded(region, 1000).all(point => point[1] <= 0.0)
}

test "the walks give up where they find nothing" {
  set_time_limit(120s)
  expect rounded(weighed_blends([0.3, 0.3]), 0) fails Refusal.unsettled
}

test "the walks go on until they have every blend, and give up on one more" {
  (steps, total) = each(([0.25, 0.25, 0.25], 15), ([0.25, 0.3, 0.0], 11))
  expect tally(rounded(weighed_blends(steps), 0, total)).size == total
  expect rounded(weighed_blends(steps), 0, total + 1) fails Refusal.too_few_found(total)
}

// Measures the work of drawing this many blends, by the random numbers that it takes.
fn work(count: Size, effort: Size) -> F64 {
  region = weighed_blends([0.25, 0.0, 0.0])
  numbers_used((edit rng) => {
    _ = rounded_with(region, Quota { turns: count }, Options { effort }, edit rng)
  })
}

test "effort multiplies the jumps from one blend to the next" {
  (usual, raised) = (work(500, 1), work(500, 3))
  warming = work(0, 1)
  expect ((raised - warming) / (usual - warming)).is_near(3.0, 0.3)
}
