// Works out split R-hat afresh from the points that `sample` returns, as a caller could.

import mixtures { Options, Region }
import ../test/support/drawing { draw }
import ../test/support/shapes { blends, box, stepped }

fn mean(values: [F64]) -> F64 { values.sum() / F64(values.size) }

fn squares_about_mean(values: [F64]) -> F64 {
  center = mean(values)
  values.sum(value => (value - center).powi(2))
}

// This follows Bayesian Data Analysis (third edition), section 11.4.
fn split_r_hat(values: [F64], walks: Size) -> F64 {
  var halves = List.filled(2 * walks, List<F64>())
  for turn, value in values {
    halves[turn % walks + if turn < values.size / 2 { 0 } else { walks }].push(value)
  }

  (m, n) = (F64(halves.size), F64(halves[0].size))
  between = n / (m - 1.0) * squares_about_mean(halves.map(half => mean(half)))
  within = mean(halves.map(half => squares_about_mean(half) / (n - 1.0)))
  (((n - 1.0) / n * within + between / n) / within).sqrt()
}

data Compared { reported: F64, of_worst_ingredient: F64 }

fn compare(region: Region, walks: Size, seed: Int) -> Compared {
  samples = draw(region, 100 * walks, Options { walks }, seed)
  :spread(spread) = samples.shape else panic("the region has many points")

  var worst = 0.0
  for at in 0..region.ingredient_count {
    worst = max(worst, split_r_hat(samples.points.map(point => point[at]), walks))
  }

  Compared { reported: spread.r_hat, of_worst_ingredient: worst }
}

test "on a line, the reported R-hat is that of the samples, whether it's above 1 or below" {
  walks = each(2, 4, 7)
  runs = List.filled_by(20, seed => compare(box([(2.0, 5.0)]), walks, seed))
  expect runs.all(run => run.reported.is_near(run.of_worst_ingredient, 1e-12))
  expect runs.any(run => run.reported > 1.001) and runs.any(run => run.reported < 0.999)
}

test "with a step, the reported R-hat is that of the weighable samples" (seed: Int) {
  run = compare(stepped(box([(2.0, 5.0)]), [1.0]), 3, seed)
  expect run.reported.is_near(run.of_worst_ingredient, 1e-12)
}

test "no ingredient agrees worse than the reported R-hat says" (seed: Int) {
  run = compare(blends(4), 3, seed)
  expect run.reported >= run.of_worst_ingredient - 1e-12
}

test "a small count gives the first points of the hundred that each walk draws, and their R-hat" {
  (walks, count) = (each(2, 5), each(0, 1, 7))
  few = draw(blends(3), count, Options { walks })
  all = draw(blends(3), 100 * walks, Options { walks })
  expect few.shape == all.shape and few.points == all.points[..count]
}
