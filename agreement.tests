import random
import ./frame { Vector }

test "R-hat matches a case that was worked out by hand" {
  // The halves are [1, 3], [2, 4], [5, 7] and [4, 6], so `within` is 2 and `between` is 10/3.
  values = [1.0, 5.0, 3.0, 7.0, 2.0, 4.0, 4.0, 6.0]
  expect r_hat(values, 2).is_near((13.0 / 6.0).sqrt(), 1e-15)
  expect r_hat(values + [99.0], 2) == r_hat(values, 2)
}

test "walks over the same ground agree, and one that's apart or drifting shows" {
  var rng = random.new(1)
  expect r_hat(List.filled_by(1000, _ => rng.float()), 4).is_near(1.0, 0.01)
  expect r_hat(List.filled_by(1000, turn => rng.float() + F64(Int(turn % 4 == 3))), 4) > 1.5
  expect r_hat(List.filled_by(1000, turn => rng.float() + F64(turn) / 500.0), 4) > 1.5
}

expect r_hat(List.filled(400, 0.5), 4) == F64.infinity()

// The first ingredient is the difference of two coordinates, in tiny units, and the second is
// fixed.
fn slanted() -> Frame {
  Frame.new(Vector { slacks: [], amounts: [1.0, 1.0] }, [1e-200, -1e-200].map(rate => Vector {
    slacks: [],
    amounts: [rate, 0.0],
  }))
}

test "walks that differ only in an ingredient, or only on an axis, don't agree" {
  (in_ingredient, on_axes) = each((0.0, 0.0), (0.02, 0.0), (0.0, 2.0))
  var rng = random.new(1)
  visits = List<List<F64>>.filled_by(1000, turn => {
    walk = F64(turn % 2)
    common = rng.float() + walk * on_axes
    [common, common + 0.01 * rng.float() + walk * in_ingredient]
  })

  worst = worst_r_hat(slanted(), visits, 2)
  expect if in_ingredient + on_axes == 0.0 { worst.is_near(1.0, 0.01) } else { worst > 2.0 }
}

// Two walks take turns, and each goes through the same ten amounts of the first ingredient.
fn blends_with(count: Size, second: fn(Int, F64) -> F64) -> List<List<F64>> {
  List.filled_by(count, turn => [F64(turn / 2 % 10), second(turn, F64(turn / 2 % 10))])
}

test "an ingredient that's held at one amount, or nearly always, doesn't spoil the agreement" {
  odd_turn = each(-1, 7, 200)
  blends = blends_with(201, (turn, _) => if turn == odd_turn { 0.2 } else { 0.1 })
  expect 0.98 < worst_r_hat_of_blends(Region.new(2), blends, 2) < 1.01
}

test "walks that each keep to their own amount disagree, and so do walks that never move" {
  apart = blends_with(200, (turn, _) => 1e-300 * F64(turn % 2))
  expect worst_r_hat_of_blends(Region.new(2), apart, 2) == F64.infinity()
  expect worst_r_hat_of_blends(Region.new(1), List.filled(200, [0.1]), 2) == F64.infinity()
}

test "blends that only disagree across a thin condition are seen to" {
  var region = Region.new(2)
  blends = blends_with(200, (turn, first) => first + 0.001 * F64(turn % 2))
  expect worst_r_hat_of_blends(region, blends, 2) < 1.01
  region.between([-1.0, 1.0], 0.0, 0.001)
  expect worst_r_hat_of_blends(region, blends, 2) > 2.0
}
