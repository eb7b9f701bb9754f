import random
import ./frame { Vector }

test "a case that was worked out by hand" {
  // The halves are [1, 3], [2, 4], [5, 7] and [4, 6], so `within` is 2 and `between` is 10/3.
  values = [1.0, 5.0, 3.0, 7.0, 2.0, 4.0, 4.0, 6.0]
  expect r_hat(values, 2).is_near((13.0 / 6.0).sqrt(), 1e-15)
  expect r_hat(values + [99.0], 2) == r_hat(values, 2)
}

test "walks over the same ground agree, and one that's apart or drifting shows" {
  var rng = random.new(1)
  expect r_hat(List.filled_by(1000, _ => rng.float()), 4).is_near(1.0, 0.01)
  expect r_hat(List.filled_by(1000, turn => rng.float() + F64(Int(turn % 4 == 3))), 4) > 1.5
  expect r_hat(List.filled_by(1000, turn => rng.float() + F64(turn) / 500.0), 4) > 1.5
}

expect r_hat(List.filled(400, 0.5), 4) == F64.infinity()

// The first ingredient is the difference of two coordinates, in tiny units, and the second is
// fixed.
fn slanted() -> Frame {
  Frame.new(Vector { slacks: [], amounts: [1.0, 1.0] }, [1e-200, -1e-200].map(rate => Vector {
    slacks: [],
    amounts: [rate, 0.0],
  }))
}

test "walks that differ only in an ingredient, or only on an axis, don't agree" {
  (in_ingredient, on_axes) = each((0.0, 0.0), (0.02, 0.0), (0.0, 2.0))
  var rng = random.new(1)
  visits = List<List<F64>>.filled_by(1000, turn => {
    walk = F64(turn % 2)
    common = rng.float() + walk * on_axes
    [common, common + 0.01 * rng.float() + walk * in_ingredient]
  })

  worst = worst_r_hat(slanted(), visits, 2)
  expect if in_ingredient + on_axes == 0.0 { worst.is_near(1.0, 0.01) } else { worst > 2.0 }
}
