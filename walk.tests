import ./test/support/shapes { blends }
import ./survey { survey }

test "a jump spans the chord between the nearest walls" {
  (share, distance) = each((0.0, -2.0), (0.5, -0.5), (1.0, 1.0))
  var slacks = [1.0, 3.0, 4.0, 9.0, 5.0]
  expect jump(edit slacks, [-1.0, -1.0, 2.0, 1.0, 0.0], share) == distance
  expect slacks == [1.0 - distance, 3.0 - distance, 4.0 + 2.0 * distance, 9.0 + distance, 5.0]
}

test "a point on a wall, or just past it, jumps inward" {
  var slacks = [each(0.0, -1e-17), 1.0]
  expect jump(edit slacks, [1.0, -1.0], 0.25).is_near(0.25, 1e-15)
}

test "a walk stays in a triangle, and spends a quarter of its time in each corner" {
  frame = survey(blends(3), 1e-9)
  var rng = random.new(1), walk = Walk.new(frame, [0.0, 0.0]), visits = [0; 3]
  for _ in 0..4000 {
    walk.advance(frame, sweeps_to_forget(2), edit rng)
    amounts = frame.point(walk.coordinates).amounts
    expect blends(3).contains(amounts, 1e-15)
    if amounts.find_where(amount => amount > 0.5) is some(corner) { visits[corner] += 1 }
  }

  expect visits.all(count => 900 <= count <= 1100)
}

test "advancing clears the rounding from a walk's slacks" {
  frame = survey(blends(5), 1e-9)
  var rng = random.new(1), walk = Walk.new(frame, [0.0, 0.0, 0.0, 0.0])
  walk.advance(frame, 100, edit rng)
  expect walk.slacks == frame.point(walk.coordinates).slacks
}
