import ./frame { Vector }

// A strip along the diagonal of its axes, which is 2 long and `ratio` times thinner. Its amounts
// are the distances along it and across it, as shares of the distance to the wall.
fn needle(ratio: F64 = 1000.0) -> Frame {
  Frame.new(Vector { slacks: [1.0, 1.0, 1.0, 1.0], amounts: [0.0, 0.0] }, [
    Vector { slacks: [1.0, -1.0, ratio, -ratio], amounts: [1.0, ratio] },
    Vector { slacks: [1.0, -1.0, -ratio, ratio], amounts: [1.0, -ratio] },
  ])
}

test "a thin, slanted region ends up round" {
  var frame = needle(each(1e3, 1e7)), rng = random.new(each(0..5))
  _ = warm_up(edit frame, 4, edit rng)

  // An even draw from -1 to 1 has a variance of 1/3, which the axes' squares should add up to.
  for amount in 0..2 {
    expect 0.25 < frame.axes.sum(axis => axis.amounts[amount].powi(2)) < 0.42
    expect frame.origin.amounts[amount].abs() < 0.2
  }
}

test "rescaling leaves a walk at the same point" {
  var frame = needle()
  var walks = [Walk.new(frame, [0.25, 0.2505])]
  before = frame.point(walks[0].coordinates)
  rescale(edit frame, edit walks, [0.1, 0.1], [[2.0], [1.5, 0.25]])

  after = frame.point(walks[0].coordinates)
  for at in 0..2 { expect after.amounts[at].is_near(before.amounts[at], 1e-12) }
  for at in 0..4 { expect after.slacks[at].is_near(before.slacks[at], 1e-12) }
}
