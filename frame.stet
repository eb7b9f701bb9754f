// The coordinates that the walks use, in which the region is solid and roughly round.

// A point or a direction, as it's seen by each wall and in each ingredient.
pub data Vector { slacks: List<F64>, amounts: List<F64> }

// The origin is strictly inside the region. There's one axis for each direction that's left free.
pub type Frame { pub readonly origin: Vector, pub readonly axes: List<Vector> }
  claim every axis in @axes { have_same_sizes(axis, @origin) }

pub spec fn have_same_sizes(a: Vector, b: Vector) -> Bool {
  a.slacks.size == b.slacks.size and a.amounts.size == b.amounts.size
}

pub spec fn Frame.is_same_size(self, other: Frame) -> Bool {
  @axes.size == other.axes.size and have_same_sizes(@origin, other.origin)
}

pub fn Frame.new(take origin: Vector, take axes: List<Vector>) -> Frame {
  proved require every axis in axes { have_same_sizes(axis, origin) }

  Frame { origin, axes }
}

pub fn Frame.dimension(self) -> Size { @axes.size }

// Returns the point that has these coordinates.
pub fn Frame.point(self, coordinates: [F64]) -> Vector {
  proved require coordinates.size == @axes.size

  claim have_same_sizes(result, @origin)

  // The origin is added last, so that a region far from 0 is rounded only once at that size.
  var point = @direction(coordinates)
  point.add_multiple(1.0, @origin)
  point
}

// Returns the sum of the axes, each times its coordinate.
pub fn Frame.direction(self, coordinates: [F64]) -> Vector {
  require coordinates.size == @axes.size

  claim have_same_sizes(result, @origin)

  var sum = Vector {
    slacks: List.filled(@origin.slacks.size, 0.0),
    amounts: List.filled(@origin.amounts.size, 0.0),
  }

  for at, axis in @axes { sum.add_multiple(coordinates[at], axis) }
  sum
}

pub fn Vector.add_multiple(edit self, factor: F64, other: Vector) {
  proved require have_same_sizes(self, other)

  add_multiple(edit @slacks, factor, other.slacks)
  add_multiple(edit @amounts, factor, other.amounts)
}

// Adds `factor` times `other` to `values`.
pub simd fn add_multiple(edit values: [F64], factor: F64, other: [F64]) {
  require values.size == other.size

  for i in 0..values.size { values[i] += factor * other[i] }
}
