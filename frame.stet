// The coordinates that the walks use, in which the region is solid and roughly round.

// A point or a direction, as it's seen by each wall and in each ingredient.
pub data Vector { slacks: List<F64>, amounts: List<F64> }

// The origin is strictly inside the region. There's one axis for each direction that's left free.
pub data Frame { origin: Vector, axes: List<Vector> }

pub fn Frame.dimension(self) -> Size { @axes.size }
