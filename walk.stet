// Hit-and-run: each jump picks a random line through the current point, and lands evenly on the
// part of that line that's inside the region. The line never depends on the point, so a jump is as
// likely as its reverse, and that's what makes the points even in the long run.

import random
import ./frame { Frame, add_multiple }

// `slacks` follows from the coordinates, and is kept so that a jump needn't work it out.
pub type Walk { pub readonly coordinates: List<F64>, slacks: List<F64> }

pub spec fn Walk.fits(self, frame: Frame) -> Bool {
  @coordinates.size == frame.axes.size and @slacks.size == frame.origin.slacks.size
}

pub fn Walk.new(frame: Frame, take coordinates: List<F64>) -> Walk {
  require coordinates.size == frame.dimension()

  claim result.fits(frame)

  Walk { slacks: frame.point(coordinates).slacks, coordinates }
}

// Returns how many sweeps it takes for a walk in a round region to all but forget where it was.
pub fn sweeps_to_forget(dimension: Size) -> Int { dimension + 2 }

pub fn Walk.advance(edit self, frame: Frame, sweeps: Int, edit rng: random.Rng) {
  proved require @fits(frame)

  claim @fits(frame)

  for _ in 0..sweeps { @sweep(frame, edit rng) }

  // This clears the rounding that the jumps have added up.
  @slacks = frame.point(@coordinates).slacks
}

// Makes one jump in any direction, and then one for each dimension along a random axis. The axes
// are that many times cheaper, and the other jump gets out of corners where they're all short.
pub fn Walk.sweep(edit self, frame: Frame, edit rng: random.Rng) {
  proved require @fits(frame)

  claim @fits(frame)

  heading = List.filled_by(frame.dimension(), _ => rng.normal())
  var rates = List.filled(@slacks.size, 0.0)
  for at, axis in frame.axes { add_multiple(edit rates, heading[at], axis.slacks) }
  distance = jump(edit @slacks, rates, rng.float())
  add_multiple(edit @coordinates, distance, heading)

  for _ in 0..frame.dimension() {
    axis = rng.below(frame.dimension())
    @coordinates[axis] += jump(edit @slacks, frame.axes[axis].slacks, rng.float())
  }
}

// Moves to the given share of the way from the wall behind to the wall ahead, and returns how far
// that is. `rates` says how fast each slack changes along the line.
simd fn jump(edit slacks: [F64], rates: [F64], share: F64) -> F64 {
  require slacks.size == rates.size

  // The nearest wall is the one whose slack runs out fastest. Rounding can leave a point just past
  // a wall, and it then counts as touching it.
  var fastest_ahead = 0.0, fastest_behind = 0.0
  for i in 0..slacks.size {
    speed = rates[i] / if slacks[i] > touching { slacks[i] } else { touching }
    fastest_ahead = if speed < fastest_ahead { speed } else { fastest_ahead }
    fastest_behind = if speed > fastest_behind { speed } else { fastest_behind }
  }

  (behind, ahead) = (-1.0 / fastest_behind, -1.0 / fastest_ahead)
  distance = behind + share * (ahead - behind)
  add_multiple(edit slacks, distance, rates)
  distance
}

// Slacks are shares of their peaks, so this is far below their rounding.
const touching = 1e-30
