// Ways to call `sample` and to count what it gives, for the tests and the scripts.

import mixtures { Options, Refusal, Region, Samples }
import random

// Samples with a fresh generator, so the same call always gives the same answer.
pub fn draw(region: Region, count: Size, options: Options = Options {}, seed: Int = 1) -> Samples {
  var rng = random.new(seed)
  mixtures.sample(region, count, edit rng, options)
}

// Samples with no repeats.
pub fn draw_different(region: Region, count: Size, seed: Int = 1) -> Samples {
  draw(region, count, Options { no_repeats: true }, seed)
}

// Returns the reason why there aren't this many samples with no repeats, or none if there are.
pub fn refusal_of_no_repeats(region: Region, count: Size) -> Refusal? {
  _ = draw_different(region, count) catch reason { return reason }
  none
}

// Counts the points by how they print, so 0.30000000000000004 isn't 0.3.
pub fn tally(points: [List<F64>]) -> Map<Text, Int> {
  var counts = Map<Text, Int>()
  for point in points { counts.increment("{point}") }
  counts
}

// Returns how many numbers a call takes from its generator.
pub fn numbers_used<E>(call: fn(edit random.Rng) fails E) -> F64 {
  var rng = random.new(1), replay = random.new(1), used = 0.0
  call(edit rng)
  next = rng.next()
  while replay.next() != next { used += 1.0 }
  used
}
