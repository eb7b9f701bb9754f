// Decides how long the drawing goes on, and which of the draws are the samples. With no repeats,
// each blend is kept the first time that it comes. If the draws are even and independent, that
// makes each sample an even draw from the blends that haven't come yet.

import ./agreement { Turns }
import ./refusal { Refusal }

// The drawing gives up after this many repeats in a row for each blend that it has found, and one
// more. If there's another blend that's as likely as those, it's missed twice in a billion times.
const patience = 20

// Asks for at least `turns` draws, of which at least `different` are different blends.
pub data Quota { turns: Turns, different: Size = 0 }

// Says that there are as many draws as were asked for, and more only to make up for repeats.
pub spec fn Quota.allows(self, draw_count: Int) -> Bool {
  draw_count == @turns or (draw_count > @turns and @different > 0)
}

// Refuses a quota that a region with just `total` blends can't meet.
pub fn Quota.check(self, total: Size) fails Refusal {
  if total < @different { fail :too_few_blends(total) }
}

// Returns all of the draws, since the walks' agreement has to be measured with the repeats in.
// `blend_of` gives a draw as the caller would get it, since different draws can round to one blend.
// `stet add` can't prove a guard in either closure from what earlier draws did, so leave any such
// guard to a function with a `proved require`.
pub fn Quota.fill(
  self,
  draw: fn(Turns) -> List<F64> fails Refusal,
  blend_of: fn([F64]) -> List<F64>,
) -> List<List<F64>> fails Refusal {
  var draws = List<List<F64>>(), seen = Set<List<u64>>()
  for found in 0..@different {
    for _ in 0..patience * (found + 1) {
      drawn = draw(draws.size)
      is_new = seen.put(key_of(blend_of(drawn)))
      draws.push(drawn)
      if is_new { break }
    }

    if seen.size == found { fail :too_few_found(found) }
  }

  for turn in draws.size..@turns { draws.push(draw(turn)) }
  draws
}

pub spec fn are_different(blends: [List<F64>]) -> Bool {
  every later in 0..blends.size {
    every earlier in 0..later { blends[earlier] != blends[later] }
  }
}

// Returns the first `count` different blends, or all that there are if that's fewer.
pub fn first_different(blends: [List<F64>], count: Size) -> List<List<F64>> {
  claim are_different(result) and result.size <= count
  claim every kept in result {
    any blend in blends { identical(blend, kept) }
  }

  var kept = List<List<F64>>(), seen = Set<List<u64>>()
  for blend in blends {
    if kept.size == count { break }
    if seen.put(key_of(blend)) { kept.push(blend) }
  }

  kept
}

// 0 and -0 are equal, though their bits differ.
fn key_of(blend: [F64]) -> List<u64> {
  blend.map(amount => if amount == 0.0 { u64(0) } else { amount.bits() })
}
