// The whole multiples of a step. A step means the decimal that it prints as, and a multiple is the
// nearest float to the exact product, so three steps of 0.1 are 0.3.

// The step is exactly `digits` times 10 to the power of `exponent`.
pub type Step { pub readonly size: F64, digits: Int, exponent: Int }

pub data Span { low: F64, high: F64 }

// The amounts that some conditions allow, and the slightly wider span of those that touch them.
// Rounding can leave the ends of the first the wrong way round.
pub data Room { exact: Span, touching: Span }

// This many steps from 0, they're so much closer than the floats that every float is a multiple.
const countless = 1 << 55

type Count = Int where -4 * countless <= it <= 4 * countless

// std gives every finite number its digits, but doesn't claim to.
pub spec fn is_step(size: F64) -> Bool {
  size.is_finite() and size > 0.0 and size.decimal_digits() is not none
}

// Returns none unless the size is finite and above 0.
pub fn step_of(size: F64) -> Step? {
  claim (result is not none) == is_step(size)
  claim if result is some(step) { step.size == size }

  if not (size.is_finite() and size > 0.0) { return none }
  (digits, exponent) = try size.decimal_digits()
  Step { size, digits, exponent }
}

// Returns the least and greatest multiples in the room, if it has any. A very fine step has many
// that touch each end. They only differ by rounding, so just the nearest one counts.
internal fn Step.multiples_in(self, room: Room) -> Span? {
  (least, greatest) = (@round_up(room.touching.low), @round_down(room.touching.high))
  if not (least <= greatest) { return none }
  if least == greatest { return Span { low: least, high: greatest } }

  low = min(max(@nearest(room.exact.low), least), greatest)
  Span { low, high: min(max(@nearest(room.exact.high), low), greatest) }
}

// Returns the greatest multiple that isn't above the amount.
fn Step.round_down(self, amount: F64) -> F64 { @neighbors(amount).0 }

// Returns the least multiple that isn't below the amount.
internal fn Step.round_up(self, amount: F64) -> F64 {
  (below, above) = @neighbors(amount)
  if below == amount { below } else { above }
}

internal fn Step.nearest(self, amount: F64) -> F64 {
  (below, above) = @neighbors(amount)
  if amount - below <= above - amount { below } else { above }
}

// Returns the multiples on each side of the amount. If it's a multiple itself, it's the first.
fn Step.neighbors(self, amount: F64) -> (F64, F64) {
  guess = (amount / @size).round().to_int(-countless, countless) else return (amount, amount)
  near = @multiple(guess)
  (below, above) = if near <= amount {
    (near, @multiple(guess + 1))
  } else {
    (@multiple(guess - 1), near)
  }

  if below <= amount < above { return (below, above) }

  // The guess is only further out than that if the count is huge, or the step is subnormal.
  var low: Count = -2 * countless, high: Count = 2 * countless
  while high - low > 1 {
    middle = low + (high - low) / 2
    if @multiple(middle) <= amount { low = middle } else { high = middle }
  }

  (@multiple(low), @multiple(high))
}

// This is infinite if the product is too large for a float.
fn Step.multiple(self, count: Count) -> F64 {
  if count.checked_mul(@digits) is some(product) { return F64.from_decimal(product, @exponent) }
  "{i128(count) * i128(@digits)}e{@exponent}".to_float() else F64.infinity().copysign(F64(count))
}
