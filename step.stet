// The whole multiples of a step. A step means the decimal that it prints as, and a multiple is the
// nearest float to the exact product, so three steps of 0.1 are 0.3.

// The step is exactly `digits` times 10 to the power of `exponent`.
pub type Step { pub readonly size: F64, digits: Int, exponent: Int }

// This many steps from 0, they're so much closer than the floats that every float is a multiple.
const countless = 1 << 55

type Count = Int where -4 * countless <= it <= 4 * countless

// Returns none unless the size is finite and above 0.
pub fn step_of(size: F64) -> Step? {
  claim (result is not none) == (size.is_finite() and size > 0.0)
  claim if result is some(step) { step.size == size }

  if not (size.is_finite() and size > 0.0) { return none }
  (digits, exponent) = try size.decimal_digits()
  Step { size, digits, exponent }
}

// Returns the greatest multiple that isn't above the amount.
pub fn Step.round_down(self, amount: F64) -> F64 { @neighbors(amount).0 }

// Returns the least multiple that isn't below the amount.
pub fn Step.round_up(self, amount: F64) -> F64 {
  (below, above) = @neighbors(amount)
  if below == amount { below } else { above }
}

pub fn Step.nearest(self, amount: F64) -> F64 {
  (below, above) = @neighbors(amount)
  if amount - below <= above - amount { below } else { above }
}

// Returns the multiples on each side of the amount. If it's a multiple itself, it's the first.
fn Step.neighbors(self, amount: F64) -> (F64, F64) {
  guess = (amount / @size).round().to_int(-countless, countless) else return (amount, amount)
  near = @multiple(guess)
  (below, above) = if near <= amount {
    (near, @multiple(guess + 1))
  } else {
    (@multiple(guess - 1), near)
  }

  if below <= amount < above { return (below, above) }

  // The guess is only further out than that if the count is huge, or the step is subnormal.
  var low: Count = -2 * countless, high: Count = 2 * countless
  while high - low > 1 {
    middle = low + (high - low) / 2
    if @multiple(middle) <= amount { low = middle } else { high = middle }
  }

  (@multiple(low), @multiple(high))
}

// This is infinite if the product is too large for a float.
fn Step.multiple(self, count: Count) -> F64 {
  if count.checked_mul(@digits) is some(product) { return F64.from_decimal(product, @exponent) }
  "{i128(count) * i128(@digits)}e{@exponent}".to_float() else F64.infinity().copysign(F64(count))
}
