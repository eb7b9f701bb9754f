// Numbers with about 32 significant digits, each kept as the sum of two floats ("double-double").
// They keep the error of thousands of pivots far below the rounding in the caller's own numbers.

// `high` is the nearest float to the number, and `low` is what that leaves out.
pub data Wide { high: F64, low: F64 = 0.0 }

pub const zero = Wide { high: 0.0 }
pub const one = Wide { high: 1.0 }

// A sum that's this small beside its terms is taken to be zero. It's far below the rounding in the
// caller's numbers, and our own would otherwise leave specks where there should be nothing.
pub const cancellation = 1e-22

pub inline fn Wide.negated(self) -> Wide { Wide { high: -@high, low: -@low } }

pub inline fn Wide.plus(self, other: Wide) -> Wide {
  highs = exact_sum(@high, other.high)
  sum = exact_sum(highs.high, highs.low + (@low + other.low))

  // Choosing each half by itself lets a loop over this be vectorized.
  is_speck = sum.high.abs() < cancellation * @high.abs()
  Wide { high: if is_speck { 0.0 } else { sum.high }, low: if is_speck { 0.0 } else { sum.low } }
}

pub inline fn Wide.minus(self, other: Wide) -> Wide { @plus(other.negated()) }

pub inline fn Wide.times(self, other: Wide) -> Wide {
  product = @high * other.high
  rounding = @high.mul_add(other.high, -product)
  exact_sum(product, rounding + (@high * other.low + @low * other.high))
}

pub fn Wide.over(self, divisor: Wide) -> Wide {
  estimate = @high / divisor.high
  product = divisor.times(Wide { high: estimate })
  remainder = (@high - product.high) + (@low - product.low)
  exact_sum(estimate, remainder / divisor.high)
}

pub fn Wide.is_below(self, other: Wide) -> Bool { (@high, @low) < (other.high, other.low) }

// Subtracts `factor` times `other` from `vector`.
pub simd fn subtract_multiple(edit vector: [Wide], factor: Wide, other: [Wide]) {
  require vector.size == other.size

  for i in 0..vector.size { vector[i] = vector[i].minus(factor.times(other[i])) }
}

// Zeroes each value that a series of sums has left as a speck beside what it was before them.
pub fn clear_specks(edit values: [Wide], before: [Wide]) {
  require values.size == before.size

  for at, edit value in values {
    if value.high.abs() < cancellation * before[at].high.abs() { value = zero }
  }
}

// This is Knuth's two-sum, which loses nothing.
inline fn exact_sum(a: F64, b: F64) -> Wide {
  high = a + b
  from_b = high - a
  Wide { high, low: (a - (high - from_b)) + (b - from_b) }
}
