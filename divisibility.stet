// Spots a condition that no sum of whole steps can meet, as when 25 kg bags are to total 1,010 kg.
// With many ingredients, a search would never get to the end of showing that.

import ./region { Condition, Region }
import ./step { Span, Step, step_of }
import ./touching { resolution }

// A weight times a step is rounded to fewer digits than this has, which drops the floats' own
// error.
const digit_limit = 1_000_000_000_000_000

type Exponent = Int where -402 <= it <= 402

// `spans` has each ingredient's least and greatest amount. A result of false says nothing.
pub fn rules_out(condition: Condition, region: Region, spans: [Span]) -> Bool {
  proved require spans.size == region.ingredient_count, spans.size == condition.weights.size

  // The terms that go in steps have to sum to something from `low` to `high`.
  var low = condition.low, high = condition.high, strides = List<F64>(), size = 0.0
  for at, weight in condition.weights {
    (first, last) = (weight * spans[at].low, weight * spans[at].high)
    size += max(first.abs(), last.abs())
    if first != last and region.steps[at] is some(step) and step.size >= F64.smallest_normal() {
      strides.push(weight.abs() * step.size)
    } else {
      (low, high) = (low - max(first, last), high - min(first, last))
    }
  }

  // This is no less than the rounding at any blend, along with that of each stride and each sum
  // above. Too wide a margin only leaves the matter to the search.
  margin = (3.0 + F64(spans.size)) * resolution * size
  common = common_step(strides) else return false
  common.round_up(low - margin) > high + margin
}

// Returns the greatest common divisor of some decimals, unless floats can't hold it.
fn common_step(strides: [F64]) -> Step? {
  var decimals = List<(Int, Exponent)>()
  for stride in strides {
    invariant every decimal in decimals { decimal.0 <= digit_limit }

    (digits, exponent) = try stride.decimal_digits()
    decimals.push(
      if digits < digit_limit {
        (digits, exponent)
      } else if digits < 10 * digit_limit {
        ((digits + 5) / 10, exponent + 1)
      } else {
        ((digits + 50) / 100, exponent + 2)
      }
    )
  }

  // The divisor counts units of 10 to the power of `unit`. Only its remainder matters as they
  // shrink.
  var divisor = 0, unit = 0
  for (digits, exponent) in decimals.sorted_by(decimal => -decimal.1) {
    if digits <= 0 { return none }
    for _ in exponent..unit { divisor = divisor * 10 % digits }
    (divisor, unit) = (divisor.gcd(digits), exponent)
  }

  size = F64.from_decimal(divisor, unit)
  if size < F64.smallest_normal() { none } else { step_of(size) }
}
