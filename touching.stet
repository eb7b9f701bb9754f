// The rule for touching. The caller's numbers are uncertain, so a point touches a limit if it
// misses it by no more than the rounding in the condition's terms, of which the limit is one.
//
// Four places apply the rule. Each knows something different about the terms, so they size them
// differently, and using one in place of another would change which blends are on the border.
// - `Slack.rounding_and_drift` has a point or an edge of the solver's, and sizes each term there.
// - `rounding_at` has a finished blend. The blend's sum stands in for the limit, since there may be
//   two limits, and the sum is right beside any that it touches.
// - `Term.slack_after` has only the amounts that the search has chosen so far. It takes the later
//   ones at their most helpful, and its own term at the size that would use up the slack.
// - `rules_out` has no amounts, and has to be right for all of them. So it takes each term at its
//   largest, and adds a margin for its own arithmetic.
//
// uncertainty.stet sets this rounding beside the other sizes that the solver builds from it.

import math
import ./region { Condition }

// The caller's numbers are taken to be uncertain by this fraction, which is some tens of roundings.
// That's why 0.1 + 0.2 counts as 0.3 here.
pub const resolution = 1e-14

// A gap that only touches still counts if closing it takes a long move, which is one of this share
// of the full size. The solver measures that on a condition's terms, and the search on a span.
pub const far_share = 1e-3

// Returns the rounding in terms whose sizes add up to this.
pub inline fn rounding_in(size: F64) -> F64 { resolution * size }

// Returns the size of terms that would have this much rounding.
pub fn size_with(rounding: F64) -> F64 { rounding / resolution }

// Returns the rounding in a condition's terms at a blend.
pub fn rounding_at(condition: Condition, blend: [F64]) -> F64 {
  proved require blend.size == condition.weights.size

  weights = condition.weights
  terms = math.sum_of_pairs(weights, blend, (weight, amount) => (weight * amount).abs())
  rounding_in(terms + math.dot(weights, blend).abs())
}

// Returns how much of a miss that touches is harmless too. Half the tolerance is kept for rounding
// the amounts. The solver passes a row's own doubt, so that its drift is allowed for as well.
pub fn allowance(rounding: F64, tolerance: F64) -> F64 { min(rounding, 0.5 * tolerance) }

pub fn allowances(roundings: [F64], tolerance: F64) -> List<F64> {
  roundings.map(rounding => allowance(rounding, tolerance))
}
