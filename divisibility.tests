import ./test/support/shapes { stepped }

fn common(strides: [F64]) -> F64? { common_step(strides).map(step => step.size) }

test "the common step is that of the decimals, if floats can hold it" {
  expect common([25.0, 10.0]) == 5.0 and common([0.3, 0.35, 20.0]) == 0.05
  expect common([0.1 * 3.0, 0.7 * 0.3]) == 0.03
  expect common([1e300, 8e-300]) == 8e-300
  expect common([1.0, each(5e-324, 0.0, F64.infinity())]) is none and common([]) is none
}

fn rules_out_total(low: F64, high: F64, last: Span) -> Bool {
  spans = [Span { low: 0.0, high: 0.9 }, Span { low: 0.0, high: 0.9 }, last]
  region = stepped(Region.new(3), [0.3, 0.45])
  rules_out(Condition { weights: [1.0, -1.0, 1.0], low, high }, region, spans)
}

test "a condition is ruled out only if no multiple of the common step even touches it" {
  nothing = Span { low: 0.0, high: 0.0 }
  expect rules_out_total(0.31, 0.44, nothing)
  expect not rules_out_total(0.1 + 0.2, 0.44, nothing)
  expect not rules_out_total(0.31, each(0.15 * 3.0, F64.infinity()), nothing)
  expect not rules_out_total(-F64.infinity(), 0.44, nothing)
}

test "an ingredient with no step can make up as much as its span allows" {
  expect rules_out_total(0.4, 0.4, Span { low: -0.04, high: 0.09 })
  expect not rules_out_total(
    0.4,
    0.4,
    each(Span { low: 0.0, high: 0.1 }, Span { low: -0.05, high: 0.0 }),
  )
}
