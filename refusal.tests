test "each refusal says what's wrong, and where" {
  expect "{Refusal.empty([0, 2])}"
    == "the region is empty: no point meets all of the conditions [0, 2]"
  expect "{Refusal.unbounded(1)}" == "the region is unbounded: nothing limits ingredient 1"
  expect "{Refusal.tolerance_too_tight(Miss { condition: 3, amount: 0.5 })}"
    == "rounding misses condition 3 by 0.5, so raise the tolerance"
  expect "{Refusal.beyond_precision}".contains("too extreme")
  expect "{Refusal.none_weighable}".contains("the steps rule out")
  expect "{Refusal.unsettled}" == "couldn't settle which blends are weighable, if any"
  expect "{Refusal.too_few_blends(1)}"
    == "too few different blends for no repeats: the region has 1"
  expect "{Refusal.too_few_found(57)}".ends_with("found only 57, though there may be more")
}
