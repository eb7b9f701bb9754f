// The reasons why a region isn't sampled.

pub type Refusal =
  // No point meets all of these conditions, which are given by their numbers.
  | empty(List<Size>)
  // The region has points, but this ingredient's amount can rise or fall without end.
  | unbounded(Size)
  // Rounding a sample to floats made it miss a condition by more than the tolerance.
  | tolerance_too_tight(Miss)
  // The numbers are so extreme that floats can't settle the region's shape.
  | beyond_precision
  // Some points meet the conditions, but none of them is on the steps.
  | none_weighable
  // The weighable blends were too hard to find, or to rule out.
  | unsettled
  // No repeats were asked for, and there are only this many different blends.
  | too_few_blends(Size)
  // No repeats were asked for, and only this many different blends were found. There may be more.
  | too_few_found(Size)

pub data Miss { condition: Size, amount: F64 }

Refusal is Shown {
  fn text(self) -> Text {
    match self {
      :empty(conflict) => "the region is empty: no point meets all of the conditions {conflict}"
      :unbounded(ingredient) => "the region is unbounded: nothing limits ingredient {ingredient}"
      :tolerance_too_tight(miss) => {
        "rounding misses condition {miss.condition} by {miss.amount}, so raise the tolerance"
      }
      :beyond_precision => "the conditions' numbers are too extreme to work with as floats"
      :none_weighable => "no blend is weighable: the steps rule out all that the conditions allow"
      :unsettled => "couldn't settle which blends are weighable, if any"
      :too_few_blends(total) => "too few different blends for no repeats: the region has {total}"
      :too_few_found(found) => {
        "too few different blends for no repeats: found only {found}, though there may be more"
      }
    }
  }
}
