// A slack is how far a point is inside one side of a condition. An equality has a single slack,
// which has to stay at 0.

import ./region { Region }
import ./touching { resolution, rounding_in }
import ./wide { Wide }

// A slack is `constant` and `offset` plus the sum of its terms, each of which is an ingredient and
// its weight. The offset holds any loosening and the terms of any pinned amounts. `pinned` is the
// total size of those terms.
// `reach` is how large the condition's limits let its sum be, and says nothing unless it's above 0.
// If the slack is held at 0, `play` is how far from that it could really be.
pub data Slack {
  condition: Size,
  is_equality: Bool,
  constant: F64,
  reach: F64,
  terms: List<(Size, F64)>,
  offset: Wide = wide.zero,
  pinned: F64 = 0.0,
  play: F64 = 0.0,
}

pub spec fn Slack.fits(self, size: Int) -> Bool {
  every term in @terms { term.0 < size }
}

pub fn slacks_of(region: Region) -> List<Slack> {
  claim every slack in result { slack.fits(region.ingredient_count) }

  var slacks = List<Slack>()
  for number, condition in region.conditions {
    is_equality = condition.low == condition.high
    reach = if condition.low.is_finite() {
      max(-condition.low, condition.high)
    } else {
      condition.high
    }

    if condition.low.is_finite() {
      terms = terms_of(condition.weights, 1.0)
      slacks.push(Slack { condition: number, is_equality, constant: -condition.low, reach, terms })
    }

    if condition.high.is_finite() and not is_equality {
      terms = terms_of(condition.weights, -1.0)
      slacks.push(Slack { condition: number, is_equality, constant: condition.high, reach, terms })
    }
  }

  slacks
}

// Returns a slack for every side that has a limit, so an equality gives two that face each other.
pub fn sides_of(region: Region) -> List<Slack> {
  claim every slack in result { slack.fits(region.ingredient_count) }

  slacks = slacks_of(region)
  slacks + slacks.filter(slack => slack.is_equality).map(slack => slack.negated())
}

fn terms_of(weights: [F64], sign: F64) -> List<(Size, F64)> {
  claim every term in result { term.0 < weights.size }

  var terms = List<(Size, F64)>()
  for ingredient, weight in weights {
    if weight != 0.0 { terms.push((ingredient, sign * weight)) }
  }

  terms
}

// Returns the weight of each of `count` ingredients, which is 0 if it has no term.
pub fn Slack.weights(self, count: Size) -> List<F64> {
  proved require @fits(count)

  claim result.size == count

  var weights = List.filled(count, 0.0)
  for (ingredient, weight) in @terms { weights[ingredient] = weight }
  weights
}

// Returns the slack as it's seen by the amounts that have a place, which becomes their number. The
// others are pinned at what they are in the blend.
pub fn Slack.pin(self, blend: [F64], places: [Size?]) -> Slack {
  proved require @fits(blend.size), places.size == blend.size

  claim every term in result.terms { places.has(term.0) }

  var terms = List<(Size, F64)>(), offset = @offset, pinned = @pinned
  for (ingredient, weight) in @terms {
    if places[ingredient] is some(place) {
      terms.push((place, weight))
    } else if blend[ingredient] != 0.0 {
      term = Wide { high: weight }.times(Wide { high: blend[ingredient] })
      (offset, pinned) = (offset.plus(term), pinned + term.high.abs())
    }
  }

  Slack { ..self, terms, offset, pinned }
}

pub fn Slack.negated(self) -> Slack {
  claim every size: Size {
    if @fits(size) { result.fits(size) }
  }

  terms = @terms.map(((ingredient, weight)) => (ingredient, -weight))
  Slack { ..self, constant: -@constant, offset: @offset.negated(), terms }
}

// Returns the slack's value where all of the amounts are 0.
pub fn Slack.at_origin(self) -> Wide { Wide { high: @constant }.plus(@offset) }

// Returns the rounding in the slack's terms, and its drift as well. Without the drift, a speck of
// it would be trusted in a row whose true terms are all 0.
pub fn Slack.own_doubt(self, vector: [Wide], row: Size, is_point: Bool) -> F64 {
  proved require row < vector.size, @fits(vector.size)

  (rounding, drift) = @rounding_and_drift(vector, row, is_point)
  rounding + 2.0 * drift
}

// Returns how much of the slack's drift is more than rounding.
pub fn Slack.excess_drift(self, vector: [Wide], row: Size, is_point: Bool) -> F64 {
  proved require row < vector.size, @fits(vector.size)

  (rounding, drift) = @rounding_and_drift(vector, row, is_point)

  // The drift is measured by a plain sum, which rounds once for each term.
  factor = max(1.0, F64(@terms.size) * F64.epsilon() / resolution)
  max(0.0, drift - factor * rounding)
}

// Returns what the caller's numbers leave uncertain in the slack, and how far the pivots have taken
// its row from the value that the amounts give.
fn Slack.rounding_and_drift(self, vector: [Wide], row: Size, is_point: Bool) -> (F64, F64) {
  proved require row < vector.size, @fits(vector.size)

  var afresh = if is_point { @constant + @offset.high } else { 0.0 }
  offset_size = max(@pinned, @offset.high.abs())

  // Each term is taken alone, since their sizes could add up to more than a float holds.
  var rounding = if is_point {
    rounding_in(@constant.abs()) + rounding_in(offset_size)
  } else {
    0.0
  }

  for (ingredient, weight) in @terms {
    term = weight * vector[ingredient].high
    afresh += term
    rounding += rounding_in(term.abs())
  }

  (rounding, (afresh - vector[row].high).abs())
}

pub fn Slack.size_of_terms(self, vector: [Wide]) -> F64 {
  proved require @fits(vector.size)

  @terms.sum(((ingredient, weight)) => (weight * vector[ingredient].high).abs())
}
