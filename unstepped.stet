// The ingredients that have no step, and the conditions on them. Given a choice of stepped amounts,
// this charts what's left for them. Only they are in the chart, so its cost hardly grows with the
// stepped ones.

import ./chart { Chart }
import ./frame { Frame, Vector }
import ./refusal { Refusal }
import ./region { Region }
import ./slack { Slack, slacks_of }

// `places` numbers the `count` ingredients that have no step. Conditions that have none of them are
// left out, so a choice has to be known to meet those.
pub type Unstepped {
  pub readonly places: List<Size?>,
  pub readonly count: Size,
  slacks: List<Slack>,
}
  claim are_under(@places, @count) and every slack in @slacks { slack.fits(@places.size) }

pub spec fn are_under(places: [Size?], count: Int) -> Bool {
  every place in places {
    if place is some(number) { number < count }
  }
}

pub fn Unstepped.new(region: Region) -> Unstepped {
  claim result.places.size == region.ingredient_count

  var places = List<Size?>(), count: Size = 0
  for step in region.steps {
    places.push(if step is none { count } else { none })
    if step is none { count += 1 }
  }

  slacks = slacks_of(region).filter(slack => slack.terms.any(term => places[term.0] is not none))
  Unstepped { places, count, slacks }
}

// Returns none if the choice leaves no blend.
pub fn Unstepped.chart(self, choice: [F64], tolerance: F64) -> Chart? fails Refusal {
  proved require choice.size == @places.size

  claim if succeeds and result is some(chart) { chart.tableau.ingredient_count == @count }

  Chart.of(@count, @slacks.map(slack => slack.pin(choice, @places)), [], tolerance)
}

// Returns the frame of a choice's chart, with the stepped amounts put back.
pub fn Unstepped.frame(self, chart: Chart, choice: [F64]) -> Frame fails Refusal {
  proved require choice.size == @places.size, chart.tableau.ingredient_count == @count

  claim if succeeds {
    result.origin.amounts.size == choice.size
      and result.axes.size == chart.tableau.open_edges().size
  }

  part = chart.frame()
  axes = part.axes.map(axis => @placed(axis, choice.map(_ => 0.0)))
  Frame.new(@placed(part.origin, choice), axes)
}

// Fills in a choice with the middle of what it leaves, unless that's nothing. It's for choices that
// settle the whole blend.
pub fn Unstepped.complete(self, choice: [F64], tolerance: F64) -> List<F64>? fails Refusal {
  proved require choice.size == @places.size

  claim if succeeds and result is some(blend) { blend.size == choice.size }

  @frame(try @chart(choice, tolerance), choice).origin.amounts
}

// Returns the blend that each choice settles, or none if some choice leaves no blend.
pub fn Unstepped.complete_all(self, choices: [List<F64>], tolerance: F64) -> List<List<F64>>?
    fails Refusal {
  proved require every choice in choices { choice.size == @places.size }

  claim if succeeds and result is some(blends) {
    blends.size == choices.size and every blend in blends { blend.size == @places.size }
  }

  var blends = List<List<F64>>()
  for choice in choices { blends.push(try @complete(choice, tolerance)) }
  blends
}

fn Unstepped.placed(self, vector: Vector, stepped: [F64]) -> Vector {
  proved require stepped.size == @places.size, vector.amounts.size == @count

  claim result.amounts.size == stepped.size and result.slacks.size == vector.slacks.size

  amounts = List.filled_by(stepped.size, at => {
    if @places[at] is some(place) { vector.amounts[place] } else { stepped[at] }
  })

  Vector { slacks: vector.slacks, amounts }
}
