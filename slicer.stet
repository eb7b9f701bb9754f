// Charts what a choice of stepped amounts leaves the other ingredients. Only those others are in
// the chart, so its cost hardly grows with the stepped ones.

import ./chart { Chart }
import ./frame { Frame, Vector }
import ./refusal { Refusal }
import ./region { Region }
import ./slack { Slack, slacks_of }

// `places` numbers the `count` ingredients that have no step. Conditions that have none of them are
// left out, so a choice has to be known to meet those.
pub type Slicer { pub readonly places: List<Size?>, pub readonly count: Size, slacks: List<Slack> }
  claim are_under(@places, @count) and every slack in @slacks { slack.fits(@places.size) }

pub spec fn are_under(places: [Size?], count: Int) -> Bool {
  every place in places {
    if place is some(number) { number < count }
  }
}

pub fn Slicer.new(region: Region) -> Slicer {
  claim result.places.size == region.ingredient_count

  var places = List<Size?>(), count: Size = 0
  for step in region.steps {
    places.push(if step is none { count } else { none })
    if step is none { count += 1 }
  }

  slacks = slacks_of(region).filter(slack => slack.terms.any(term => places[term.0] is not none))
  Slicer { places, count, slacks }
}

// Returns none if the choice leaves no blend.
pub fn Slicer.chart(self, choice: [F64], tolerance: F64) -> Chart? fails Refusal {
  proved require choice.size == @places.size

  claim if succeeds and result is some(chart) { chart.tableau.ingredient_count == @count }

  Chart.of(@count, @slacks.map(slack => slack.pin(choice, @places)), tolerance)
}

// Returns the frame of a choice's chart, with the stepped amounts put back.
pub fn Slicer.frame(self, chart: Chart, choice: [F64]) -> Frame fails Refusal {
  proved require choice.size == @places.size, chart.tableau.ingredient_count == @count

  claim if succeeds {
    result.origin.amounts.size == choice.size
      and result.axes.size == chart.tableau.open_edges().size
  }

  part = chart.frame()
  axes = part.axes.map(axis => @placed(axis, choice.map(_ => 0.0)))
  Frame.new(@placed(part.origin, choice), axes)
}

// Returns the middle of what a choice leaves, unless that's nothing. It's for choices that settle
// the whole blend.
pub fn Slicer.point(self, choice: [F64], tolerance: F64) -> List<F64>? fails Refusal {
  proved require choice.size == @places.size

  claim if succeeds and result is some(blend) { blend.size == choice.size }

  @frame(try @chart(choice, tolerance), choice).origin.amounts
}

fn Slicer.placed(self, vector: Vector, stepped: [F64]) -> Vector {
  proved require stepped.size == @places.size, vector.amounts.size == @count

  claim result.amounts.size == stepped.size and result.slacks.size == vector.slacks.size

  amounts = List.filled_by(stepped.size, at => {
    if @places[at] is some(place) { vector.amounts[place] } else { stepped[at] }
  })

  Vector { slacks: vector.slacks, amounts }
}
