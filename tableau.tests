import ./reconcile { Suspects, screen_equalities }

fn reduced(equalities: [(List<F64>, F64)]) -> Tableau {
  var region = Region.new(3)
  for (weights, value) in equalities { region.exactly(weights, value) }

  var tableau = Tableau.new(region), suspects: Suspects = none
  tableau.remove_equalities()
  screen_equalities(tableau, 0.0, edit suspects)
  tableau
}

test "independent equalities each remove a direction, and the corner meets them" {
  tableau = reduced([([1.0, 1.0, 1.0], 6.0), ([1.0, -1.0, 0.0], 1.0), ([0.0, 0.0, 2.0], 2.0)])
  expect tableau.free_edges().is_empty()
  expect tableau.firm_corner()[..3] == [3.0, 2.0, 1.0]
}

test "an equality that repeats another, up to rounding, removes nothing" {
  tableau = reduced([([0.1, 0.2, 0.7], 0.3), ([0.3, 0.6, 2.1], 0.9)])
  expect tableau.free_edges().size == 2
}

test "an equality that differs by more than rounding counts, whatever its units" {
  unit = each(1e-30, 1.0, 1e30)
  tableau = reduced([([1.0, 1.0, 1.0], 1.0), ([unit, unit, unit * (1.0 + 1e-11)], unit)])
  expect tableau.free_edges().size == 1
}

test "equalities that contradict each other are named" {
  expect reduced([
    ([1.0, 1.0, 0.0], 1.0),
    ([0.0, 0.0, 1.0], 1.0),
    ([2.0, 2.0, 0.0], 3.0),
  ]) fails Refusal.empty([0, 2])
  expect reduced([([0.0, 0.0, 0.0], 1.0)]) fails Refusal.empty([0])
}

test "a solution that no float can hold is refused" {
  expect reduced([([1e-300, 0.0, 0.0], 1e300)]) fails Refusal.beyond_precision
}

test "a rate that underflows is refused, and isn't taken for a repeated equality" {
  equalities: List<(List<F64>, F64)> = [([1.0, 1e-200, 0.0], 0.0), ([1e-200, 0.0, 0.0], 0.0)]
  expect reduced(equalities) fails Refusal.beyond_precision
}
