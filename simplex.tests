import ./test/support/shapes { blends, box }

fn amounts(tableau: Tableau) -> List<F64> {
  tableau.corner[..tableau.ingredient_count].map(amount => amount.high)
}

test "a corner is found far from the origin" {
  var region = box([(100.0, 200.0), (-50.0, -40.0)])
  region.at_least([1.0, 1.0], 155.0)
  expect region.contains(amounts(first_corner(region, 1e-9)), 0.0)
}

test "an empty region names the conditions that clash, and no others" {
  var region = blends(3)
  region.limit(0, 0.6, 1.0)
  region.at_most([1.0, 2.0, 3.0], 50.0)
  region.limit(1, 0.5, 1.0)
  expect first_corner(region, 1e-9) fails Refusal.empty([0, 3, 4, 6])
}

test "limits that are the wrong way round are empty, even beside an unlimited ingredient" {
  var region = Region.new(2)
  region.limit(0, 2.0, 1.0)
  expect first_corner(region, 1e-9) fails Refusal.empty([0])
}

test "a miss by rounding isn't empty, but a slightly larger one is" {
  var region = box([(0.1, 1.0), (0.2, 1.0)])
  region.at_most([1.0, 1.0], 0.3)
  expect region.contains(amounts(first_corner(region, 1e-9)), 1e-16)

  region.at_most([1.0, 1.0], 0.3 - 1e-13)
  expect first_corner(region, 1e-14) fails Refusal.empty(_)
  expect first_corner(region, 1e-9) fails Refusal.empty(_)
}

test "a clash with a squeezed ingredient names the conditions that squeeze it" {
  var region = box([(0.1, 1.0), (0.2, 1.0)])
  region.at_most([1.0, 1.0], 0.3)
  region.limit(0, 0.5, 1.0)
  expect first_corner(region, 1e-9) fails Refusal.empty([0, 1, 2, 3])
}

test "a region that holds a whole line is unbounded" {
  var region = Region.new(2)
  region.limit(0, 0.0, 1.0)
  expect first_corner(region, 1e-9) fails Refusal.unbounded(1)
}

test "a slack that has no peak is unbounded" {
  var tableau = first_corner(box([(0.0, 1.0), (0.0, F64.infinity())]), 1e-9)
  expect maximize(edit tableau, 4) fails Refusal.unbounded(1)
}

test "Beale's example, on which the steepest edge can cycle, reaches its peak" {
  var region = box(List.filled(4, (0.0, F64.infinity())))
  region.at_most([0.25, -8.0, -1.0, 9.0], 0.0)
  region.at_most([0.5, -12.0, -0.5, 3.0], 0.0)
  region.at_most([0.0, 0.0, 1.0, 0.0], 1.0)
  region.at_least([0.75, -20.0, 0.5, -6.0], -1.0)

  var tableau = first_corner(region, 1e-9)
  maximize(edit tableau, tableau.row_count() - 1)
  expect amounts(tableau) == [1.0, 0.0, 1.0, 0.0]
}
