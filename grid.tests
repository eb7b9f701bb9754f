import ./test/support/shapes { box, stepped, weighed_blends }

// Every stepped amount is from `low` to 1.
pub fn grid_of(region: Region, low: F64 = 0.0) -> Grid {
  spans = List.filled(region.ingredient_count, Span { low, high: 1.0 })
  Grid.of(region, spans, 1e-9) else panic("the region isn't empty")
}

fn Grid.blend_of(self, amounts: [F64]) -> List<F64>? { @blend_at(Vector { amounts, slacks: [] }) }

fn Grid.leading(self) -> List<Size> { @leaders.map(leader => leader.ingredient) }

test "the coarsest steps lead, and the finest follows" {
  grid = grid_of(weighed_blends([0.1, 0.01, 0.25]))
  expect grid.leading() == [2, 0] and grid.slides.is_empty()
  expect grid.leaders[1].direction.amounts[2] == 0.0
  expect grid.blend_of([0.1, 99.0, 0.25]) == [0.1, 0.65, 0.25]
}

test "ingredients with no step slide without moving the stepped ones" {
  grid = grid_of(weighed_blends([0.1, 0.0, 0.0]))
  expect grid.leading() == [0] and grid.slides is [slide] and slide.amounts[0] == 0.0
}

test "a follower has to land on a multiple, within its limits" {
  grid = grid_of(weighed_blends([0.3, 0.25, 0.1]))
  expect grid.blend_of([0.3, 0.5, 0.0]) == [0.3, 0.5, 0.2]
  expect grid.blend_of(each([0.3, 0.25, 0.0], [0.6, 0.5, 0.0])) is none
}

test "a follower that rounding leaves past its limit touches it" {
  expect grid_of(weighed_blends([0.1, 0.1, 0.01])).blend_of([0.1, 0.9, 0.5]) == [0.1, 0.9, 0.0]

  with_filler = grid_of(weighed_blends([0.1, 1e-12, 0.0]))
  expect with_filler.blend_of([0.1, 0.9, 0.5]) is some(blend) and blend[2].abs() < 1e-16
  expect with_filler.blend_of([0.1, 0.900000000001, 0.5]) is none
}

test "an ingredient that only a stray weight moves is a follower" {
  var region = stepped(box(List.filled(3, (0.0, 1.0))), [0.1, 0.1, 0.1])
  region.exactly([1.0, 1.0, 1e-17], 1.0)
  expect grid_of(region).leading() == [0, 2]
  expect grid_of(region).blend_of([0.3, 0.0, 0.5]) == [0.3, 0.7, 0.5]
}

test "followers that nearly parallel equalities leave in doubt still have to meet them" {
  var region = weighed_blends([0.1, 1e-7, 3e-8])
  region.exactly([0.0, 1.0, 1.0 + 1e-8], 0.5 + 0.2e-8)
  expect grid_of(region).blend_of([0.5, 0.3, 0.2]) is none
}

test "a stray weight doesn't make a leader in a region that's centered on 0" {
  var region = stepped(box(List.filled(3, (-1.0, 1.0))), [0.1, 0.1, 0.1])
  region.exactly([1.0, 3.0, 1e-17], 0.0)
  expect grid_of(region, low: -1.0).leading() == [1, 2]
}
