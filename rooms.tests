import ./test/support/shapes { blends, box }

test "an ingredient's room is what all of the conditions together leave it" {
  var region = blends(3)
  region.at_most([2.0, 4.0, 6.0], 3.0)
  spans = rooms_of(region, 1e-9).map(room => (room.exact.low, room.exact.high))
  expect spans == [(0.5, 1.0), (0.0, 0.5), (0.0, 0.25)]
}

test "a small amount touches a limit that rounding in a large total has moved" {
  var region = box([(999.7, 999.9), (0.0, 1.0)])
  region.exactly([1.0, 1.0], 1000.0)
  room = rooms_of(region, 1e-9)[1]
  expect 0.1 - 1e-10 < room.touching.low < 0.1 < room.exact.low
  expect room.exact.high < 0.3 < room.touching.high < 0.3 + 1e-10
}
