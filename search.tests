import ./test/support/shapes { blends, box, stepped }

fn search_of(region: Region) -> Search {
  Search.new(region, List.filled(region.ingredient_count, room(0.0, 1.0)))
}

fn room(low: F64, high: F64) -> Room {
  Room { exact: Span { low, high }, touching: Span { low, high } }
}

test "choices are found by their places, in any order and with repeats" {
  search = search_of(stepped(blends(2), [0.1, 0.1]))
  expect search.count(121) == 11
  expect search.choices_at([7, 0, 10, 7]) == [[0.7, 0.3], [0.0, 1.0], [1.0, 0.0], [0.7, 0.3]]
}

test "a choice is kept if the ingredients with no step might make up the rest" {
  expect search_of(stepped(blends(3), [0.5, 0.0, 0.5])).count(9) == 6
}

test "the search gets through as many combinations as it's asked to, and gives up on far more" {
  // The ingredients that have one amount come last, where they would cost the most tries.
  rooms = List.filled_by(30, at => room(0.0, if at < 8 { 1.0 } else { 0.0 }))
  region = stepped(box(rooms.map(room => (room.exact.low, room.exact.high))), List.filled(30, 1.0))
  expect Search.new(region, rooms).count(256) == 256
  expect Search.new(region, rooms).count(200) is none
}

test "an overlap counts as touching if it's under 1 part in 10^14 of the terms" {
  (overlap, count) = each((0.5e-14, 3), (2e-14, 1))
  var region = stepped(Region.new(2), [0.5, 0.5])
  region.at_most([1.0, 1.0], 0.5 - overlap)
  expect search_of(region).count(9) == count
}

test "a stray weight doesn't rule out a blend that touches its condition" {
  var region = stepped(Region.new(2), [0.5, 0.25])
  region.at_most([1.0, 1e-17], 1.0)
  expect search_of(region).count(15) == 15
}

test "amounts of a very fine step that only differ by rounding are one choice" {
  expect search_of(stepped(blends(3), [0.1, 0.1, each(1e-15, 1e-300)])).count(1000) == 66
}

test "a sum of many terms doesn't round its way out of an equality" {
  var region = stepped(Region.new(3000), List.filled(3000, 0.1))
  region.exactly(List.filled(3000, 1.0), 300.0)
  expect Search.new(region, List.filled(3000, room(0.1, 0.1))).count(1) == 1
}

test "rounding in one term doesn't cost another the last multiples that fit" {
  // As a float, 0.3 times 10 rounds up to 3, by two steps of the second ingredient.
  step = F64(2).powi(-54)
  var region = stepped(Region.new(2), [10.0, step])
  region.at_most([0.3, 1.0], 3.0)
  expect region.contains([10.0, 2.0 * step], 0.0)

  search = Search.new(region, [room(10.0, 10.0), room(0.0, 1.0)])
  expect search.count(10) == 3
}

test "a choice is dropped if no one amount of the only filler meets all of its conditions" {
  // The total leaves 1 - x - z for the filler, and the floor needs at least x of it.
  var region = stepped(blends(3), [0.5, 0.0, 0.5])
  region.at_least([-1.0, 1.0, 0.0], 0.0)
  expect search_of(region).count(9) == 4
}
