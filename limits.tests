import random
import ./grid { grid_of }
import ./mixtures { Options, Refusal }
import ./quota { Quota }
import ./rounding
import ./test/support/shapes { box, stepped }
import ./slices

test "blends that are the same once they're held within their limits are repeats" {
  // These limits stand in for rounding, and leave just the first ingredient's two amounts.
  region = stepped(box([(0.0, 1.0), (0.0, 1.0)]), [1.0])
  limits: List<(Size, Span)> = [(1, Span { low: 0.5, high: 0.5 })]
  quota = Quota { turns: 0, different: 3 }
  var rng = random.new(1)

  listed = slices.largest(region, [[0.0, 0.0], [1.0, 0.0]], 1e-9) else panic("they're lines")
  expect slices.draw(listed, limits, quota, edit rng) fails Refusal.too_few_found(2)

  grid = grid_of(region)
  (frame, options) = (grid.frame(), Options {})
  expect rounding.draw(grid, frame, limits, quota, options, edit rng) fails Refusal.too_few_found(2)
}
