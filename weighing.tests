import ./test/support/drawing { tally }
import ./test/support/shapes { weighed_blends }

test "a list gives all of its blends if it's asked to, and knows that it has no more" {
  (steps, total) = each(([0.25, 0.25, 0.25], 15), ([0.25, 0.3, 0.0], 11))
  region = weighed_blends(steps)
  var rng = random.new(1)
  found = weigh(region, Quota { turns: 5, different: total }, Options {}, edit rng)
  expect found is :several(blends) and tally(blends).size == total

  too_many = Quota { turns: 5, different: total + 1 }
  expect weigh(region, too_many, Options {}, edit rng) fails Refusal.too_few_blends(total)
}

test "the places that make up for repeats leave every order equally likely" {
  quota = Quota { turns: each(0, 3), different: 3 }
  var rng = random.new(1), counts = Map<List<Size>, Int>()
  for _ in 0..12_000 {
    counts.increment(Set.of(draw_places(4, quota, edit rng)).keys())
  }

  expect counts.size == 24 and counts.all((_, n) => 420 <= n <= 580)
}
