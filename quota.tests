// Draws these amounts of one ingredient, and then the last of them forever.
fn fill_from(amounts: [F64], quota: Quota) -> List<F64> {
  quota.fill(turn => [amounts[min(turn, amounts.size - 1)]], blend => blend).map(blend => blend[0])
}

test "the drawing stops once it has both the turns and the different blends, and keeps repeats" {
  amounts = [1.0, 1.0, 2.0, 1.0, 3.0, 4.0, 5.0]
  (turns, different, taken) = each((0, 0, 0), (2, 0, 2), (2, 2, 3), (4, 2, 4), (4, 3, 5), (6, 3, 6))
  expect fill_from(amounts, Quota { turns, different }) == amounts[..taken]
}

test "the drawing soon gives up when no new blend comes, however many were asked for" {
  count = each(3, Size.largest())
  quota = Quota { turns: count, different: count }
  expect fill_from([1.0, 0.0, -0.0], quota) fails Refusal.too_few_found(2)
}

test "the third blend has 60 draws in which to come" {
  quota = Quota { turns: 0, different: 3 }
  expect fill_from([1.0, 2.0] + List.filled(59, 1.0) + [3.0], quota).size == 62
  expect fill_from([1.0, 2.0] + List.filled(60, 1.0) + [3.0], quota) fails Refusal.too_few_found(2)
}

test "draws that give the same blend are repeats" {
  quota = Quota { turns: 0, different: 2 }
  expect quota.fill(turn => [0.25 * F64(turn)], drawn => [drawn[0].floor()]).size == 5
}

test "the first different blends are those that equal no earlier one" (
  picks: List<(u8, u8)>,
  count: u8,
) {
  amounts = [0.0, -0.0, 1.0, 1.0 + F64.epsilon()]
  blends: List<List<F64>> = picks.map(((a, b)) => [amounts[a % 4], amounts[b % 4]])

  var expected = List<List<F64>>()
  for blend in blends { expected.push_unique(blend) }
  expect first_different(blends, count % 11) == expected.first_items(count % 11)
}
