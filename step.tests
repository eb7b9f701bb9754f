import big { Integer }
import random

fn step(size: F64) -> Step { step_of(size) else panic("the size is valid") }

test "a step is a finite number above 0" (size: F64) {
  expect (step_of(size) is not none) == (0.0 < size < F64.infinity())
  expect step_of(each(0.0, -0.0, -0.25, F64.infinity(), F64.nan())) is none
}

test "multiples are those of the decimal that the step prints as" {
  expect step(0.1).nearest(0.1 + 0.2) == 0.3
  expect step(0.1).nearest(-0.68) == -0.7
  expect step(1.0 / 3.0).nearest(1.0) == 0.9999999999999999
  expect step(1.0 / 3.0).nearest(10000.0) == 9999.999999999999
  expect step(5e-324).nearest(5e-321) == 5e-321
}

test "rounding up or down leaves a multiple alone" {
  expect step(0.1).round_up(0.3) == 0.3 and step(0.1).round_down(0.3) == 0.3
  expect step(0.1).round_up(0.1 + 0.2) == 0.4 and step(0.1).round_down(-0.1 - 0.2) == -0.4
}

test "no steps are 0, and never -0" {
  expect step(0.1).nearest(each(-0.04, -0.0, 0.0)).bits() == 0
  expect step(0.1).round_up(each(-0.09, -0.0)).bits() == 0
}

test "a step that's finer than the floats allows every float" {
  amount = each(0.1 + 0.2, -1e300)
  expect step(each(1e-20, 5e-324)).nearest(amount) == amount
}

test "a multiple past the largest float is never the nearest" {
  expect step(1e308).nearest(F64.max_value()) == 1e308
  expect step(1e305 / 3.0).round_up(F64.max_value()) == F64.infinity()
  expect step(1e305 / 3.0).round_down(-F64.max_value()) == -F64.infinity()
}

fn exact_multiple(size: F64, count: Int) -> F64 {
  (digits, exponent) = size.decimal_digits() else panic("the size is finite")
  ten = Integer.from_int(10)
  product = Integer.from_int(digits).mul_int(count).mul(ten.pow(max(exponent, 0)))
  product.divide_to_float(ten.pow(max(-exponent, 0))) else panic("the product fits a float")
}

test "multiples agree with big integers, for any step and count" (seed: Int) {
  var rng = random.new(seed)
  size = F64.from_decimal(rng.between(1, Int(10).pow(rng.between(1, 17))), rng.between(-323, 270))
  count = rng.between(-(1 << 60), 1 << 60) >> rng.between(0, 60)
  (exact, next) = (exact_multiple(size, count), exact_multiple(size, count + 1))
  expect step(size).nearest(exact) == exact
  if next > exact {
    expect step(size).round_up(exact.nextafter(next)) == next
    expect step(size).round_down(next.nextafter(exact)) == exact
  }
}

fn room(low: F64, high: F64) -> Room {
  Room { exact: Span { low, high }, touching: Span { low: low - 1e-14, high: high + 1e-14 } }
}

test "a multiple that touches a room is in it" {
  expect step(0.1).multiples_in(room(0.1 + 0.2, 0.7 + 0.1)) == Span { low: 0.3, high: 0.8 }
  expect step(0.1).multiples_in(room(0.31, 0.79)) == Span { low: 0.4, high: 0.7 }
  expect step(0.1).multiples_in(room(0.31, 0.39)) is none
}

test "a room that's a point has one multiple, however fine the step is" {
  fine = step(each(1e-15, 1e-20))
  expect fine.multiples_in(room(0.5, each(0.5, 0.5 - 1e-15))) == Span { low: 0.5, high: 0.5 }
}
