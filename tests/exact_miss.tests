// The claims on `contains` and `miss` take std's exact sum on trust. This checks them against whole
// numbers of any size, in which nothing rounds.

import big { Integer }
import mixtures { Region }
import random

type Finite = F64 where it.is_finite()

data Term { weight: Finite, amount: Finite }

// Every finite float is a whole number once it's multiplied by 2 to this power.
const shift = 1074 + 53

fn whole(value: F64) -> Integer {
  (fraction, exponent) = value.frexp()
  digits = Integer.from_float(fraction.ldexp(53)) else panic("the value is finite")
  digits.shl(shift + exponent - 53)
}

// Returns the float that's nearest to the true miss.
fn true_miss(terms: [Term], low: F64, high: F64) -> F64 {
  var sum = Integer.from_int(0)
  for term in terms { sum = sum.add(whole(term.weight).mul(whole(term.amount))) }

  var worst = Integer.from_int(0)
  for miss in [whole(low).shl(shift).sub(sum), sum.sub(whole(high).shl(shift))] {
    if miss.compare(worst) > 0 { worst = miss }
  }

  worst.divide_to_float(Integer.from_int(1).shl(2 * shift)) else F64.infinity()
}

// std's sum only promises an exact product from this size up.
fn is_tiny(term: Term) -> Bool {
  term.weight != 0.0 and term.amount != 0.0 and (term.weight * term.amount).abs() < 1e-291
}

fn check(terms: [Term], low: F64, high: F64) {
  var region = Region.new(terms.size)
  region.between(terms.map(term => term.weight), low, high)
  point = List<F64>.filled_by(terms.size, at => terms[at].amount)

  miss = region.conditions[0].miss(point)
  if terms.any(term => not (term.weight * term.amount).is_finite()) {
    expect miss == F64.infinity()
  } else if terms.any(term => is_tiny(term)) {
    // Such a term is rounded to a multiple of the smallest float, which can tip the last bit.
    truth = true_miss(terms, low, high)
    speck = F64(terms.size) * 5e-324
    expect truth.nextafter(0.0) - speck <= miss <= truth.nextafter(F64.infinity()) + speck
  } else {
    expect miss == true_miss(terms, low, high)
  }

  expect region.contains(point, miss)
  expect not region.contains(point, miss.nextafter(-1.0))
}

test "the miss is right for any floats" (terms: List<Term>, low: Finite, high: Finite) {
  check(terms, low, high)
}

test "the miss is right to the last bit where a rounded sum would see none" (seed: Int) {
  var rng = random.new(seed)
  terms = List.filled_by(rng.between(1, 40), _ => {
    Term { weight: rng.normal().ldexp(rng.between(-60, 60)), amount: rng.normal() }
  })

  rounded = terms.sum(term => term.weight * term.amount)
  check(terms, rounded, rounded)
}
