// `normal_score`, from ordinary errors to those that overflow.

import math
import particles { Filter, Options, impossible, normal_score }
import random
import ./helpers { Digit }

test "a normal score is the logarithm of the normal density" {
  expect normal_score(0.0, 1.0).exp().is_near(0.3989422804014327, 1e-12)
  expect normal_score(-4.0, 2.0).exp().is_near(0.02699548325659403, 1e-12)
  expect normal_score(each(0.0, 1.0), each(0.0, -1.0, F64.nan())).is_nan()
}

test "a huge error is unlikely, but only an infinite one is impossible" {
  expect normal_score(1.5e154, 1.0).is_near(-1.125e308, 1e293)
  expect normal_score(each(1e200, -1e200), 1.0) == F64.min_value()
  expect normal_score(1.0, 1e-200) == F64.min_value()
  expect normal_score(F64.infinity(), 1.0) == impossible
}

test "a huge error rules no guess out" {
  var filter = Filter<F64>.new([0.0, 1e200], Options { threshold: 0.0 }), rng = random.new(1)
  _ = filter.step(edit rng, (x, _) => x, x => normal_score(0.0 - x, 1.0))
  expect filter.weights()[1] > 0.0
  _ = filter.step(edit rng, (x, _) => x, x => if x == 0.0 { impossible } else { 0.0 })
  expect filter.weights() == [0.0, 1.0]
}

type Power = Int where -1074 <= it <= 1023

// The ratio's digits and its power of two are kept apart here, so only the answer can overflow.
test "a normal score is the true one, or the lowest F64, at any magnitudes" (
  error_digit: Digit,
  deviation_digit: Digit,
  deviation_power: Power,
) {
  deviation = (1.0 + F64(deviation_digit) / 10.0).ldexp(deviation_power)
  for error_power in -1074..=1023 {
    error = (1.0 + F64(error_digit) / 10.0).ldexp(error_power)
    ((a, a_power), (b, b_power)) = (error.frexp(), deviation.frexp())
    half_square = (a * a / (b * b)).ldexp(2 * (a_power - b_power) - 1)
    score = normal_score(error, deviation)
    expect normal_score(-error, deviation) == score
    if half_square.is_finite() {
      expected = -half_square - (b * math.tau.sqrt()).ln() - F64(b_power) * 2.0.ln()
      expect score.is_near(expected, 1e-14 * half_square + 1e-12)
    } else {
      expect score == F64.min_value()
    }
  }
}

test "a normal score is finite for just a finite error and a finite, positive deviation" {
  sizes = [0.0, 5e-324, 1.0, F64.max_value(), F64.infinity(), F64.nan()]
  (error, deviation) = (each(1.0, -1.0) * each(sizes), each(1.0, -1.0) * each(sizes))
  score = normal_score(error, deviation)
  if not (deviation > 0.0) or (error / deviation).is_nan() {
    expect score.is_nan()
  } else if error.is_finite() and deviation.is_finite() {
    expect score.is_finite()
  } else {
    expect score == impossible
  }
}
