// Means, variances, probabilities, quantiles and the heaviest guess.

import math
import particles { Filter, normal_score }
import random
import ./helpers { Digit, numbered, weigh }

test "estimates, worked by hand" {
  var filter = numbered(4)
  _ = weigh(edit filter, [0.2, 0.0, 0.5, 0.3])

  // The guess that's ruled out mustn't be measured.
  values = [30.0, F64.nan(), 10.0, 20.0]
  expect filter.mean(state => values[state]).is_near(17.0, 1e-12)
  expect filter.variance(state => values[state]).is_near(61.0, 1e-12)
  expect filter.probability(state => state >= 2).is_near(0.8, 1e-12)
  expect filter.heaviest() == 2

  (fraction, expected) = each((0.0, 10.0), (0.49, 10.0), (0.51, 20.0), (0.81, 30.0), (1.0, 30.0))
  expect filter.quantile(fraction, state => values[state]) == expected
}

// These include a tie, a near tie, and some that are too light to change a sum.
const likelihood_table = [0.0, 1.0, 0.5, 0.25, 0.999, 1.0, 1e-3, 1e-15, 1e-100, 1e-280]

test "estimates agree with plain sums" (guesses: [(Digit, Digit); 5], tenths: Digit) {
  likelihoods = guesses.map(((at, _)) => likelihood_table[at])
  values = guesses.map(((_, value)) => F64(value))
  total = math.sum(likelihoods)
  var filter = numbered(5)
  if total == 0.0 {
    expect weigh(edit filter, likelihoods) fails :ruled_out
    return
  }

  _ = weigh(edit filter, likelihoods)
  mean = math.dot(likelihoods, values) / total
  variance = math.dot(likelihoods, values.map(value => (value - mean).powi(2))) / total
  expect filter.mean(state => values[state]).is_near(mean, 1e-12)
  expect filter.variance(state => values[state]).is_near(variance, 1e-12)
  expect some(filter.heaviest()) == likelihoods.find_where(a => likelihoods.all(b => a >= b))

  // Even the lightest guess counts, so this tolerance is relative.
  for guess, likelihood in likelihoods {
    chance = likelihood / total
    expect filter.probability(state => state == guess).is_near(chance, 1e-12 * chance)
  }

  fraction = F64(tenths) / 9.0
  quantile = filter.quantile(fraction, state => values[state])
  below = math.dot(likelihoods, values.map(value => if value < quantile { 1.0 } else { 0.0 }))
  above = math.dot(likelihoods, values.map(value => if value > quantile { 1.0 } else { 0.0 }))
  expect below / total <= fraction * (1.0 + 1e-12)
    and above / total <= (1.0 - fraction) * (1.0 + 1e-12)
  expect filter.probability(state => values[state] == quantile) > 0.0
}

// Weights and values that are powers of two can be multiplied exactly, whatever their sizes. These
// are their exponents. The weights run from ordinary ones to some that are far too small for an
// F64.
const weight_powers = [0, -1, -60, -700, -1020, -1030, -1100, -2000, -2100, -1_000_000]
const value_powers = [0, 1, -300, 60, 400, 511, 520, 1000, 1022, 1023]

test "the mean and variance follow Bayes' rule at any magnitudes" (
  guesses: [(Digit, Digit, Bool); 3],
) {
  powers = guesses.map(((at, _, _)) => weight_powers[at])
  values = guesses.map(((_, at, is_negative)) => {
    (if is_negative { -1.0 } else { 1.0 }).ldexp(value_powers[at])
  })

  // On this scale, the heaviest weight is 1.
  top = powers.max() else panic("there are three guesses")
  shifts = powers.map(power => power - top)
  var filter = numbered(3), rng = random.new(1)
  _ = filter.step(edit rng, (state, _) => state, state => F64(shifts[state]) * 2.0.ln())

  total = math.sum_of(shifts, shift => 1.0.ldexp(shift))
  terms = List.filled_by(3, i => (values[i] / total).ldexp(shifts[i]))
  tolerance = math.sum_of(terms, term => 1e-9 * term.abs())
  expect filter.mean(state => values[state]).is_near(math.exact_sum(terms), tolerance)

  // The variance is also the sum over each pair of both weights times their distance squared.
  variance = math.sum_of([(0, 1), (0, 2), (1, 2)], ((i, j)) => {
    (digits, power) = ((0.5 * values[i] - 0.5 * values[j]) / total).frexp()
    (4.0 * digits * digits).ldexp(2 * power + shifts[i] + shifts[j])
  })

  // A variance can be right at the edge of overflow, so infinity counts as the highest F64.
  expected = min(variance, F64.max_value())
  estimate = min(filter.variance(state => values[state]), F64.max_value())
  expect estimate.is_near(expected, 1e-9 * expected + 1e-322)
}

type Finite = F64 where it.is_finite()

// The size of the weighted sum of `value - center`, which is 0 at the exact mean.
fn imbalance(weights: [F64], values: [F64], center: F64) -> F64 {
  math.exact_dot(weights + weights, values + List.filled(values.size, -center)).abs()
}

test "a mean is the nearest F64 to the exact one" (
  guesses: [(Digit, Bool); 5],
  a: Finite,
  b: Finite,
) {
  var filter = numbered(6)
  _ = weigh(edit filter, [0.3] + guesses.map(((at, _)) => likelihood_table[at]))
  values = [a] + guesses.map(((_, is_a)) => if is_a { a } else { b })
  mean = filter.mean(state => values[state])
  expect min(a, b) <= mean <= max(a, b)

  // A mean that's all but halfway between two F64s may go to either. Each product that underflows,
  // there or here, can be off by the smallest F64.
  neighbor = mean.nextafter(each(F64.min_value(), F64.max_value()))
  expect imbalance(filter.weights(), values, mean)
    <= 1.000001 * imbalance(filter.weights(), values, neighbor) + 1e-322
}

test "with equal weights, a probability is an exact fraction" {
  size = each(1..60)
  for count in 0..=size {
    expect numbered(size).probability(state => state < count) == F64(count) / F64(size)
  }
}

test "a certainty has a probability of exactly 1" {
  filter = numbered(each(1..60))
  expect filter.probability(_ => true) == 1.0 and filter.probability(_ => false) == 0.0
  expect filter.heaviest() == 0
}

test "guesses that all agree have that value as their mean, and no variance" {
  var filter = numbered(3)
  _ = weigh(edit filter, each([0.1, 0.3, 0.6], [0.3, 1.0, 1.0]))
  value = each(7.0, 1.7e18, 1.7e200, F64.max_value(), 5e-324)
  expect filter.mean(_ => value) == value and filter.variance(_ => value) == 0.0
}

// Returns a filter whose states are these numbers, after a reading of 0 with normal noise.
fn after_reading_zero(guesses: List<F64>) -> Filter<F64> {
  var filter = Filter.new(guesses), rng = random.new(1)
  _ = filter.step(edit rng, (x, _) => x, x => normal_score(x, 1.0))
  filter
}

test "a hopeless guess doesn't spoil an estimate, however far away it is" {
  expect after_reading_zero([-1.0, 1.0, 1e154]).variance(x => x) == 1.0

  // The states might be logarithms, as they are in a model of volatility.
  filter = after_reading_zero([-1.0, 1.0, each(400.0, 709.0)])
  expect filter.mean(x => x.exp()).is_near(1.0.cosh(), 1e-12)
  expect filter.variance(x => x.exp()).is_near(1.0.sinh().powi(2), 1e-12)
}

test "a small spread around a large value keeps its variance" {
  expect numbered(3).variance(state => 1e12 + F64(state)).is_near(2.0 / 3.0, 1e-6)
}

test "a spread in the values' last bits has too high a variance, as the README warns" {
  expect numbered(2).variance(state => 1e16 + 2.0 * F64(state)) == 2.0
  expect numbered(3).variance(state => 1.8e15 + F64(min(state, 1))).is_near(0.229, 0.001)
}

test "with equal weights, a quantile is an exact rank" {
  percent = each(1..=100)
  expect numbered(100).quantile(F64(percent) / 100.0, state => F64(state + 1)) == F64(percent)
}

test "when two explanations are equally likely, the median is the top of the lower one" {
  size = each(1..=20)
  east = List.filled_by(size, i => 1.0 + 0.1 * F64(i))
  filter = after_reading_zero(east + east.map(x => -x))
  expect filter.probability(x => x < 0.0) == 0.5
  expect filter.quantile(0.5, x => x) == -1.0
}

// The fractions are each value's own probability, and the F64s on either side of that.
test "a quantile is the lowest value whose probability reaches it" (guesses: List<(Digit, Digit)>) {
  var filter = numbered(guesses.size + 1)
  _ = weigh(edit filter, [0.3] + guesses.map(((at, _)) => likelihood_table[at]))
  values = [4.5] + guesses.map(((_, value)) => F64(value))
  for cut in Set.of(guesses.map(((_, value)) => value)) {
    tie = filter.probability(state => values[state] <= F64(cut))
    for fraction in [tie.nextafter(0.0), tie, tie.nextafter(1.0)] {
      quantile = filter.quantile(fraction, state => values[state])
      below = filter.probability(state => values[state] < quantile)
      expect filter.probability(state => values[state] == quantile) > 0.0
      expect filter.probability(state => values[state] <= quantile) >= fraction

      // A probability can round up to 1 while there's still some weight above it.
      if fraction == 1.0 {
        expect filter.probability(state => values[state] > quantile) == 0.0
      } else {
        expect below < fraction or below == 0.0
      }
    }
  }
}

test "the extreme quantiles reach the lightest guesses" {
  var filter = numbered(3)
  _ = weigh(edit filter, [1e-200, 1.0, 1e-200])
  expect filter.quantile(0.0, state => F64(state)) == 0.0
  expect filter.quantile(1.0, state => F64(state)) == 2.0
}

test "a live guess's NaN or infinity shows in the estimate" {
  var filter = numbered(3)
  _ = weigh(edit filter, [each(1.0, 1e-320), 1.0, 1.0])
  expect filter.mean(state => 0.0 / F64(state)).is_nan()
  expect filter.variance(state => 0.0 / F64(state)).is_nan()
  expect filter.quantile(0.5, state => 0.0 / F64(state)).is_nan()
  expect filter.mean(state => 1.0 / F64(state)) == F64.infinity()
  expect filter.mean(state => -1.0 / F64(state)) == -F64.infinity()
}
