import random
import ./tests/helpers { OffTheMap, Token, numbered, states, weigh }

test "a filter needs a guess, and one is enough" {
  expect Filter<Int>.new([]) fails NoGuesses {}
  var filter = numbered(1, Options { threshold: 1.0 })
  expect not weigh(edit filter, [0.1]).resampled and filter.weights() == [1.0]
}

test "the defaults are the ones in the README" {
  documented = Options { scheme: :stratified, threshold: 0.5, history: :whole }
  expect Options {} == documented and Filter<Int>.new([0]).options == documented
}

test "once a few guesses dominate, the next step resamples them" {
  var filter = numbered(6, Options { scheme: each(Scheme.all) })
  first = weigh(edit filter, [0.0, 0.3, 0.0, 0.0, 0.3, 0.0])
  expect not first.resampled and first.surprise.is_near(10.0.ln(), 1e-12)
  expect filter.effective_size() == 2.0 and filter.needs_resampling()

  second = weigh(edit filter, [1.0; 6])
  expect second.resampled and second.parents == [1, 1, 1, 4, 4, 4]
  expect states(filter) == [1, 1, 1, 4, 4, 4] and filter.effective_size() == 6.0
}

test "an effective size that equals the threshold isn't below it" {
  (size, threshold, tie) = each((4, 0.5, 2), (25, 0.28, 7), (49, 1.0, 49))
  alive = each(tie, tie - 1)
  var filter = numbered(size, Options { threshold })
  _ = weigh(edit filter, List.filled_by(size, i => if i < alive { 0.3 } else { 0.0 }))
  expect weigh(edit filter, List.filled(size, 1.0)).resampled == (alive < tie)
}

test "a guess that's ruled out keeps its place, and is never advanced or scored" {
  var filter = Filter<Text>.new(["a", "b"], Options { threshold: 0.0 }), rng = random.new(1)
  _ = filter.step(
    edit rng,
    (state, _) => state + "1",
    state => if state == "a1" { impossible } else { 0.0 },
  )

  var seen = List<Text>()
  report = filter.step(
    edit rng,
    (state, _) => state + "2",
    state => {
      seen.push(state)
      0.0
    },
  )

  expect seen == ["b12"] and report.parents == [none, 1] and filter.weights() == [0.0, 1.0]
  expect filter.path(0) == ["a", "a1"] and filter.path(1) == ["b", "b1", "b12"]
}

test "a rejected reading changes nothing, even if resampling was due" {
  var filter = numbered(3, Options { threshold: each(0.0, 1.0) })
  _ = weigh(edit filter, [0.0, 0.1, 0.9])
  before = copy filter

  // Only the guess that's already ruled out fits this reading.
  expect weigh(edit filter, [1.0, 0.0, 0.0]) fails :ruled_out
  expect weigh(edit filter, [1.0, 1.0, each(F64.nan(), F64.infinity())]) fails :bad_score
  expect filter == before
}

test "the caller's own failure passes through, and changes nothing" {
  var filter = numbered(3), rng = random.new(1)
  expect filter.step(
    edit rng,
    (state, _) => if state == 2 { fail OffTheMap {} } else { 9 },
    _ => 0.0,
  ) fails OffTheMap {}
  expect filter.step(
    edit rng,
    (state, _) => state + 1,
    state => if state == 3 { fail OffTheMap {} } else { 0.0 },
  ) fails OffTheMap {}
  expect filter == numbered(3)
}

test "a path goes back as many steps as the history allows" {
  (history, expected) =
    each((History.whole, 4), (History.last_steps(2), 3), (History.last_steps(0), 1))
  var filter = numbered(1, Options { history }), rng = random.new(1)
  for _ in 0..3 { _ = filter.step(edit rng, (state, _) => state + 1, _ => 0.0) }
  expect filter.path(0) == [0, 1, 2, 3].last_items(expected)
}

test "a state can be of a type that can't be copied" {
  var filter =
    Filter<Token>.new([Token { number: 1 }, Token { number: 5 }], Options { threshold: 1.0 })
  var rng = random.new(1)
  for _ in 0..3 {
    _ = filter.step(
      edit rng,
      (token, _) => Token { number: token.number + 1 },
      token => if token.number > 5 { impossible } else { 0.0 },
    )
  }

  expect filter.state(0).number == 4 and filter.state(1).number == 4
}

test "estimates, worked by hand" {
  var filter = numbered(4)
  _ = weigh(edit filter, [0.2, 0.0, 0.5, 0.3])

  // The guess that's ruled out mustn't be measured.
  values = [30.0, F64.nan(), 10.0, 20.0]
  expect filter.mean(state => values[state]).is_near(17.0, 1e-12)
  expect filter.variance(state => values[state]).is_near(61.0, 1e-12)
  expect filter.probability(state => state >= 2).is_near(0.8, 1e-12)
  expect filter.heaviest() == 2

  (fraction, expected) = each((0.0, 10.0), (0.49, 10.0), (0.51, 20.0), (0.81, 30.0), (1.0, 30.0))
  expect filter.quantile(fraction, state => values[state]) == expected
}

type Digit = Int where 0 <= it <= 9

// These include a tie, a near tie, and some that are too light to change a sum.
const likelihood_table = [0.0, 1.0, 0.5, 0.25, 0.999, 1.0, 1e-3, 1e-15, 1e-100, 1e-280]

test "estimates agree with plain sums" (guesses: [(Digit, Digit); 5], tenths: Digit) {
  likelihoods = guesses.map(((at, _)) => likelihood_table[at])
  values = guesses.map(((_, value)) => F64(value))
  total = math.sum(likelihoods)
  var filter = numbered(5)
  if total == 0.0 {
    expect weigh(edit filter, likelihoods) fails :ruled_out
    return
  }

  _ = weigh(edit filter, likelihoods)
  mean = math.dot(likelihoods, values) / total
  variance = math.dot(likelihoods, values.map(value => (value - mean).powi(2))) / total
  expect filter.mean(state => values[state]).is_near(mean, 1e-12)
  expect filter.variance(state => values[state]).is_near(variance, 1e-12)
  expect some(filter.heaviest()) == likelihoods.find_where(a => likelihoods.all(b => a >= b))

  // Even the lightest guess counts, so this tolerance is relative.
  for guess, likelihood in likelihoods {
    chance = likelihood / total
    expect filter.probability(state => state == guess).is_near(chance, 1e-12 * chance)
  }

  fraction = F64(tenths) / 9.0
  quantile = filter.quantile(fraction, state => values[state])
  below = math.dot(likelihoods, values.map(value => if value < quantile { 1.0 } else { 0.0 }))
  above = math.dot(likelihoods, values.map(value => if value > quantile { 1.0 } else { 0.0 }))
  expect below / total <= fraction * (1.0 + 1e-12)
    and above / total <= (1.0 - fraction) * (1.0 + 1e-12)
  expect filter.probability(state => values[state] == quantile) > 0.0
}

// Weights and values that are powers of two can be multiplied exactly, whatever their sizes. These
// are their exponents. The weights run from ordinary ones to some that are far too small for an
// F64.
const weight_powers = [0, -1, -60, -700, -1020, -1030, -1100, -2000, -2100, -1_000_000]
const value_powers = [0, 1, -300, 60, 400, 511, 520, 1000, 1022, 1023]

test "the mean and variance follow Bayes' rule at any magnitudes" (
  guesses: [(Digit, Digit, Bool); 3],
) {
  powers = guesses.map(((at, _, _)) => weight_powers[at])
  values = guesses.map(((_, at, is_negative)) => {
    (if is_negative { -1.0 } else { 1.0 }).ldexp(value_powers[at])
  })

  // On this scale, the heaviest weight is 1.
  top = powers.max() else panic("there are three guesses")
  shifts = powers.map(power => power - top)
  var filter = numbered(3), rng = random.new(1)
  _ = filter.step(edit rng, (state, _) => state, state => F64(shifts[state]) * 2.0.ln())

  total = math.sum_of(shifts, shift => 1.0.ldexp(shift))
  terms = List.filled_by(3, i => (values[i] / total).ldexp(shifts[i]))
  tolerance = math.sum_of(terms, term => 1e-9 * term.abs())
  expect filter.mean(state => values[state]).is_near(math.exact_sum(terms), tolerance)

  // The variance is also the sum over each pair of both weights times their distance squared.
  variance = math.sum_of([(0, 1), (0, 2), (1, 2)], ((i, j)) => {
    (digits, power) = ((0.5 * values[i] - 0.5 * values[j]) / total).frexp()
    (4.0 * digits * digits).ldexp(2 * power + shifts[i] + shifts[j])
  })

  // A variance can be right at the edge of overflow, so infinity counts as the highest F64.
  expected = min(variance, F64.max_value())
  estimate = min(filter.variance(state => values[state]), F64.max_value())
  expect estimate.is_near(expected, 1e-9 * expected + 1e-322)
}

type Finite = F64 where it.is_finite()

// The size of the weighted sum of `value - center`, which is 0 at the exact mean.
fn imbalance(weights: [F64], values: [F64], center: F64) -> F64 {
  math.exact_dot(weights + weights, values + List.filled(values.size, -center)).abs()
}

test "a mean is the nearest F64 to the exact one" (
  guesses: [(Digit, Bool); 5],
  a: Finite,
  b: Finite,
) {
  var filter = numbered(6)
  _ = weigh(edit filter, [0.3] + guesses.map(((at, _)) => likelihood_table[at]))
  values = [a] + guesses.map(((_, is_a)) => if is_a { a } else { b })
  mean = filter.mean(state => values[state])
  expect min(a, b) <= mean <= max(a, b)

  // A mean that's all but halfway between two F64s may go to either. Each product that underflows,
  // there or here, can be off by the smallest F64.
  neighbor = mean.nextafter(each(F64.min_value(), F64.max_value()))
  expect imbalance(filter.weights(), values, mean)
    <= 1.000001 * imbalance(filter.weights(), values, neighbor) + 1e-322
}

test "with equal weights, a probability is an exact fraction" {
  size = each(1..60)
  for count in 0..=size {
    expect numbered(size).probability(state => state < count) == F64(count) / F64(size)
  }
}

test "a certainty has a probability of exactly 1" {
  filter = numbered(each(1..60))
  expect filter.probability(_ => true) == 1.0 and filter.probability(_ => false) == 0.0
  expect filter.heaviest() == 0
}

test "guesses that all agree have that value as their mean, and no variance" {
  var filter = numbered(3)
  _ = weigh(edit filter, each([0.1, 0.3, 0.6], [0.3, 1.0, 1.0]))
  value = each(7.0, 1.7e18, 1.7e200, F64.max_value(), 5e-324)
  expect filter.mean(_ => value) == value and filter.variance(_ => value) == 0.0
}

// Returns a filter whose states are these numbers, after a reading of 0 with normal noise.
fn after_reading_zero(guesses: List<F64>) -> Filter<F64> {
  var filter = Filter.new(guesses), rng = random.new(1)
  _ = filter.step(edit rng, (x, _) => x, x => normal_score(x, 1.0))
  filter
}

test "a hopeless guess doesn't spoil an estimate, however far away it is" {
  expect after_reading_zero([-1.0, 1.0, 1e154]).variance(x => x) == 1.0

  // The states might be logarithms, as they are in a model of volatility.
  filter = after_reading_zero([-1.0, 1.0, each(400.0, 709.0)])
  expect filter.mean(x => x.exp()).is_near(1.0.cosh(), 1e-12)
  expect filter.variance(x => x.exp()).is_near(1.0.sinh().powi(2), 1e-12)
}

test "a small spread around a large value keeps its variance" {
  expect numbered(3).variance(state => 1e12 + F64(state)).is_near(2.0 / 3.0, 1e-6)
}

test "with equal weights, a quantile is an exact rank" {
  percent = each(1..=100)
  expect numbered(100).quantile(F64(percent) / 100.0, state => F64(state + 1)) == F64(percent)
}

test "when two explanations are equally likely, the median is the top of the lower one" {
  size = each(1..=20)
  east = List.filled_by(size, i => 1.0 + 0.1 * F64(i))
  filter = after_reading_zero(east + east.map(x => -x))
  expect filter.probability(x => x < 0.0) == 0.5
  expect filter.quantile(0.5, x => x) == -1.0
}

// The fractions are each value's own probability, and the F64s on either side of that.
test "a quantile is the lowest value whose probability reaches it" (guesses: List<(Digit, Digit)>) {
  var filter = numbered(guesses.size + 1)
  _ = weigh(edit filter, [0.3] + guesses.map(((at, _)) => likelihood_table[at]))
  values = [4.5] + guesses.map(((_, value)) => F64(value))
  for cut in Set.of(guesses.map(((_, value)) => value)) {
    tie = filter.probability(state => values[state] <= F64(cut))
    for fraction in [tie.nextafter(0.0), tie, tie.nextafter(1.0)] {
      quantile = filter.quantile(fraction, state => values[state])
      below = filter.probability(state => values[state] < quantile)
      expect filter.probability(state => values[state] == quantile) > 0.0
      expect filter.probability(state => values[state] <= quantile) >= fraction

      // A probability can round up to 1 while there's still some weight above it.
      if fraction == 1.0 {
        expect filter.probability(state => values[state] > quantile) == 0.0
      } else {
        expect below < fraction or below == 0.0
      }
    }
  }
}

test "the extreme quantiles reach the lightest guesses" {
  var filter = numbered(3)
  _ = weigh(edit filter, [1e-200, 1.0, 1e-200])
  expect filter.quantile(0.0, state => F64(state)) == 0.0
  expect filter.quantile(1.0, state => F64(state)) == 2.0
}

test "a live guess's NaN or infinity shows in the estimate" {
  var filter = numbered(3)
  _ = weigh(edit filter, [each(1.0, 1e-320), 1.0, 1.0])
  expect filter.mean(state => 0.0 / F64(state)).is_nan()
  expect filter.variance(state => 0.0 / F64(state)).is_nan()
  expect filter.quantile(0.5, state => 0.0 / F64(state)).is_nan()
  expect filter.mean(state => 1.0 / F64(state)) == F64.infinity()
  expect filter.mean(state => -1.0 / F64(state)) == -F64.infinity()
}

test "a step with no reading advances the guesses, and keeps their weights" {
  var filter = numbered(3), rng = random.new(1)
  first = weigh(edit filter, [0.5, 0.0, 0.25])
  weights = copy filter.weights()
  expect filter.predict(edit rng, (state, _) => state + 10).surprise == 0.0
  expect states(filter) == [10, 1, 12] and filter.weights() == weights
  expect filter.total_surprise == first.surprise
}

test "the caller's failure passes through a step with no reading, even if it's a Rejection" {
  var filter = numbered(3), rng = random.new(1)
  expect filter.predict(edit rng, (state, _) => if state == 2 {
    fail Rejection.ruled_out
  } else {
    9
  }) fails :ruled_out
}

test "the total surprise is that of all the readings together" {
  var filter = numbered(2)
  _ = weigh(edit filter, [0.1, 0.3])
  _ = weigh(edit filter, [0.8, 0.4])
  expect filter.total_surprise.is_near(10.0.ln(), 1e-12)
}

test "a likelihood above 1 lowers the total surprise" {
  var filter = numbered(2)
  _ = weigh(edit filter, [0.1, 0.3])
  expect weigh(edit filter, [40.0, 20.0]).surprise.is_near(0.04.ln(), 1e-12)
  expect filter.total_surprise.is_near(0.2.ln(), 1e-12)
}

test "a refused reading adds nothing to the total, so a model that explains none totals 0" {
  (speed, total) = each((1.0, 70.2), (3.0, 0.0))
  var filter = Filter.new(List.filled(10_000, 0.0)), rng = random.new(1)
  for reading in 1..=100 {
    _ = filter.step(
      edit rng,
      (x, edit noise) => x + speed + 0.1 * noise.normal(),
      x => if (F64(reading) - x).abs() <= 1.0 { 0.5.ln() } else { impossible },
    ) catch :ruled_out {
      filter.predict(edit rng, (x, edit noise) => x + speed + 0.1 * noise.normal())
    }
  }

  expect filter.total_surprise.is_near(total, 0.001 * total)
}

// Returns the total surprise after readings that each give two guesses these scores.
fn total_after(readings: [[F64; 2]]) -> F64 {
  var filter = numbered(2), rng = random.new(1)
  for scores in readings {
    _ = filter.step(edit rng, (state, _) => state, state => scores[state])
  }

  filter.total_surprise
}

test "a huge surprise can swamp the total, or leave it infinite or NaN" {
  (low, high, lowest) = ([-1.7e308; 2], [1.7e308; 2], F64.min_value())
  expect total_after([[-1e75; 2], [-4500.0; 2]]) == 1e75
  expect total_after([low, low, high, high]) == F64.infinity()
  expect total_after([high, high, [0.0, lowest], [impossible, lowest]]).is_nan()
}

test "a weight that's too small for an F64 is shown as the smallest normal one" {
  var filter = numbered(2), rng = random.new(1)
  _ = filter.step(edit rng, (state, _) => state, state => -5000.0 * F64(state))
  expect filter.weights() == [1.0, F64.smallest_normal()]
  expect filter.probability(state => state == 1) == F64.smallest_normal()
}

test "each failure says what went wrong" {
  expect "{Rejection.ruled_out}" == "the reading rules out every guess"
  expect "{Rejection.bad_score}" == "a score is NaN or +infinity"
  expect "{NoGuesses {}}" == "a filter needs at least one starting guess"
  expect "{TooOld {}}" == "the reading is older than the filter's history"
}

test "a normal score is the logarithm of the normal density" {
  expect normal_score(0.0, 1.0).exp().is_near(0.3989422804014327, 1e-12)
  expect normal_score(-4.0, 2.0).exp().is_near(0.02699548325659403, 1e-12)
  expect normal_score(each(0.0, 1.0), each(0.0, -1.0, F64.nan())).is_nan()
}

test "a huge error is unlikely, but only an infinite one is impossible" {
  expect normal_score(1.5e154, 1.0).is_near(-1.125e308, 1e293)
  expect normal_score(each(1e200, -1e200), 1.0) == F64.min_value()
  expect normal_score(1.0, 1e-200) == F64.min_value()
  expect normal_score(F64.infinity(), 1.0) == impossible
}

test "a huge error rules no guess out" {
  var filter = Filter<F64>.new([0.0, 1e200], Options { threshold: 0.0 }), rng = random.new(1)
  _ = filter.step(edit rng, (x, _) => x, x => normal_score(0.0 - x, 1.0))
  expect filter.weights()[1] > 0.0
  _ = filter.step(edit rng, (x, _) => x, x => if x == 0.0 { impossible } else { 0.0 })
  expect filter.weights() == [0.0, 1.0]
}

type Power = Int where -1074 <= it <= 1023

// The ratio's digits and its power of two are kept apart here, so only the answer can overflow.
test "a normal score is the true one, or the lowest F64, at any magnitudes" (
  error_digit: Digit,
  deviation_digit: Digit,
  deviation_power: Power,
) {
  deviation = (1.0 + F64(deviation_digit) / 10.0).ldexp(deviation_power)
  for error_power in -1074..=1023 {
    error = (1.0 + F64(error_digit) / 10.0).ldexp(error_power)
    ((a, a_power), (b, b_power)) = (error.frexp(), deviation.frexp())
    half_square = (a * a / (b * b)).ldexp(2 * (a_power - b_power) - 1)
    score = normal_score(error, deviation)
    expect normal_score(-error, deviation) == score
    if half_square.is_finite() {
      expected = -half_square - (b * math.tau.sqrt()).ln() - F64(b_power) * 2.0.ln()
      expect score.is_near(expected, 1e-14 * half_square + 1e-12)
    } else {
      expect score == F64.min_value()
    }
  }
}

test "a normal score is finite for just a finite error and a finite, positive deviation" {
  sizes = [0.0, 5e-324, 1.0, F64.max_value(), F64.infinity(), F64.nan()]
  (error, deviation) = (each(1.0, -1.0) * each(sizes), each(1.0, -1.0) * each(sizes))
  score = normal_score(error, deviation)
  if not (deviation > 0.0) or (error / deviation).is_nan() {
    expect score.is_nan()
  } else if error.is_finite() and deviation.is_finite() {
    expect score.is_finite()
  } else {
    expect score == impossible
  }
}
