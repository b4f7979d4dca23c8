// Starting a filter, and what it shows of its options, weights and failures.

import particles { Filter, NoGuesses, Options, Rejection, TooOld }
import random
import ./helpers { numbered, weigh }

test "a filter needs a guess, and one is enough" {
  expect Filter<Int>.new([]) fails NoGuesses {}
  var filter = numbered(1, Options { threshold: 1.0 })
  expect not weigh(edit filter, [0.1]).resampled and filter.weights() == [1.0]
}

test "the defaults are the ones in the README" {
  documented = Options { scheme: :stratified, threshold: 0.5, history: :whole }
  expect Options {} == documented and Filter<Int>.new([0]).options == documented
}

test "a weight that's too small for an F64 is shown as the smallest normal one" {
  var filter = numbered(2), rng = random.new(1)
  _ = filter.step(edit rng, (state, _) => state, state => -5000.0 * F64(state))
  expect filter.weights() == [1.0, F64.smallest_normal()]
  expect filter.probability(state => state == 1) == F64.smallest_normal()
}

test "each failure says what went wrong" {
  expect "{Rejection.ruled_out}" == "the reading rules out every guess"
  expect "{Rejection.bad_score}" == "a score is NaN or +infinity"
  expect "{NoGuesses {}}" == "a filter needs at least one starting guess"
  expect "{TooOld {}}" == "the reading is older than the filter's history"
}
