// Starting a filter, reading its weights, and what the failures of its calls have in common.

import particles { Candidate, Filter, NoGuesses, Options, Rejection, TooOld, impossible }
import random
import ./helpers { numbered, weigh }

test "a filter needs a guess, and one is enough" {
  expect Filter<Int>.new([]) fails NoGuesses {}
  var filter = numbered(1, Options { threshold: 1.0 })
  expect not weigh(edit filter, [0.1]).resampled and filter.weights() == [1.0]
}

test "the defaults are the ones in the README" {
  documented = Options { scheme: :stratified, threshold: 0.5, history: :whole }
  expect Options {} == documented and Filter<Int>.new([0]).options == documented
}

test "a weight that's too small for an F64 is shown as the smallest normal one" {
  var filter = numbered(2), rng = random.new(1)
  _ = filter.step(edit rng, (state, _) => state, state => -5000.0 * F64(state))
  expect filter.weights() == [1.0, F64.smallest_normal()]
  expect filter.probability(state => state == 1) == F64.smallest_normal()
}

test "a failed step or refresh doesn't rewind the caller's generator" {
  var filter = Filter<F64>.new([0.0]), rng = random.new(1), twin = random.new(1)
  numbers = List.filled_by(3, _ => twin.float())
  expect filter.step(edit rng, (_, edit noise) => noise.float(), _ => impossible) fails :ruled_out
  expect filter.refresh(
    edit rng,
    1,
    (_, edit noise) => Candidate { state: noise.float(), correction: F64.nan() },
    (_, _) => 0.0,
  ) fails :bad_score

  _ = filter.predict(edit rng, (_, edit noise) => noise.float())
  expect filter.path(0) == [0.0, numbers[2]]
}

test "each failure says what went wrong" {
  expect "{Rejection.ruled_out}" == "the reading rules out every guess"
  expect "{Rejection.bad_score}" == "a score is NaN or +infinity"
  expect "{NoGuesses {}}" == "a filter needs at least one starting guess"
  expect "{TooOld {}}" == "the reading is older than the filter's history"
}
