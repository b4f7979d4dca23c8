// Small steps, with and without a reading, whose every result can be worked out by hand.

import particles { Filter, History, Options, Rejection, Scheme, impossible }
import random
import ./helpers { OffTheMap, Token, numbered, states, weigh }

test "once a few guesses dominate, the next step resamples them" {
  var filter = numbered(6, Options { scheme: each(Scheme.all) })
  first = weigh(edit filter, [0.0, 0.3, 0.0, 0.0, 0.3, 0.0])
  expect not first.resampled and first.surprise.is_near(10.0.ln(), 1e-12)
  expect filter.effective_size() == 2.0 and filter.needs_resampling()

  second = weigh(edit filter, [1.0; 6])
  expect second.resampled and second.parents == [1, 1, 1, 4, 4, 4]
  expect states(filter) == [1, 1, 1, 4, 4, 4] and filter.effective_size() == 6.0
}

test "an effective size that equals the threshold isn't below it" {
  (size, threshold, tie) = each((4, 0.5, 2), (25, 0.28, 7), (49, 1.0, 49))
  alive = each(tie, tie - 1)
  var filter = numbered(size, Options { threshold })
  _ = weigh(edit filter, List.filled_by(size, i => if i < alive { 0.3 } else { 0.0 }))
  expect weigh(edit filter, List.filled(size, 1.0)).resampled == (alive < tie)
}

test "rounding can put a tie just below the threshold, as the README warns" {
  var filter = numbered(6)
  _ = weigh(edit filter, [0.0, 0.0, 0.1, 0.1, 0.1, 0.3])
  expect filter.effective_size() == 2.9999999999999996 and filter.needs_resampling()
}

test "a guess that's ruled out keeps its place, and is never advanced or scored" {
  var filter = Filter<Text>.new(["a", "b"], Options { threshold: 0.0 }), rng = random.new(1)
  _ = filter.step(
    edit rng,
    (state, _) => state + "1",
    state => if state == "a1" { impossible } else { 0.0 },
  )

  var seen = List<Text>()
  report = filter.step(
    edit rng,
    (state, _) => state + "2",
    state => {
      seen.push(state)
      0.0
    },
  )

  expect seen == ["b12"] and report.parents == [none, 1] and filter.weights() == [0.0, 1.0]
  expect filter.path(0) == ["a", "a1"] and filter.path(1) == ["b", "b1", "b12"]
}

test "a rejected reading changes nothing, even if resampling was due" {
  var filter = numbered(3, Options { threshold: each(0.0, 1.0) })
  _ = weigh(edit filter, [0.0, 0.1, 0.9])
  before = copy filter

  // Only the guess that's already ruled out fits this reading.
  expect weigh(edit filter, [1.0, 0.0, 0.0]) fails :ruled_out
  expect weigh(edit filter, [1.0, 1.0, each(F64.nan(), F64.infinity())]) fails :bad_score
  expect filter == before
}

test "the caller's own failure passes through, and changes nothing" {
  var filter = numbered(3), rng = random.new(1)
  expect filter.step(
    edit rng,
    (state, _) => if state == 2 { fail OffTheMap {} } else { 9 },
    _ => 0.0,
  ) fails OffTheMap {}
  expect filter.step(
    edit rng,
    (state, _) => state + 1,
    state => if state == 3 { fail OffTheMap {} } else { 0.0 },
  ) fails OffTheMap {}
  expect filter == numbered(3)
}

test "a path goes back as many steps as the history allows" {
  (history, expected) =
    each((History.whole, 4), (History.last_steps(2), 3), (History.last_steps(0), 1))
  var filter = numbered(1, Options { history }), rng = random.new(1)
  for _ in 0..3 { _ = filter.step(edit rng, (state, _) => state + 1, _ => 0.0) }
  expect filter.path(0) == [0, 1, 2, 3].last_items(expected)
}

test "a state can be of a type that can't be copied" {
  var filter =
    Filter<Token>.new([Token { number: 1 }, Token { number: 5 }], Options { threshold: 1.0 })
  var rng = random.new(1)
  for _ in 0..3 {
    _ = filter.step(
      edit rng,
      (token, _) => Token { number: token.number + 1 },
      token => if token.number > 5 { impossible } else { 0.0 },
    )
  }

  expect filter.state(0).number == 4 and filter.state(1).number == 4
}

test "a step with no reading advances the guesses, and keeps their weights" {
  var filter = numbered(3), rng = random.new(1)
  first = weigh(edit filter, [0.5, 0.0, 0.25])
  weights = copy filter.weights()
  expect filter.predict(edit rng, (state, _) => state + 10).surprise == 0.0
  expect states(filter) == [10, 1, 12] and filter.weights() == weights
  expect filter.total_surprise == first.surprise
}

test "the caller's failure passes through a step with no reading, even if it's a Rejection" {
  var filter = numbered(3), rng = random.new(1)
  expect filter.predict(edit rng, (state, _) => if state == 2 {
    fail Rejection.ruled_out
  } else {
    9
  }) fails :ruled_out
}
