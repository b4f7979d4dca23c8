// Late readings whose every result can be worked out by hand.

import particles { Candidate, Filter, Options, RefreshReport, Scheme, TooOld, impossible }
import random
import ./helpers { OffTheMap, Token, by_tens, ever_further, paths, stepped }

fn add_one(edit filter: Filter<Int>) {
  var rng = random.new(1)
  _ = filter.predict(edit rng, (x, _) => x + 1)
}

fn after_two_steps() -> Filter<Int> {
  var filter = stepped([0.1, 0.1, 0.2, 0.4])
  add_one(edit filter)
  filter
}

// Takes in a reading that favors no guess, and returns the states that it was scored on.
fn scored_states(edit filter: Filter<Int>, age: Size) -> List<Int> {
  var seen = List<Int>()
  _ = filter.weigh_late(age, x => {
    seen.push(x)
    0.0
  })

  seen
}

fn expect_weights(filter: Filter<Int>, expected: [F64]) {
  for guess, weight in filter.weights() { expect weight.is_near(expected[guess], 1e-12) }
}

test "a late reading multiplies the weights, and adds its surprise to the total" {
  var filter = after_two_steps()
  surprise = filter.weigh_late(age: 1, x => by_tens(x, [0.8, 0.4, 0.2, 0.2]))
  expect_weights(filter, [1.0 / 3.0, 1.0 / 6.0, 1.0 / 6.0, 1.0 / 3.0])
  expect surprise.is_near((10.0 / 3.0).ln(), 1e-12)
  expect filter.total_surprise.is_near((50.0 / 3.0).ln(), 1e-12)
  expect paths(filter) == [[10, 11, 12], [20, 21, 22], [30, 31, 32], [40, 41, 42]]
}

test "the age counts back from the current states to the starting guesses" {
  var filter = after_two_steps()
  expect scored_states(edit filter, age: 0) == [12, 22, 32, 42]
  expect scored_states(edit filter, age: 1) == [11, 21, 31, 41]
  expect scored_states(edit filter, age: 2) == [10, 20, 30, 40]
}

test "a reading can come before any step" {
  var filter = Filter<Int>.new([10, 20, 30, 40])
  expect filter.weigh_late(age: 1, _ => 0.0) fails TooOld {}
  surprise = filter.weigh_late(age: 0, x => by_tens(x, [0.1, 0.1, 0.2, 0.4]))
  expect_weights(filter, [0.125, 0.125, 0.25, 0.5])
  expect surprise.is_near(5.0.ln(), 1e-12) and paths(filter) == [[10], [20], [30], [40]]
}

test "across a resampling, each guess is scored on its own ancestor" {
  var filter = stepped([1.0, 1.0, 0.0, 0.0], Options { scheme: each(Scheme.all), threshold: 0.75 })
  add_one(edit filter)
  surprise = filter.weigh_late(age: 1, x => by_tens(x, [0.75, 0.25]))
  expect paths(filter) == [[10, 11, 12], [10, 11, 12], [20, 21, 22], [20, 21, 22]]
  expect_weights(filter, [0.375, 0.375, 0.125, 0.125])
  expect surprise.is_near(2.0.ln(), 1e-12) and filter.total_surprise.is_near(4.0.ln(), 1e-12)
  expect scored_states(edit filter, age: 1) == [11, 11, 21, 21]
}

test "a late reading never resamples, but decides whether the next step does" {
  var filter = stepped([0.1, 0.1, 0.1, 0.9]), rng = random.new(1)
  expect filter.needs_resampling()
  _ = filter.weigh_late(age: 0, x => by_tens(x, [0.9, 0.9, 0.9, 0.1]))
  expect_weights(filter, [0.25; 4])
  expect paths(filter) == [[10, 11], [20, 21], [30, 31], [40, 41]] and not filter.needs_resampling()

  _ = filter.weigh_late(age: 1, x => if x == 20 { 0.0 } else { impossible })
  expect filter.weights() == [0.0, 1.0, 0.0, 0.0]
  report = filter.predict(edit rng, (x, _) => x + 1)
  expect report.resampled and report.parents == [1, 1, 1, 1]
}

test "a late reading can make a refresh resample" {
  var filter = Filter<Int>.new([10, 20, 30, 40]), rng = random.new(1)
  add_one(edit filter)
  _ = filter.weigh_late(age: 1, x => if x == 20 { 0.0 } else { impossible })
  report = filter.refresh(
    edit rng,
    1,
    (x, _) => Candidate { state: x + 100 },
    (_, earlier) => {
      expect earlier is some(20)
      0.0
    },
  )

  expect report == RefreshReport { resampled: true, parents: [1, 1, 1, 1], tried: 4, taken: 4 }
  expect paths(filter) == [[20, 121], [20, 121], [20, 121], [20, 121]]
  expect filter.weights() == [0.25; 4] and filter.total_surprise.is_near(4.0.ln(), 1e-12)
}

test "a step that resamples can refuse a reading that's accepted at age 0" {
  var filter = Filter<Int>.new([10, 20, 30, 40], Options { scheme: :systematic })
  var rng = random.new(1)
  (first, second) = ([0.97, 0.01, 0.01, 0.01], [0.0, 0.0, 0.0, 1.0])
  _ = filter.step(edit rng, (x, _) => x, x => by_tens(x, first))
  expect filter.step(edit rng, (x, _) => x, x => by_tens(x, second)) fails :ruled_out
  expect_weights(filter, first)
  expect filter.total_surprise.is_near(4.0.ln(), 1e-12)

  _ = filter.weigh_late(age: 0, x => by_tens(x, second))
  expect filter.weights() == second
}

test "only steps that succeed count toward the age, and a replaced state isn't scored" {
  var filter = Filter<Int>.new([5]), rng = random.new(1)
  _ = filter.step(edit rng, (x, _) => x + 1, _ => 0.0)
  _ = filter.refresh(edit rng, 1, (x, _) => Candidate { state: x + 100 }, (_, _) => 0.0)
  expect filter.step(edit rng, (x, _) => x + 1, _ => impossible) fails :ruled_out
  add_one(edit filter)
  for age, state in [107, 106, 5] { expect scored_states(edit filter, age) == [state] }
  expect scored_states(edit filter, age: 3) fails TooOld {}
}

test "each failure can be told from the others, and changes nothing" {
  var filter = after_two_steps()
  bad = each(F64.nan(), F64.infinity())
  expect filter.weigh_late(each(3, Size.largest()), _ => fail OffTheMap {}) fails TooOld {}
  expect filter.weigh_late(1, _ => impossible) fails :ruled_out
  expect filter.weigh_late(1, x => if x == 41 { bad } else { -F64(x) }) fails :bad_score
  expect filter.weigh_late(1, x => if x == 41 { fail OffTheMap {} } else { 1.0 }) fails OffTheMap {}
  expect filter == after_two_steps() and filter.total_surprise.is_near(5.0.ln(), 1e-12)
  expect_weights(filter, [0.125, 0.125, 0.25, 0.5])
}

test "a reading from beyond the history is too old, whether or not its states are pruned yet" {
  kept = each(0, 1, 3)
  var filter = Filter<Int>.new([0], Options { history: :last_steps(kept) })
  for steps in 0..20 {
    oldest = min(steps, kept)
    expect scored_states(edit filter, oldest) == [steps - oldest]
    expect scored_states(edit filter, oldest + 1) fails TooOld {}
    add_one(edit filter)
  }
}

test "a ruled-out guess isn't scored or revived, and its short path makes no reading too old" {
  var filter = stepped([0.0, 1.0, 1.0, 2.0])
  for _ in 0..2 { add_one(edit filter) }
  expect filter.path(0) == [10, 11]
  expect scored_states(edit filter, age: 1) == [22, 32, 42]
  expect scored_states(edit filter, age: 3) == [20, 30, 40]
  expect filter.weigh_late(age: 3, x => if x == 10 { 0.0 } else { impossible }) fails :ruled_out
  expect filter.weights() == [0.0, 0.25, 0.25, 0.5]
}

test "a ruled-out path outlasts a short history" {
  var filter = Filter<Int>.new([10, 20], Options { threshold: 0.0, history: :last_steps(1) })
  var rng = random.new(1)
  _ = filter.step(edit rng, (x, _) => x + 1, x => by_tens(x, [0.0, 1.0]))
  expect filter.stored_states() < 8
  for _ in 0..100 {
    add_one(edit filter)
    expect filter.stored_states() < 8
  }

  expect paths(filter) == [[10, 11], [120, 121]]
  expect scored_states(edit filter, age: 1) == [120]
  expect scored_states(edit filter, age: 2) fails TooOld {}
}

test "a late reading lets a guess catch up from a weight that's too small for an F64" {
  var filter = after_two_steps()
  _ = filter.weigh_late(age: 1, x => if x == 11 { -5000.0 } else { 0.0 })
  expect filter.weights()[0] == F64.smallest_normal()
  _ = filter.weigh_late(age: 2, x => if x == 10 { 0.0 } else { -5000.0 })
  expect_weights(filter, [0.125, 0.125, 0.25, 0.5])
}

// Returns three guesses, of which the last is ruled out and the others have been refreshed.
fn refreshed() -> Filter<Int> {
  var filter = Filter<Int>.new([10, 20, 30]), rng = random.new(1)
  _ = filter.step(edit rng, (x, _) => x + 1, x => by_tens(x, [1.0, 1.0, 0.0]))
  add_one(edit filter)
  _ = filter.refresh(edit rng, 1, (x, _) => Candidate { state: x + 100 }, (_, _) => 0.0)
  filter
}

test "a score of two states gets the one at that age, and the last of the same path" {
  (age, expected) =
    each((0, [(112, 112), (122, 122)]), (1, [(11, 112), (21, 122)]), (2, [(10, 112), (20, 122)]))

  var filter = refreshed(), seen = List<(Int, Int)>()
  surprise = filter.weigh_late_with_current(age, (past, current) => {
    seen.push((past, current))
    by_tens(current - 100, [0.75, 0.25])
  })

  expect seen == expected and surprise.is_near(2.0.ln(), 1e-12)
  expect_weights(filter, [0.75, 0.25, 0.0])
  expect paths(filter) == [[10, 11, 112], [20, 21, 122], [30, 31]]
}

test "after a refresh that resampled, a score's two states still come from one path" {
  var filter = stepped([1.0, 1.0, 0.0, 0.0], Options { scheme: each(Scheme.all), threshold: 0.75 })
  var rng = random.new(1), calls = 0, seen = List<(Int, Int)>()
  _ = filter.refresh(edit rng, 1, (x, _) => ever_further(x, edit calls), (_, _) => 0.0)
  likelihoods = [0.1, 0.2, 0.3, 0.4]
  surprise = filter.weigh_late_with_current(age: 1, (past, current) => {
    seen.push((past, current))
    likelihoods[seen.size - 1].ln()
  })

  expect seen == [(10, 111), (10, 211), (20, 321), (20, 421)]
  expect_weights(filter, likelihoods)
  expect surprise.is_near(4.0.ln(), 1e-12) and filter.total_surprise.is_near(8.0.ln(), 1e-12)
}

test "a score of two states has the same failures, and they change nothing" {
  var filter = refreshed()
  bad = each(F64.nan(), F64.infinity())
  expect filter.weigh_late_with_current(3, (_, _) => fail OffTheMap {}) fails TooOld {}
  expect filter.weigh_late_with_current(1, (_, _) => impossible) fails :ruled_out
  expect filter.weigh_late_with_current(1, (x, _) => by_tens(x, [0.5, bad])) fails :bad_score
  expect filter.weigh_late_with_current(1, (x, _) => {
    if x == 21 { fail OffTheMap {} } else { 1.0 }
  }) fails OffTheMap {}

  expect filter == refreshed()
}

test "a state that's itself none is scored like any other" {
  var filter = Filter<Int?>.new([none, 1]), rng = random.new(1)
  _ = filter.predict(edit rng, (_, _) => 2)
  _ = filter.weigh_late(age: 1, x => if x is none { 0.0 } else { impossible })
  expect filter.weights() == [1.0, 0.0]
}

test "a state that can't be copied can be scored late" {
  var filter = Filter<Token>.new(List.filled_by(3, i => Token { number: i })), rng = random.new(1)
  _ = filter.predict(edit rng, (token, _) => Token { number: token.number + 1 })
  _ = filter.weigh_late(age: 1, token => if token.number == 1 { 0.0 } else { impossible })
  expect filter.weights() == [0.0, 1.0, 0.0]
}

test "a score of two states needs no copy, even when they're the same state" {
  var filter = Filter<Token>.new([Token { number: 5 }]), rng = random.new(1)
  _ = filter.predict(edit rng, (token, _) => Token { number: token.number + 1 })
  (age, expected) = each((0, 66.0), (1, 56.0))
  surprise =
    filter.weigh_late_with_current(age, (past, current) => -F64(10 * past.number + current.number))
  expect surprise == expected
}
