// Small refreshes whose every result can be worked out by hand.

import particles { Candidate, Filter, Options, RefreshReport, Scheme, TooOld, impossible }
import random
import ./helpers { OffTheMap, Token, ever_further, paths, stepped }

const only_second = [0.0, 1.0, 0.0, 0.0]

test "without resampling, only the guesses with weight move, and no weight changes" {
  var filter = stepped([1.0, 1.0, 2.0, 0.0]), rng = random.new(1)
  var proposed_from = List<Int>(), fitted = List<Int>()
  report = filter.refresh(
    edit rng,
    2,
    (x, _) => {
      proposed_from.push(x)
      Candidate { state: x + 100 }
    },
    (x, _) => {
      fitted.push(x)
      if x < 215 { 0.0 } else { impossible }
    },
  )

  expect report == RefreshReport { resampled: false, parents: [0, 1, 2, none], tried: 6, taken: 4 }
  expect paths(filter) == [[10, 211], [20, 121], [30, 131], [40, 41]]
  expect filter.weights() == [0.25, 0.25, 0.5, 0.0] and filter.mean(x => F64(x)) == 148.5
  expect proposed_from == [11, 21, 31, 111, 121, 131]
  expect fitted == [11, 111, 21, 121, 31, 131, 211, 221, 231]
}

test "the copies of one parent part, and the next step goes on from there" {
  var filter = stepped(only_second, Options { scheme: each(Scheme.all) }), rng = random.new(1)
  var calls = 0
  report = filter.refresh(
    edit rng,
    1,
    (x, _) => ever_further(x, edit calls),
    (_, earlier) => {
      expect earlier is some(20)
      -1_000_000.0
    },
  )

  expect report == RefreshReport { resampled: true, parents: [1, 1, 1, 1], tried: 4, taken: 4 }
  expect paths(filter).sorted() == [[20, 121], [20, 221], [20, 321], [20, 421]]
  expect filter.weights() == [0.25; 4] and filter.total_surprise == 4.0.ln()

  expect not filter.step(edit rng, (x, _) => x + 1, _ => 0.0).resampled
  expect paths(filter).has([20, 321, 322])
}

test "with no rounds, a refresh only resamples" {
  var filter = stepped(only_second), rng = random.new(1)
  report = filter.refresh(edit rng, 0, (_, _) => fail OffTheMap {}, (_, _) => fail OffTheMap {})
  expect report == RefreshReport { resampled: true, parents: [1, 1, 1, 1], tried: 0, taken: 0 }
  expect paths(filter) == [[20, 21], [20, 21], [20, 21], [20, 21]]
}

test "a refresh resamples just as a step would" (scheme: Scheme, seed: u16) {
  var plain = stepped([0.1, 0.0, 0.55, 0.35], Options { scheme, threshold: 1.0 })
  var refreshed = copy plain, plain_rng = random.new(seed), rng = random.new(seed)
  report = refreshed.refresh(edit rng, 0, (x, _) => Candidate { state: x }, (_, _) => 0.0)
  _ = refreshed.step(edit rng, (x, edit noise) => x + noise.below(9), x => F64(x).ln())
  expected = plain.step(edit plain_rng, (x, edit noise) => x + noise.below(9), x => F64(x).ln())
  expect report.resampled and report.parents == expected.parents
  expect paths(refreshed) == paths(plain) and refreshed.weights() == plain.weights()
  expect refreshed.total_surprise == plain.total_surprise
}

test "the last candidate's bad fit or correction changes nothing, and resampling is still due" {
  var filter = stepped(only_second), rng = random.new(1), calls = 0
  bad = each(F64.nan(), F64.infinity())
  (last_fit, last_correction) = each((bad, 0.0), (0.0, bad))
  expect filter.refresh(
    edit rng,
    1,
    (x, _) => {
      state = ever_further(x, edit calls).state
      Candidate { state, correction: if calls == 4 { last_correction } else { 0.0 } }
    },
    (x, _) => if x == 421 { last_fit } else { -1_000_000.0 },
  ) fails :bad_score
  expect filter == stepped(only_second) and filter.needs_resampling()
  expect paths(filter) == [[10, 11], [20, 21], [30, 31], [40, 41]]
  expect filter.weights() == only_second
}

test "a bad fit of a guess's own state fails the refresh" {
  var filter = stepped(only_second), rng = random.new(1)
  bad = each(F64.nan(), F64.infinity())
  expect filter.refresh(
    edit rng,
    1,
    (x, _) => Candidate { state: x + 100 },
    (x, _) => if x == 21 { bad } else { 0.0 },
  ) fails :bad_score
  expect filter == stepped(only_second)
}

test "the caller's own failure on the last candidate passes through, and changes nothing" {
  var filter = stepped(only_second), rng = random.new(1), calls = 0
  is_in_proposal = each(true, false)
  expect filter.refresh(
    edit rng,
    1,
    (x, _) => if is_in_proposal and calls == 3 {
      fail OffTheMap {}
    } else {
      ever_further(x, edit calls)
    },
    (x, _) => if x == 421 { fail OffTheMap {} } else { -1_000_000.0 },
  ) fails OffTheMap {}
  expect filter == stepped(only_second)
}

test "before the first step there's no earlier state" {
  var filter = Filter<Int>.new([5]), rng = random.new(1)
  report = filter.refresh(
    edit rng,
    3,
    (x, _) => Candidate { state: x + 1 },
    (x, earlier) => {
      expect earlier is none
      if x == 6 { 0.0 } else { impossible }
    },
  )

  expect report.tried == 3 and report.taken == 1
  expect filter.path(0) == [6] and filter.weights() == [1.0]
}

test "with a history of no steps, the fit still gets the earlier state" {
  var filter = stepped(only_second, Options { history: :last_steps(0) }), rng = random.new(1)
  var calls = 0
  _ = filter.refresh(
    edit rng,
    1,
    (x, _) => ever_further(x, edit calls),
    (_, earlier) => {
      expect earlier is some(20)
      -1_000_000.0
    },
  )

  expect paths(filter).sorted() == [[121], [221], [321], [421]]
}

// Makes a refresh that replaces every state, and whose fit expects this earlier one.
fn replace_with(edit filter: Filter<Int>, state: Int, expected_earlier: Int?) {
  var rng = random.new(1)
  _ = filter.refresh(
    edit rng,
    1,
    (_, _) => Candidate { state },
    (_, earlier) => {
      expect earlier == expected_earlier
      0.0
    },
  )
}

test "with a history of no steps, only the fit can see the earlier state" {
  var filter = Filter<Int>.new([5], Options { history: :last_steps(0) }), rng = random.new(1)
  replace_with(edit filter, 5, expected_earlier: none)
  for _ in 0..2 { _ = filter.step(edit rng, (x, _) => x + 1, _ => 0.0) }
  replace_with(edit filter, 107, expected_earlier: 6)
  replace_with(edit filter, 207, expected_earlier: 6)
  expect filter.path(0) == [207]
  expect filter.weigh_late(age: 1, _ => 0.0) fails TooOld {}
  expect filter.weigh_late_with_current(age: 1, (_, _) => 0.0) fails TooOld {}
}

test "a weight survives a refresh, however small it is and however badly its guess fits" {
  var filter = Filter<Int>.new([0, 1], Options { threshold: 0.0 }), rng = random.new(1)
  _ = filter.step(edit rng, (x, _) => x, x => -5000.0 * F64(x))
  _ = filter.refresh(
    edit rng,
    1,
    (x, _) => Candidate { state: x + 2 },
    (x, _) => if x == 2 { 0.0 } else { impossible },
  )

  _ = filter.step(edit rng, (x, _) => x, x => if x == 2 { -5000.0 } else { 0.0 })
  expect paths(filter) == [[0, 2, 2], [1, 1, 1]] and filter.weights() == [0.5, 0.5]
}

test "a state can itself be none" {
  var filter = Filter<Int?>.new([none]), rng = random.new(1)
  _ = filter.predict(edit rng, (_, _) => 1)
  _ = filter.refresh(
    edit rng,
    1,
    (_, _) => Candidate<Int?> { state: none },
    (_, earlier) => {
      expect earlier is some(none)
      0.0
    },
  )

  expect filter.path(0) == [none, none]
}

test "a state that can't be copied can be resampled and moved" {
  var filter = Filter<Token>.new(List.filled_by(3, i => Token { number: i })), rng = random.new(1)
  _ = filter.step(
    edit rng,
    (token, _) => Token { number: token.number + 10 },
    token => if token.number == 11 { 0.0 } else { impossible },
  )

  var calls = 0
  _ = filter.refresh(
    edit rng,
    1,
    (token, _) => Candidate {
      state: Token { number: ever_further(token.number, edit calls).state },
    },
    (token, earlier) => {
      expect earlier?.number == 1
      if token.number < 200 { 0.0 } else { impossible }
    },
  )

  expect List.filled_by(3, guess => filter.state(guess).number) == [111, 11, 11]
}
