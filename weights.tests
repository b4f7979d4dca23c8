fn after(readings: [List<F64>]) -> Update {
  var update = Update { weights: Weights.equal(readings[0].size), surprise: 0.0 }
  for scores in readings { update = update.weights.updated(scores) }
  update
}

fn are_near(a: [F64], b: [F64]) -> Bool {
  a.size == b.size and math.sum_of_pairs(a, b, (x, y) => (x - y).abs()) < 1e-12
}

test "two readings, worked by hand" {
  update = after([[0.1.ln(), 0.3.ln()], [0.8.ln(), 0.4.ln()]])
  expect are_near(update.weights.shares, [0.4, 0.6])
  expect are_near([update.surprise, update.weights.effective_size], [2.0.ln(), 1.0 / 0.52])
}

type Tenths = Int where 0 <= it <= 30

test "it agrees with Bayes' rule on plain probabilities" (readings: List<[Tenths; 3]>) {
  var weights = Weights.equal(3), plain = List.filled(3, 1.0 / 3.0)
  for reading in readings {
    likelihoods = reading.map(tenths => F64(tenths) / 10.0)
    scores = likelihoods.map(likelihood => likelihood.ln())
    joint = List.filled_by(3, i => plain[i] * likelihoods[i])
    evidence = joint[0] + joint[1] + joint[2]
    if evidence == 0.0 {
      expect weights.updated(scores) fails :ruled_out
      continue
    }

    update = weights.updated(scores)
    weights = update.weights
    plain = joint.map(p => p / evidence)
    expect are_near(weights.shares, plain)
    expect are_near([update.surprise], [-evidence.ln()])
    expect are_near([weights.effective_size], [1.0 / math.dot(plain, plain)])
  }
}

test "any scores are either rejected or leave usable weights" (readings: List<[F64; 3]>) {
  var weights = Weights.equal(3)
  for scores in readings {
    update = weights.updated(scores) catch _ { continue }
    for i, score in scores {
      expect update.weights.is_alive(i) == (weights.is_alive(i) and score != impossible)
    }

    weights = update.weights
    expect are_near([math.sum(weights.shares)], [1.0]) and weights.shares.all(share => share >= 0.0)
    expect 1.0 <= weights.effective_size <= 3.0 and not update.surprise.is_nan()
    expect weights.tickets().sum() > 0
  }
}

test "a score that all the guesses share changes no weight, however large it is" {
  score = each(0.0, -1e5, 1e5, -1e300, F64.min_value(), F64.max_value())
  update = after([[0.0, 3.0.ln()], [score, score]])
  expect are_near(update.weights.shares, [0.25, 0.75]) and update.surprise == -score
}

test "a hopeless guess's good score doesn't round the other weights away" {
  update = after([[0.0, 3.0.ln(), -1e30], [-1e20, -1e20, 0.0]])
  expect are_near(update.weights.shares, [0.25, 0.75, 0.0])
  expect after([[0.0, -1e30], [-2.0, 1e20]]).surprise == 2.0
}

test "when only guesses that were far behind are left, the reading still tells them apart" {
  update = after([[0.0, -1e30, -1e30], [impossible, 0.0, 3.0.ln()]])
  expect are_near(update.weights.shares, [0.0, 0.25, 0.75])
}

const penalties = [0.0, -1.5, -1e20, -1e30, F64.min_value()]
const rewards = [1e20, 1e30, F64.max_value()]

test "two readings of any magnitudes agree with Bayes' rule on exact sums" {
  first = [each(penalties), 0.0, each(penalties)]
  weights = Weights.equal(3).updated(first).weights
  scores = penalties[..] + rewards[..]
  for a in scores {
    for b in scores {
      for c in scores {
        second = [a, b, c]
        expected = List.filled_by(3, i => {
          odds = List.filled_by(
            3,
            j => math.exact_sum([first[j], second[j], -first[i], -second[i]]).exp(),
          )
          1.0 / math.sum(odds)
        })

        expect are_near(weights.updated(second).weights.shares, expected)
      }
    }
  }
}

test "a guess that's too unlikely for an F64 is still alive, and can catch up" {
  behind = after([[0.0, -5000.0]]).weights
  expect behind.is_alive(1) and behind.tickets()[1] == 0
  expect behind.updated([-5000.0, 0.0]).weights.shares == [0.5, 0.5]
}

test "scores that overflow when they're added rule nothing out" {
  low = F64.min_value()
  update = after([[F64.max_value(), low], [0.0, low], [impossible, low]])
  expect update.weights.shares == [0.0, 1.0]
}

test "a guess that was ruled out can't come back, or save a reading" {
  weights = after([[impossible, 0.0]]).weights
  expect weights.updated([1e9, -1e9]).weights.shares == [0.0, 1.0]
  expect weights.updated([0.0, impossible]) fails :ruled_out
}

test "a bad score is rejected" {
  expect Weights.equal(3).updated([0.0, each(F64.nan(), F64.infinity()), 0.0]) fails :bad_score
}

test "equal weights have an effective size of exactly their number" {
  size = each(1, 3, 49, 1001)
  expect after([List.filled(size, -0.7)]).weights.effective_size == F64(size)
}

test "nearly equal weights aren't worth more than their number" {
  for i in 0..1000 {
    expect after([[0.0, F64(i) * 1e-12, 0.0]]).weights.effective_size <= 3.0
  }
}

test "an impossible candidate is never taken, and an impossible guess takes any other" {
  (own, other) = (each(0.0, impossible), each(0.0, F64.max_value(), impossible))
  expect chance_of_taking(own, impossible, other) == 0.0
  expect chance_of_taking(own, other, impossible) == 0.0
  expect chance_of_taking(impossible, F64.min_value(), F64.min_value()) == 1.0
}

test "the chance of taking a candidate agrees with an exact sum, at any magnitudes" {
  scores = penalties[..] + rewards[..] + [0.5, -1e6, -1e6 - 1.0]
  (own, candidate) = (each(scores), each(scores))
  for correction in scores {
    expected = min(1.0, math.exact_sum([candidate, -own, correction]).exp())
    expect chance_of_taking(own, candidate, correction).is_near(expected, 1e-12 * expected)
  }
}

test "a bad fit or correction is rejected, even beside an impossible one" {
  var scores = [each(0.0, impossible); 3]
  scores[each(0..3)] = each(F64.nan(), F64.infinity())
  expect chance_of_taking(scores[0], scores[1], scores[2]) fails :bad_score
}
