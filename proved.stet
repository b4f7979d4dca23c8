// A generic function's claims are only proved for the types and closures that something passes it.
// So this file calls the filter with scores of every kind, and with closures that can fail. Each
// caller is needed for that, even if it has no claims of its own.
//
// The claims here are the laws that depend on what a closure does, such as when a call succeeds.
// The package's users can't import this file.

import random { Rng }
import ./particles { Candidate, Filter, RefreshReport, Report, TooOld, impossible }

// Makes a step with any moves at all, in which each state has the score that the list gives it.
pub fn step_with_scores(edit filter: Filter<u8>, edit rng: Rng, scores: [F64; 256]) -> Report {
  // A reading that rules out every state is reported.
  claim if scores.all(score => score == impossible) { fails :ruled_out }

  // A reading that rules out none is accepted.
  claim if scores.all(score => score.is_finite()) { succeeds }

  // NaN and +infinity never get into the weights, and nothing else is called a bad score.
  claim if succeeds {
    every guess, parent in result.parents {
      if parent is not none { scores[filter.state(guess)] < F64.infinity() }
    }
  }

  claim if scores.all(score => score < F64.infinity()) { succeeds or fails :ruled_out }

  // An accepted reading leaves some guess with weight.
  claim if succeeds { filter.weights().any(weight => weight != 0.0) }

  filter.step(
    edit rng,
    (state, edit noise) => state +% u8(noise.below(256)),
    state => scores[state],
  )
}

// These two make steps whose moves draw nothing, so that only resampling can use the generator. It
// has to use up the numbers that it draws, or they would be given out again.
pub fn step_without_noise(edit filter: Filter<u8>, edit rng: Rng, scores: [F64; 256]) -> Report {
  claim if succeeds { identical(rng, (old filter).rng_after_resampling(old rng)) }

  filter.step(edit rng, (state, _) => state, state => scores[state])
}

pub fn predict_without_noise(edit filter: Filter<u8>, edit rng: Rng) -> Report {
  claim identical(rng, (old filter).rng_after_resampling(old rng))

  filter.predict(edit rng, (state, _) => state)
}

// Makes a step in which each state moves to the one that the list gives it.
pub fn step_with_moves(
  edit filter: Filter<u8>,
  edit rng: Rng,
  moves: [u8; 256],
  scores: [F64; 256],
) -> Report {
  spec before = old filter

  // Each child has made exactly one move from its own parent's state.
  claim if succeeds {
    every guess, origin in result.parents {
      if origin is some(parent) { filter.state(guess) == moves[before.state(parent)] }
    }
  }

  // Unless a score is bad, a reading is accepted if it fits even one child.
  claim every guess in 0..before.size() {
    if scores.all(score => score < F64.infinity())
        and before.will_have_child(guess, old rng)
        and scores[moves[before.state(guess)]] != impossible {
      succeeds
    }
  }

  filter.step(edit rng, (state, _) => moves[state], state => scores[state])
}

// Makes a refresh with any candidates at all, in which each state has the fit that the list gives
// it.
pub fn refresh_with_fits(
  edit filter: Filter<u8>,
  edit rng: Rng,
  rounds: Size,
  fits: [F64; 256],
  correction: F64,
) -> RefreshReport {
  // Only a bad fit or correction fails a refresh. Impossible ones don't, even if they all are.
  claim succeeds or fails :bad_score
  claim if fits.all(fit => fit < F64.infinity()) and correction < F64.infinity() { succeeds }

  filter.refresh(
    edit rng,
    rounds,
    (state, edit noise) => Candidate { state: state +% u8(noise.below(256)), correction },
    (state, _) => fits[state],
  )
}

// Takes in a late reading by either call. The list scores the state at that age or, for a score
// that takes the current state too, the distance between the two.
pub fn late_reading_with_scores(
  edit filter: Filter<u8>,
  age: Size,
  scores: [F64; 256],
  takes_current: Bool,
) -> F64 {
  spec before = old filter

  // No path changes, and no guess that's ruled out comes back.
  claim every guess in 0..filter.size() {
    filter.line(guess) == before.line(guess)
      and (before.weights()[guess] != 0.0 or filter.weights()[guess] == 0.0)
  }

  // Only the paths of guesses with weight decide whether it's too old.
  claim (fails TooOld)
    == any guess, weight in before.weights() { weight != 0.0 and age >= before.line(guess).size }

  // Unless it's too old or a score is bad, it's accepted if it fits even one guess's ancestor.
  claim if scores.all(score => score < F64.infinity()) {
    succeeds or fails TooOld or fails :ruled_out
  }

  claim if fails :ruled_out {
    every guess, weight in before.weights() {
      if weight != 0.0 {
        before.ancestor(guess, age) is some(past)
          and scores[if takes_current { before.state(guess) -% past } else { past }] == impossible
      }
    }
  }

  // An accepted reading has no bad score. It leaves some guess with weight, and takes it from just
  // those whose ancestors it rules out.
  claim if succeeds { filter.weights().any(weight => weight != 0.0) }
  claim if succeeds {
    every guess, weight in before.weights() {
      if weight != 0.0 {
        before.ancestor(guess, age) is some(past) and {
          score = scores[if takes_current { before.state(guess) -% past } else { past }]
          score < F64.infinity() and (filter.weights()[guess] == 0.0) == (score == impossible)
        }
      }
    }
  }

  if takes_current {
    filter.weigh_late_with_current(age, (past, current) => scores[current -% past])
  } else {
    filter.weigh_late(age, past => scores[past])
  }
}

pub data Stuck {}

// These three pass closures that can fail.
pub fn step_and_predict_with_failures(edit filter: Filter<Int>, edit rng: Rng) {
  _ = filter.step(edit rng, move_or_fail, state => if state == 0 { fail Stuck {} } else { 0.0 })
  _ = filter.predict(edit rng, move_or_fail)
}

pub fn refresh_with_failures(edit filter: Filter<Int>, edit rng: Rng, rounds: Size) {
  _ = filter.refresh(
    edit rng,
    rounds,
    (state, edit noise) => Candidate { state: move_or_fail(state, edit noise) },
    (state, _) => if state == 0 { fail Stuck {} } else { 0.0 },
  )
}

pub fn late_reading_with_failures(edit filter: Filter<Int>, age: Size) {
  _ = filter.weigh_late(age, state => if state == 0 { fail Stuck {} } else { 0.0 })
}

fn move_or_fail(state: Int, edit rng: Rng) -> Int {
  if rng.chance(0.5) { fail Stuck {} }
  state / 2
}
