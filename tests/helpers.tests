// The small filters and types that several files of tests use.

import particles { Candidate, Filter, Options, Report }
import random

pub type Digit = Int where 0 <= it <= 9

// A failure of the caller's own.
pub data OffTheMap {}

// A state that can't be copied.
pub unique type Token { pub number: Int }

// Returns a filter whose states are 0, 1, 2 and so on.
pub fn numbered(size: Size, options: Options = Options {}) -> Filter<Int> {
  Filter.new(List.filled_by(size, i => i), options)
}

// Makes a step that leaves each state as it is, and gives state i the likelihood at position i.
pub fn weigh(edit filter: Filter<Int>, likelihoods: [F64]) -> Report {
  var rng = random.new(1)
  filter.step(edit rng, (state, _) => state, state => likelihoods[state].ln())
}

// Returns the guesses 10, 20, 30 and 40, after a step that adds 1 and has these likelihoods.
pub fn stepped(likelihoods: [F64], options: Options = Options {}) -> Filter<Int> {
  var filter = Filter<Int>.new([10, 20, 30, 40], options), rng = random.new(1)
  _ = filter.step(edit rng, (x, _) => x + 1, x => by_tens(x, likelihoods))
  filter
}

// Scores 10 to 19 with the first likelihood, 20 to 29 with the second, and so on.
pub fn by_tens(x: Int, likelihoods: [F64]) -> F64 { likelihoods[x / 10 - 1].ln() }

// Adds 100 on its first call, 200 on its second, and so on.
pub fn ever_further(x: Int, edit calls: Int) -> Candidate<Int> {
  calls += 1
  Candidate { state: x + 100 * calls }
}

pub fn states(filter: Filter<Int>) -> List<Int> {
  List.filled_by(filter.size(), guess => filter.state(guess))
}

pub fn paths(filter: Filter<Int>) -> List<List<Int>> {
  List.filled_by(filter.size(), guess => filter.path(guess))
}
