// A particle filter for any type of state. It tracks something hidden with a fixed number of
// weighted guesses. Each step advances the guesses and reweights them by a reading, after first
// resampling them if a few have come to dominate. Between steps, a refresh spreads copies out
// again, and a reading that arrives late can still be taken in.

pub module

part estimates, late, parents, refresh, scores, step, specs/particles

import math
import random { Rng }
import ./family_tree { Child, FamilyTree }
import ./resampling
import ./weights { Weights }

// How children are shared out when the guesses are resampled. All three schemes are fair on
// average.
// - `systematic` gives each guess its fair share, rounded up or down, from one random number. It
//   can wipe out a whole explanation if the guesses are in a repeating order.
// - `stratified` draws a number for each child, and stays within two children of the fair share.
// - `residual` gives each guess the whole part of its share, and draws the rest independently.
pub type Scheme = resampling.Scheme

// Why a reading wasn't accepted, or a refresh failed.
// - `ruled_out`: every guess that was scored was `impossible`.
// - `bad_score`: a score, a fit or a correction was NaN or +infinity.
pub type Rejection = weights.Rejection

pub type Fraction = F64 where 0.0 <= it <= 1.0

// How far back paths go. With `whole`, memory grows by about one state for each step. A refresh's
// fit gets the earlier state even with `last_steps(0)`.
pub type History = whole | last_steps(Size)

pub data Options {
  scheme: Scheme = :stratified,

  // Resampling happens when the effective size is below this fraction of the size. 0 means never.
  threshold: Fraction = 0.5,

  history: History = :whole,
}

pub data NoGuesses {}

pub NoGuesses is Shown {
  fn text(self) -> Text { "a filter needs at least one starting guess" }
}

// Guesses are numbered from 0 to `size() - 1`. Resampling gives the numbers to other guesses.
pub type Filter<State: Owned> {
  tree: FamilyTree<State>,
  weights: Weights,
  pub readonly options: Options,

  // The sum of the accepted readings' surprises, which is -ln of the likelihood of them all. Of two
  // models that accepted the same readings, the one with the lower total explains them better. A
  // huge surprise can swamp it for good, or leave it infinite or NaN.
  pub readonly total_surprise: F64 = 0.0,
}
  claim @tree.size() >= 1 and @weights.shares.size == @tree.size()
  claim @tree.depth == remembered_steps(@options.history)
  claim are_in_step(@tree, @weights.shares)
  claim every pub method { @size() == (old self).size() }

// Returns a filter whose guesses have equal weights.
pub fn Filter.new(take guesses: List<State>, options: Options = Options {}) -> Filter<State>
    fails NoGuesses {
  claim fails == (old guesses).is_empty()
  claim if succeeds {
    result.size() == (old guesses).size and identical(result.options, options)
  }

  claim if succeeds {
    every guess, state in old guesses { identical(result.line(guess), [state]) }
  }

  claim if succeeds {
    every guess in 0..result.size() { result.tree.earlier(guess) is none }
  }

  if guesses.is_empty() { fail NoGuesses {} }
  depth = match options.history {
    :whole => Size.largest()
    :last_steps(steps) => steps
  }

  Filter { weights: Weights.equal(guesses.size), tree: FamilyTree.new(guesses, depth), options }
}

// The number of guesses, including those that are ruled out. It never changes.
pub fn Filter.size(self) -> Size { @tree.size() }

pub fn Filter.state(self, guess: Size) -> read State {
  require guess < @size()

  @tree.state(guess)
}

// The guesses' weights, which add up to 1. A weight is 0 only if a reading has ruled its guess out.
pub fn Filter.weights(self) -> [F64] { @weights.shares }

// How many equally weighted guesses these are worth, from 1 to `size()`. It's 1 over the sum of the
// squares of the weights.
pub fn Filter.effective_size(self) -> F64 { @weights.effective_size }

// Whether the next step or refresh will begin by resampling.
pub fn Filter.needs_resampling(self) -> Bool {
  // Multiplying the threshold instead would round some ties the wrong way, as in 0.28 * 25.
  @effective_size() / F64(@size()) < @options.threshold
}

// Returns the states that led to a guess, oldest first and ending with its own, as far back as
// `options.history` allows. A ruled-out guess's path ends at the state that was ruled out.
pub fn Filter.path<State: Owned + Copy>(self, guess: Size) -> List<State> {
  require guess < @size()

  claim identical(result, @line(guess))

  @tree.path(guess)
}

// How many states the family tree holds, as a measure of its memory.
pub fn Filter.stored_states(self) -> Size { @tree.stored_states() }
