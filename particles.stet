// A particle filter for any type of state. It tracks something hidden with a fixed number of
// weighted guesses. Each step advances the guesses and reweights them by a reading, after first
// resampling them if a few have come to dominate. Between steps, a refresh spreads copies out
// again, and a reading that arrives late can still be taken in.

pub module

part estimates, late, refresh, specs/particles

import math
import random { Rng }
import ./family_tree { Child, FamilyTree }
import ./resampling
import ./weights { Weights }

// How children are shared out when the guesses are resampled. All three schemes are fair on
// average.
// - `systematic` gives each guess its fair share, rounded up or down, from one random number. It
//   can wipe out a whole explanation if the guesses are in a repeating order.
// - `stratified` draws a number for each child, and stays within two children of the fair share.
// - `residual` gives each guess the whole part of its share, and draws the rest independently.
pub type Scheme = resampling.Scheme

// Why a reading wasn't accepted, or a refresh failed.
// - `ruled_out`: every guess that was scored was `impossible`.
// - `bad_score`: a score, a fit or a correction was NaN or +infinity.
pub type Rejection = weights.Rejection

// The score of a state that couldn't have produced the reading. It's -infinity, or `0.0.ln()`.
pub const impossible: F64 = weights.impossible

// Returns the score of a reading that's off by `error`, if errors are normally distributed with
// this standard deviation. It's NaN, and so a `bad_score`, unless `deviation` is positive. If both
// are finite, it stops at the lowest F64, so that overflow rules no guess out.
pub fn normal_score(error: F64, deviation: F64) -> F64 {
  claim if error.is_finite() and deviation.is_finite() { result != impossible }

  // One factor is halved first, so the square only overflows if the score does.
  ratio = error / deviation
  score = -0.5 * ratio * ratio - 0.5 * math.tau.ln() - deviation.ln()
  has_overflowed = score == impossible and error.is_finite() and deviation.is_finite()
  if has_overflowed { F64.min_value() } else { score }
}

pub type Fraction = F64 where 0.0 <= it <= 1.0

// How far back paths go. With `whole`, memory grows by about one state for each step. A refresh's
// fit gets the earlier state even with `last_steps(0)`.
pub type History = whole | last_steps(Size)

pub data Options {
  scheme: Scheme = :stratified,

  // Resampling happens when the effective size is below this fraction of the size. 0 means never.
  threshold: Fraction = 0.5,

  history: History = :whole,
}

// What happened in a step.
pub data Report {
  // How surprising the reading was: -ln of the likelihood that the filter gave it beforehand.
  surprise: F64,

  // Whether the step began by resampling.
  resampled: Bool,

  // For each guess, the guess before the step that it was advanced from. It's none for a guess that
  // was already ruled out, and so stayed as it was.
  parents: List<Size?>,
}

pub data NoGuesses {}

pub NoGuesses is Shown {
  fn text(self) -> Text { "a filter needs at least one starting guess" }
}

// Guesses are numbered from 0 to `size() - 1`. Resampling gives the numbers to other guesses.
pub type Filter<State: Owned> {
  tree: FamilyTree<State>,
  weights: Weights,
  pub readonly options: Options,

  // The sum of the accepted readings' surprises, which is -ln of the likelihood of them all. Of two
  // models that accepted the same readings, the one with the lower total explains them better. A
  // huge surprise can swamp it for good, or leave it infinite or NaN.
  pub readonly total_surprise: F64 = 0.0,
}
  claim @tree.size() >= 1 and @weights.shares.size == @tree.size()
  claim @tree.depth == remembered_steps(@options.history)
  claim are_in_step(@tree, @weights.shares)
  claim every pub method { @size() == (old self).size() }

// Returns a filter whose guesses have equal weights.
pub fn Filter.new(take guesses: List<State>, options: Options = Options {}) -> Filter<State>
    fails NoGuesses {
  claim fails == (old guesses).is_empty()
  claim if succeeds {
    result.size() == (old guesses).size and identical(result.options, options)
  }

  claim if succeeds {
    every guess, state in old guesses { identical(result.line(guess), [state]) }
  }

  claim if succeeds {
    every guess in 0..result.size() { result.tree.earlier(guess) is none }
  }

  if guesses.is_empty() { fail NoGuesses {} }
  depth = match options.history {
    :whole => Size.largest()
    :last_steps(steps) => steps
  }

  Filter { weights: Weights.equal(guesses.size), tree: FamilyTree.new(guesses, depth), options }
}

// The number of guesses, including those that are ruled out. It never changes.
pub fn Filter.size(self) -> Size { @tree.size() }

pub fn Filter.state(self, guess: Size) -> read State {
  require guess < @size()

  @tree.state(guess)
}

// The guesses' weights, which add up to 1. A weight is 0 only if a reading has ruled its guess out.
pub fn Filter.weights(self) -> [F64] { @weights.shares }

// How many equally weighted guesses these are worth, from 1 to `size()`. It's 1 over the sum of the
// squares of the weights.
pub fn Filter.effective_size(self) -> F64 { @weights.effective_size }

// Whether the next step or refresh will begin by resampling.
pub fn Filter.needs_resampling(self) -> Bool {
  // Multiplying the threshold instead would round some ties the wrong way, as in 0.28 * 25.
  @effective_size() / F64(@size()) < @options.threshold
}

// Returns the states that led to a guess, oldest first and ending with its own, as far back as
// `options.history` allows. A ruled-out guess's path ends at the state that was ruled out.
pub fn Filter.path<State: Owned + Copy>(self, guess: Size) -> List<State> {
  require guess < @size()

  claim identical(result, @line(guess))

  @tree.path(guess)
}

// How many states the family tree holds, as a measure of its memory.
pub fn Filter.stored_states(self) -> Size { @tree.stored_states() }

// Takes in one reading. `advance` returns a state's successor, usually with some noise from the Rng
// that it's passed. `score` returns the natural logarithm of the reading's likelihood, given such a
// successor. Neither is called for a guess that's ruled out.
//
// If the step fails, the filter is unchanged, though `rng` has moved on.
pub fn Filter.step<State: Owned, E>(
  edit self,
  edit rng: Rng,
  advance: fn(State, edit Rng) -> State fails E,
  score: fn(State) -> F64 fails E,
) -> Report fails Rejection | E {
  spec before = old self

  claim if fails { identical(self, before) }
  claim identical(@options, before.options)
  claim if succeeds { result.resampled == before.is_below_threshold() }
  claim if succeeds { @descends_from(before, result) }
  claim if succeeds { @is_advanced_from(before, result.parents, advance) }
  claim if succeeds and result.resampled { before.is_fair(result.parents) }
  claim if succeeds and result.resampled { before.is_drawn_from(old rng, result.parents) }

  // A reading takes the weight from just those guesses that it calls impossible.
  claim if succeeds {
    every guess, origin in result.parents {
      if origin is not none {
        (@weights()[guess] == 0.0) == (score(@state(guess)) == impossible)
      }
    }
  }

  // A reading is only ruled out if it calls every child impossible.
  claim if fails :ruled_out {
    every guess in 0..before.size() {
      if before.will_have_child(guess, old rng) {
        any noise: Rng {
          advanced(advance, before.state(guess), noise) returns state and score(state) == impossible
        }
      }
    }
  }

  resampled = @needs_resampling()
  parents = if resampled { @resampled_parents(edit rng) } else { @surviving_parents() }

  // So the loop below scores a child of every guess that's due one.
  prove every guess in 0..@size() {
    if @will_have_child(guess, old rng) {
      any origin in parents { origin == some(guess) }
    }
  }

  var children = List<Child<State>?>(), scores = List<F64>()
  for guess, origin in parents {
    invariant children.size == guess and scores.size == guess
    invariant every i, child in children { child?.parent == parents[i] }
    invariant every i, child in children {
      identical(scores[i], if child is some(born) { score(born.state) } else { impossible })
    }

    invariant every child in children {
      if child is some(born) { can_lead_to(advance, @tree.state(born.parent), born.state) }
    }

    if origin is some(parent) {
      state = advance(@tree.state(parent), edit rng)
      scores.push(score(state))
      children.push(Child { parent, state })
    } else {
      scores.push(impossible)
      children.push(none)
    }
  }

  update = if resampled { Weights.equal(@size()).updated(scores) } else { @weights.updated(scores) }

  // Nothing has changed so far, and nothing fails from here on.
  @weights = take update.weights
  @tree.grow(children)
  @tree.prune_if_due()
  @total_surprise += update.surprise

  // Each guess with weight extends the path of one that had weight, so they stay in step.
  prove every guess, origin in parents {
    if @weights.shares[guess] != 0.0 {
      origin is some(parent)
        and before.weights.shares[parent] != 0.0
        and @tree.line(guess).size == min(before.tree.line(parent).size, @tree.depth) + 1
    }
  }

  Report { surprise: update.surprise, resampled, parents }
}

// Makes a step that has no reading, such as one whose reading was lost or rejected.
pub fn Filter.predict<State: Owned, E>(
  edit self,
  edit rng: Rng,
  advance: fn(State, edit Rng) -> State fails E,
) -> Report fails E {
  spec before = old self

  claim if fails { identical(self, before) }
  claim identical(@options, before.options)
  claim if succeeds { result.resampled == before.is_below_threshold() }
  claim if succeeds { @descends_from(before, result) }
  claim if succeeds { @is_advanced_from(before, result.parents, advance) }
  claim if succeeds and result.resampled { before.is_fair(result.parents) }
  claim if succeeds and result.resampled { before.is_drawn_from(old rng, result.parents) }

  // No guess is ruled out, apart from those that already were.
  claim if succeeds {
    every guess, origin in result.parents { (@weights()[guess] == 0.0) == (origin is none) }
  }

  @step(edit rng, advance, _ => 0.0) catch Rejection(_) { panic("a score of 0 suits every guess") }
}

fn Filter.resampled_parents(self, edit rng: Rng) -> List<Size?> {
  claim result.size == @size()
  claim every origin in result {
    origin is some(parent) and parent < @size() and @weights.is_alive(parent)
  }

  claim @is_fair(result) and @is_drawn_from(old rng, result)
  claim identical(rng, resampling.draw(@options.scheme, @weights.tickets(), old rng).rng)

  counts = resampling.child_counts(@options.scheme, @weights.tickets(), edit rng)
  var parents = List<Size?>()
  for guess, count in counts {
    invariant every i in 0..@size() {
      child_count(parents, i) == if i < guess { counts[i] } else { 0 }
    }

    parents.grow_by(count, guess)
  }

  parents
}

// Without resampling, each guess that isn't ruled out has one child.
fn Filter.surviving_parents(self) -> List<Size?> {
  List<Size?>.filled_by(@size(), guess => if @weights.is_alive(guess) { guess } else { none })
}
