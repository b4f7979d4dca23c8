// The terms in which the filter's claims are written. No program runs these.

part of particles

// What `path` returns.
pub spec fn Filter.line(self, guess: Int) -> [State] {
  require 0 <= guess < @size()

  @tree.line(guess)
}

// The parent's path, cut to the length of the history, and then the child's state.
pub spec fn Filter.line_of_child(self, parent: Int, child: State) -> [State] {
  require 0 <= parent < @size()

  family_tree.extended(@line(parent), child, remembered_steps(@options.history))
}

// No list can be longer than the largest Size, so `whole` never cuts a path. This is kept apart
// from the depth in `Filter.new`, which it checks.
spec fn remembered_steps(history: History) -> Int {
  if history is :last_steps(steps) { steps } else { Size.largest() }
}

// Whether the guesses with weight have equally long paths, so that an age means one moment to all.
spec fn are_in_step<State: Owned>(tree: FamilyTree<State>, shares: [F64]) -> Bool {
  shares.size == tree.size() and every a in 0..shares.size {
    every b in 0..shares.size {
      if shares[a] != 0.0 and shares[b] != 0.0 { tree.line(a).size == tree.line(b).size }
    }
  }
}

// When resampling is due. This is kept apart from `needs_resampling`, which it checks.
spec fn Filter.is_below_threshold(self) -> Bool {
  @effective_size() / F64(@size()) < @options.threshold
}

// Whether a report says truly where each guess came from. Either its parent had weight, or it was
// already ruled out and has stayed as it was.
spec fn Filter.descends_from(
  self,
  before: Filter<State>,
  parents: [Size?],
  resampled: Bool,
) -> Bool {
  parents.size == @size() and before.size() == @size() and every guess, origin in parents {
    if origin is some(parent) {
      parent < @size() and before.weights()[parent] != 0.0 and (resampled or parent == guess)
    } else {
      not resampled
        and before.weights()[guess] == 0.0
        and @weights()[guess] == 0.0
        and identical(@line(guess), before.line(guess))
    }
  }
}

// Whether each child has added one state to its parent's path, as in a step.
spec fn Filter.extends_paths(self, before: Filter<State>, parents: [Size?]) -> Bool {
  every guess, origin in parents {
    if origin is some(parent) {
      identical(@line(guess), before.line_of_child(parent, @state(guess)))
        and identical(@tree.earlier(guess), before.line(parent).last())
    }
  }
}

// Whether each child's state is one that `advance` makes from its parent's.
spec fn Filter.is_advanced_from<State: Owned, E>(
  self,
  before: Filter<State>,
  parents: [Size?],
  advance: fn(State, edit Rng) -> State fails E,
) -> Bool {
  every guess, origin in parents {
    if origin is some(parent) { can_lead_to(advance, before.state(parent), @state(guess)) }
  }
}

spec fn can_lead_to<State: Owned, E>(
  advance: fn(State, edit Rng) -> State fails E,
  parent: State,
  child: State,
) -> Bool {
  any rng: Rng {
    advanced(advance, parent, rng) returns state and identical(state, child)
  }
}

// This is for claims, which can't make a call that edits its argument.
fn advanced<State: Owned, E>(
  advance: fn(State, edit Rng) -> State fails E,
  state: State,
  take rng: Rng,
) -> State fails E {
  advance(state, edit rng)
}

// Whether each guess has a number of children that the scheme allows for its weight.
spec fn Filter.is_fair(self, parents: [Size?]) -> Bool {
  tickets = @weights.tickets()
  every guess in 0..@size() {
    resampling.is_within_bounds(@options.scheme, tickets, guess, child_count(parents, guess))
  }
}

// Whether each guess has just the children that the scheme draws for it from this generator. The
// bounds alone don't show that, since systematic resampling meets those of every scheme.
spec fn Filter.is_drawn_from(self, rng: Rng, parents: [Size?]) -> Bool {
  counts = resampling.draw(@options.scheme, @weights.tickets(), rng).counts
  every guess, count in counts { child_count(parents, guess) == count }
}

spec fn child_count(parents: [Size?], guess: Int) -> Int {
  parents.count(origin => origin is some(parent) and parent == guess)
}

// The generator as the next step's resampling leaves it, if that's due.
internal spec fn Filter.rng_after_resampling(self, rng: Rng) -> Rng {
  if @is_below_threshold() {
    resampling.draw(@options.scheme, @weights.tickets(), rng).rng
  } else {
    rng
  }
}

// Whether the next step will give this guess a child, if it starts from this generator.
internal spec fn Filter.will_have_child(self, guess: Int, rng: Rng) -> Bool {
  require 0 <= guess < @size()

  if @is_below_threshold() {
    resampling.draw(@options.scheme, @weights.tickets(), rng).counts.get(guess) is some(count)
      and count > 0
  } else {
    @weights()[guess] != 0.0
  }
}

// Whether each child has its parent's path in all but the last state, as in a refresh.
spec fn Filter.keeps_ancestors(self, before: Filter<State>, parents: [Size?]) -> Bool {
  every guess, origin in parents {
    if origin is some(parent) {
      identical(@line(guess), family_tree.ending_with(before.line(parent), @state(guess)))
        and identical(@tree.earlier(guess), before.tree.earlier(parent))
    }
  }
}

// How many guesses don't have the state of the guess that they came from.
spec fn Filter.changed_states(self, before: Filter<State>, parents: [Size?]) -> Int {
  range_list(0, @size()).count(guess => {
    not identical(@state(guess), before.state(parents[guess] else guess))
  })
}

// Whether `fits` is up to date for the guesses before `known`, and only guesses with weight have
// moved, to states that are possible.
spec fn Filter.are_fitted<State: Owned, E>(
  self,
  parents: [Size?],
  moved: [State?],
  fits: [F64],
  known: Int,
  fit: fn(State, read State?) -> F64 fails E,
) -> Bool {
  moved.size == parents.size and fits.size == parents.size and every guess, origin in parents {
    if origin is some(parent) and parent < @size() {
      if moved[guess] is some(state) {
        fit(state, @tree.earlier_state(parent)) returns score
          and identical(score, fits[guess])
          and score.is_finite()
      } else if guess < known {
        fit(@tree.state(parent), @tree.earlier_state(parent)) returns score
          and identical(score, fits[guess])
      }
    } else {
      moved[guess] is none
    }
  }
}

// The state that's `age` places from the end of a guess's path.
internal spec fn Filter.ancestor(self, guess: Int, age: Size) -> State? {
  require 0 <= guess < @size()

  @line(guess).get(@line(guess).size - 1 - age)
}

// Whether the weights have had one update, from the scores at that age, and its surprise has been
// added to the total.
spec fn Filter.is_weighed_late<State: Owned, E>(
  self,
  before: Filter<State>,
  age: Size,
  score: fn(State, State) -> F64 fails E,
  surprise: F64,
) -> Bool {
  identical(@total_surprise, before.total_surprise + surprise) and any scores: List<F64> {
    scores.size == @size()
      and before.are_late_scores(scores, age, score)
      and before.weights.updated(scores) returns update
      and identical(@weights, update.weights)
      and identical(surprise, update.surprise)
  }
}

// Whether each of these is the score of its guess's ancestor and current state, or impossible for a
// ruled-out guess.
spec fn Filter.are_late_scores<State: Owned, E>(
  self,
  scores: [F64],
  age: Size,
  score: fn(State, State) -> F64 fails E,
) -> Bool {
  require scores.size <= @size()

  every guess, given in scores {
    if @weights()[guess] == 0.0 {
      given == impossible
    } else {
      @ancestor(guess, age) is some(state)
        and score(state, @state(guess)) returns due
        and identical(given, due)
    }
  }
}
