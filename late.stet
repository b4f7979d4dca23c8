// Readings that arrive late. A guess stands for its whole path, so Bayes' rule can take in a
// reading of any state on that path, whenever it comes.

part of particles

// A late reading was taken before the start, or longer ago than `options.history` remembers.
pub data TooOld {}

pub TooOld is Shown {
  fn text(self) -> Text { "the reading is older than the filter's history" }
}

// Takes in a reading that was taken `age` steps ago, and returns its surprise. `score` is as in
// `step`, but is given the state that each guess descends from at that time. Age 0 means the
// current states. It isn't called for a guess that's ruled out.
//
// Only the weights and `total_surprise` change, and if the call fails, nothing does.
pub fn Filter.weigh_late<State: Owned, E>(
  edit self,
  age: Size,
  score: fn(State) -> F64 fails E,
) -> F64 fails TooOld | Rejection | E {
  spec before = old self

  claim if fails { identical(self, before) }
  claim identical(@tree, before.tree) and identical(@options, before.options)
  claim if succeeds {
    @is_weighed_late(before, age, (state, _) => score(state), result)
  }

  @weigh_late_with_current(age, (state, _) => score(state))
}

// Like `weigh_late`, but `score` is given two states from each guess's path: the one at that
// age, and then the current one. Use it for a reading that depends on a constant which a refresh
// may have moved, since the older states keep its old value.
pub fn Filter.weigh_late_with_current<State: Owned, E>(
  edit self,
  age: Size,
  score: fn(State, State) -> F64 fails E,
) -> F64 fails TooOld | Rejection | E {
  spec before = old self

  claim if fails { identical(self, before) }
  claim identical(@tree, before.tree) and identical(@options, before.options)
  claim if succeeds { @is_weighed_late(before, age, score, result) }

  var scores = List<F64>()
  for guess in 0..@size() {
    invariant scores.size == guess and @are_late_scores(scores, age, score)

    // A ruled-out guess's path has stopped growing. Any other has one state for each step.
    if @weights.is_alive(guess) {
      state = @tree.ancestor(guess, age) else fail TooOld {}
      scores.push(score(state, @tree.state(guess)))
    } else {
      scores.push(impossible)
    }
  }

  update = @weights.updated(scores)

  // Nothing has changed so far, and nothing fails from here on.
  @weights = take update.weights
  @total_surprise += update.surprise
  update.surprise
}
