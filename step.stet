// A step advances the guesses and reweights them by a reading, after first resampling them if a few
// have come to dominate.

part of particles

// What happened in a step.
pub data Report {
  // How surprising the reading was: -ln of the likelihood that the filter gave it beforehand.
  surprise: F64,

  // Whether the step began by resampling.
  resampled: Bool,

  // For each guess, the guess before the step that it was advanced from. It's none for a guess that
  // was already ruled out, and so stayed as it was.
  parents: List<Size?>,
}

// Takes in one reading. `advance` returns a state's successor, usually with some noise from the Rng
// that it's passed. `score` returns the natural logarithm of the reading's likelihood, given such a
// successor. Neither is called for a guess that's ruled out.
//
// If the step fails, the filter is unchanged, though `rng` has moved on.
pub fn Filter.step<State: Owned, E>(
  edit self,
  edit rng: Rng,
  advance: fn(State, edit Rng) -> State fails E,
  score: fn(State) -> F64 fails E,
) -> Report fails Rejection | E {
  spec before = old self

  claim if fails { identical(self, before) }
  claim identical(@options, before.options)
  claim if succeeds { result.resampled == before.is_below_threshold() }
  claim if succeeds { @descends_from(before, result.parents, result.resampled) }
  claim if succeeds { @extends_paths(before, result.parents) }
  claim if succeeds { @is_advanced_from(before, result.parents, advance) }
  claim if succeeds and result.resampled { before.is_fair(result.parents) }
  claim if succeeds and result.resampled { before.is_drawn_from(old rng, result.parents) }

  // A reading takes the weight from just those guesses that it calls impossible.
  claim if succeeds {
    every guess, origin in result.parents {
      if origin is not none {
        (@weights()[guess] == 0.0) == (score(@state(guess)) == impossible)
      }
    }
  }

  // A reading is only ruled out if it calls every child impossible.
  claim if fails :ruled_out {
    every guess in 0..before.size() {
      if before.will_have_child(guess, old rng) {
        any noise: Rng {
          advanced(advance, before.state(guess), noise) returns state and score(state) == impossible
        }
      }
    }
  }

  Selection { parents, new_weights } = @resample_if_due(edit rng)
  resampled = new_weights is not none

  // So the loop below scores a child of every guess that's due one.
  prove every guess in 0..@size() {
    if @will_have_child(guess, old rng) {
      any origin in parents { origin == some(guess) }
    }
  }

  var children = List<Child<State>?>(), scores = List<F64>()
  for guess, origin in parents {
    invariant children.size == guess and scores.size == guess
    invariant every i, child in children { child?.parent == parents[i] }
    invariant every i, child in children {
      identical(scores[i], if child is some(born) { score(born.state) } else { impossible })
    }

    invariant every child in children {
      if child is some(born) { can_lead_to(advance, @tree.state(born.parent), born.state) }
    }

    if origin is some(parent) {
      state = advance(@tree.state(parent), edit rng)
      scores.push(score(state))
      children.push(Child { parent, state })
    } else {
      scores.push(impossible)
      children.push(none)
    }
  }

  update = (new_weights else @weights).updated(scores)

  // Nothing has changed so far, and nothing fails from here on.
  @weights = take update.weights
  @tree.grow(children)
  @tree.prune_if_due()
  @total_surprise += update.surprise

  // Each guess with weight extends the path of one that had weight, so they stay in step.
  prove every guess, origin in parents {
    if @weights.shares[guess] != 0.0 {
      origin is some(parent)
        and before.weights.shares[parent] != 0.0
        and @tree.line(guess).size == min(before.tree.line(parent).size, @tree.depth) + 1
    }
  }

  Report { surprise: update.surprise, resampled, parents }
}

// Makes a step that has no reading, such as one whose reading was lost or rejected.
pub fn Filter.predict<State: Owned, E>(
  edit self,
  edit rng: Rng,
  advance: fn(State, edit Rng) -> State fails E,
) -> Report fails E {
  spec before = old self

  claim if fails { identical(self, before) }
  claim identical(@options, before.options)
  claim if succeeds { result.resampled == before.is_below_threshold() }
  claim if succeeds { @descends_from(before, result.parents, result.resampled) }
  claim if succeeds { @extends_paths(before, result.parents) }
  claim if succeeds { @is_advanced_from(before, result.parents, advance) }
  claim if succeeds and result.resampled { before.is_fair(result.parents) }
  claim if succeeds and result.resampled { before.is_drawn_from(old rng, result.parents) }

  // No guess is ruled out, apart from those that already were.
  claim if succeeds {
    every guess, origin in result.parents { (@weights()[guess] == 0.0) == (origin is none) }
  }

  @step(edit rng, advance, _ => 0.0) catch Rejection(_) { panic("a score of 0 suits every guess") }
}
