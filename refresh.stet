// Resample-move. Resampling only copies guesses, so a refresh moves each one by rounds of the
// Metropolis-Hastings rule, which spreads the copies out again without bending the belief.

part of particles

// What a proposal gives.
pub data Candidate<State: Owned> {
  state: State,

  // The logarithm of the chance of proposing the way back, over that of the way there. It's 0 for a
  // symmetric proposal.
  correction: F64 = 0.0,
}

// What happened in a refresh.
pub data RefreshReport {
  // Whether the refresh began by resampling.
  resampled: Bool,

  // For each guess, the guess before the refresh that it came from. It's none for a guess that was
  // already ruled out, and so stayed as it was.
  parents: List<Size?>,

  // How many candidates were proposed in all the rounds, and how many of those were taken.
  tried: Size,
  taken: Size,
}

// Spreads the guesses out between steps, after first resampling them if that's due. In each round,
// each guess gets a candidate from `propose`, and takes it in place of its latest state with the
// chance min(1, exp(candidate's fit - own fit + correction)).
//
// `fit` returns the natural logarithm, up to a constant, of how probable a state is, given the
// readings so far and the guess's past. Its second argument is the state that the latest step
// advanced the guess from, whatever the history, or none before the first step. Neither function is
// called for a guess that's ruled out.
//
// The only Rejection is `bad_score`. If the refresh fails, the filter is unchanged, though `rng`
// has moved on.
pub fn Filter.refresh<State: Owned, E>(
  edit self,
  edit rng: Rng,
  rounds: Size,
  propose: fn(State, edit Rng) -> Candidate<State> fails E,
  fit: fn(State, read State?) -> F64 fails E,
) -> RefreshReport fails Rejection | E {
  spec before = old self

  claim if fails { identical(self, before) }
  claim identical(@options, before.options) and identical(@total_surprise, before.total_surprise)
  claim if succeeds { result.resampled == before.is_below_threshold() }
  claim if succeeds { @descends_from(before, result.parents, result.resampled) }
  claim if succeeds { @keeps_ancestors(before, result.parents) }
  claim if succeeds and result.resampled { before.is_fair(result.parents) }
  claim if succeeds and result.resampled { before.is_drawn_from(old rng, result.parents) }
  claim if succeeds and result.resampled {
    every weight in @weights() { weight == 1.0 / F64(@size()) }
  }

  claim if succeeds and not result.resampled { identical(@weights, before.weights) }

  // A state only changes by taking a candidate, and never to one whose fit is impossible.
  claim if succeeds { @changed_states(before, result.parents) <= result.taken }
  claim if succeeds {
    every guess, origin in result.parents {
      if origin is some(parent) and not identical(@state(guess), before.state(parent)) {
        fit(@state(guess), before.tree.earlier_state(parent)).is_finite()
      }
    }
  }

  claim if succeeds {
    result.taken <= result.tried
      and result.tried == rounds * result.parents.count(origin => origin is not none)
  }

  Selection { parents, new_weights } = @resample_if_due(edit rng)
  resampled = new_weights is not none

  // A state may not be copyable, so a guess reads its parent's until it takes a candidate.
  var moved = List<State?>.filled_by(@size(), _ => none), fits = List.filled(@size(), impossible)
  var tried: Size = 0, taken: Size = 0
  for round in 0..rounds {
    invariant @are_fitted(parents, moved, fits, if round == 0 { 0 } else { @size() }, fit)
    invariant taken <= tried and tried == round * parents.count(origin => origin is not none)
    invariant moved.count(ending => ending is not none) <= taken

    for guess, origin in parents {
      invariant @are_fitted(parents, moved, fits, if round == 0 { guess } else { @size() }, fit)
      invariant taken <= tried
        and tried
          == round * parents.count(other => other is not none)
            + parents[..guess].count(other => other is not none)
      invariant moved.count(ending => ending is not none) <= taken

      parent = origin else continue
      state = if moved[guess] is some(latest) { latest } else { @tree.state(parent) }
      earlier = @tree.earlier_state(parent)
      if round == 0 { fits[guess] = fit(state, earlier) }

      candidate = propose(state, edit rng)
      candidate_fit = fit(candidate.state, earlier)
      tried += 1
      if should_take(edit rng, fits[guess], candidate_fit, candidate.correction) {
        moved[guess] = take candidate.state
        fits[guess] = candidate_fit
        taken += 1
      }
    }
  }

  // Nothing has changed so far, and nothing fails from here on.
  if take new_weights is some(even) { @weights = even }
  @tree.revise(parents, moved)
  @tree.prune_if_due()
  RefreshReport { resampled, parents, tried, taken }
}

// Draws whether a guess takes its candidate.
fn should_take(edit rng: Rng, own_fit: F64, candidate_fit: F64, correction: F64) -> Bool {
  claim if succeeds and result { candidate_fit.is_finite() }

  rng.chance(weights.chance_of_taking(own_fit, candidate_fit, correction))
}
