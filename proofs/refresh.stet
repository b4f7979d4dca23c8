part of particles

// Whether `fits` is up to date for the guesses before `known`, and only guesses with weight have
// moved, to states that are possible.
spec fn Filter.are_fitted<State: Owned, E>(
  self,
  parents: [Size?],
  moved: [State?],
  fits: [F64],
  known: Int,
  fit: fn(State, read State?) -> F64 fails E,
) -> Bool {
  moved.size == parents.size and fits.size == parents.size and every guess, origin in parents {
    if origin is some(parent) and parent < @size() {
      if moved[guess] is some(state) {
        fit(state, @tree.earlier_state(parent)) returns score
          and identical(score, fits[guess])
          and score.is_finite()
      } else if guess < known {
        fit(@tree.state(parent), @tree.earlier_state(parent)) returns score
          and identical(score, fits[guess])
      }
    } else {
      moved[guess] is none
    }
  }
}
