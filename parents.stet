// A step and a refresh both begin by choosing each guess's parent.

part of particles

// The guesses that a step or a refresh works from. It's kept apart from the filter, which mustn't
// change until the call can no longer fail.
type Selection {
  parents: List<Size?>,

  // Resampling evens out the weights. Without it this is none, which saves copying the filter's.
  new_weights: Weights?,
}

// Without `inline`, a step of a small filter takes about 2% longer.
inline fn Filter.resample_if_due(self, edit rng: Rng) -> Selection {
  if @needs_resampling() {
    Selection { parents: @resampled_parents(edit rng), new_weights: Weights.equal(@size()) }
  } else {
    Selection { parents: @surviving_parents(), new_weights: none }
  }
}

fn Filter.resampled_parents(self, edit rng: Rng) -> List<Size?> {
  claim result.size == @size()
  claim every origin in result {
    origin is some(parent) and parent < @size() and @weights.is_alive(parent)
  }

  claim @is_fair(result) and @is_drawn_from(old rng, result)
  claim identical(rng, resampling.draw(@options.scheme, @weights.tickets(), old rng).rng)

  counts = resampling.child_counts(@options.scheme, @weights.tickets(), edit rng)
  var parents = List<Size?>()
  for guess, count in counts {
    invariant every i in 0..@size() {
      child_count(parents, i) == if i < guess { counts[i] } else { 0 }
    }

    parents.grow_by(count, guess)
  }

  parents
}

// Without resampling, each guess that isn't ruled out has one child.
fn Filter.surviving_parents(self) -> List<Size?> {
  List<Size?>.filled_by(@size(), guess => if @weights.is_alive(guess) { guess } else { none })
}
