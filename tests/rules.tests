// Checks the rules in NOTES.md from outside, as a user would see them.

import math
import particles { Filter, History, Options, Scheme, normal_score }
import random

// A state that records its own history, as the position that each of its ancestors had.
type Trail = List<Int>

type Population = Int where 1 <= it <= 6
type Quarters = Int where 0 <= it <= 4
type Seed = u16

// A reading gives the likelihood of the first guess that's advanced, of the second, and so on.
type Step = weigh([Quarters; 6]) | predict

test "any run keeps the rules" (
  size: Population,
  scheme: Scheme,
  threshold: Quarters,
  history: History,
  seed: Seed,
  steps: List<Step>,
) {
  options = Options { scheme, threshold: F64(threshold) / 4.0, history }
  var filter = Filter<Trail>.new(List.filled_by(size, i => [i]), options), rng = random.new(seed)
  var most_needed: Int = size
  for step in steps {
    before = copy filter
    effective_size = 1.0 / math.dot(before.weights(), before.weights())
    is_due = effective_size < options.threshold * F64(size)
    is_tie = effective_size.is_near(options.threshold * F64(size), 1e-9)
    var born = 0
    report = match step {
      :weigh(reading) => filter.step(
        edit rng,
        (trail, _) => next_child(trail, edit born),
        trail => likelihood(trail, step).ln(),
      ) catch e {
        expect e == :ruled_out and reading[..born].sum() == 0 and filter == before
        continue
      }
      :predict => filter.predict(edit rng, (trail, _) => next_child(trail, edit born))
    }

    expect filter.size() == size and filter.weights().size == size
    expect report.resampled == is_due or is_tie
    expect report.resampled == before.needs_resampling()

    var joint = List.filled(size, 0.0)
    for guess, origin in report.parents {
      trail = filter.state(guess)
      if origin is some(parent) {
        expect before.weights()[parent] > 0.0 and trail[..trail.size - 1] == before.state(parent)
        prior = if report.resampled { 1.0 / F64(size) } else { before.weights()[parent] }
        joint[guess] = prior * likelihood(trail, step)
      } else {
        expect before.weights()[guess] == 0.0 and trail == before.state(guess)
      }

      expect filter.path(guess) == expected_path(trail, history)
    }

    // No two trails are equal, so this counts the states that are on a path.
    needed = Set.of(List.filled_by(size, guess => filter.path(guess)).flat_map(path => path)).size
    most_needed = max(most_needed, needed)
    expect needed <= filter.stored_states() < 2 * most_needed

    evidence = math.sum(joint)
    expect report.surprise.is_near(-evidence.ln(), 1e-9)
    expect filter.total_surprise == before.total_surprise + report.surprise
    for guess, weight in filter.weights() { expect weight.is_near(joint[guess] / evidence, 1e-9) }
  }
}

fn next_child(trail: Trail, edit born: Int) -> Trail {
  born += 1
  trail + [born - 1]
}

fn likelihood(trail: Trail, step: Step) -> F64 {
  match step {
    :weigh(reading) => F64(reading[trail[trail.size - 1]]) / 4.0
    :predict => 1.0
  }
}

fn expected_path(trail: Trail, history: History) -> List<Trail> {
  whole = List.filled_by(trail.size, i => copy trail[..i + 1])
  match history {
    :whole => whole
    :last_steps(steps) => copy whole.last_items(min(steps, whole.size) + 1)
  }
}

// With the whole history, the peak depends on the draws. It's from 6,400 to 8,700 over 100 seeds,
// so a change in the draws can fail this test without a leak. The test above has the exact bound.
test "a long run keeps few of the 200,000 states that it makes" {
  (history, limit) =
    each((History.whole, 8000), (History.last_steps(5), 1200), (History.last_steps(0), 100))

  var filter = Filter.new(List.filled(100, 0.0), Options { history }), rng = random.new(3)
  for _ in 0..2000 {
    _ = filter.step(edit rng, (x, edit noise) => x + noise.normal(), x => normal_score(x, 1.0))
    expect filter.stored_states() <= limit
  }
}
