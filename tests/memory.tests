// How many states a long run stores. rules.tests has the bound for short runs of any calls.

import particles { Candidate, Filter, History, Options, normal_score }
import random
import ./helpers { paths }

// Each state has a number of its own, and knows that of its earlier state.
data Walker { position: F64, id: Int, earlier_id: Int? = none }

// Counts the states that are on a path, or that a fit would be given.
fn needed_states(filter: Filter<Walker>) -> Int {
  var ids = Set<Int>()
  for guess in 0..filter.size() {
    for walker in filter.path(guess) { ids.add(walker.id) }
    if filter.state(guess).earlier_id is some(id) { ids.add(id) }
  }

  ids.size
}

// The limits only show that little is needed. A short history can't need more than its limit, and
// the whole one peaks at under half of its own, since paths merge. Leaks are caught by exact
// counts, which hold for any seed.
test "a long run keeps few of the 200,000 states that it makes" {
  (history, limit) =
    each((History.whole, 20_000), (History.last_steps(5), 1200), (History.last_steps(0), 399))

  guesses = List.filled_by(100, id => Walker { position: 0.0, id })
  var filter = Filter.new(guesses, Options { history }), rng = random.new(3)
  var made = 100, left_by_pruning = 100
  for _ in 0..2000 {
    unpruned = filter.stored_states() + 100
    _ = filter.step(
      edit rng,
      (walker, edit noise) => {
        made += 1
        Walker { position: walker.position + noise.normal(), id: made, earlier_id: walker.id }
      },
      walker => normal_score(walker.position, 1.0),
    )

    // A tree that has doubled is pruned, which leaves just the states that are needed.
    if unpruned >= 2 * left_by_pruning {
      left_by_pruning = needed_states(filter)
      expect filter.stored_states() == left_by_pruning
    } else {
      expect filter.stored_states() == unpruned
    }

    expect filter.stored_states() <= limit
  }
}

test "replaced states don't pile up" {
  var filter = Filter<Int>.new(List.filled(100, 0)), rng = random.new(1)
  for _ in 0..10_000 {
    _ = filter.refresh(edit rng, 1, (x, _) => Candidate { state: x + 1 }, (_, _) => 0.0)
    expect filter.stored_states() <= 200
  }

  expect paths(filter).all(path => path == [10_000])
}
