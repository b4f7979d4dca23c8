// Checks resampling as a user sees it: from `weights()` before a step to the `parents` in its
// report.

import particles { Filter, Options, Scheme }
import random { Rng }

// Returns a filter with weights in these proportions, whose next step will resample.
fn weighted(likelihoods: [F64], scheme: Scheme) -> Filter<Int> {
  guesses = List.filled_by(likelihoods.size, i => i)
  var filter = Filter.new(guesses, Options { scheme, threshold: 1.0 }), rng = random.new(0)
  _ = filter.step(edit rng, (state, _) => state, state => likelihoods[state].ln())
  filter
}

type Call = step | predict

// Returns how many children each guess gets when a copy of the filter makes its next step.
fn children(filter: Filter<Int>, call: Call, edit rng: Rng) -> List<Int> {
  var next = copy filter
  report = match call {
    :step => next.step(edit rng, (state, _) => state, _ => 0.0)
    :predict => next.predict(edit rng, (state, _) => state)
  }

  var counts = List.filled(filter.size(), 0)
  for parent in report.parents { counts[parent else panic("the step didn't resample")] += 1 }
  counts
}

// Every way that a scheme can share out fair shares of 1/2, 1/2, 3/2 and 3/2, with its chance.
fn outcomes(scheme: Scheme) -> List<(List<Int>, F64)> {
  match scheme {
    // All the points are in the first halves of their strata, or all are in the second.
    :systematic => [([1, 0, 2, 1], 0.5), ([0, 1, 1, 2], 0.5)]

    // The first and third strata are each split between two guesses, and draw separately.
    :stratified => [
      ([1, 0, 2, 1], 0.25),
      ([1, 0, 1, 2], 0.25),
      ([0, 1, 2, 1], 0.25),
      ([0, 1, 1, 2], 0.25),
    ]

    // The last two guesses get one child each, and two more are drawn evenly among all four.
    :residual => [
      ([2, 0, 1, 1], 0.0625),
      ([0, 2, 1, 1], 0.0625),
      ([0, 0, 3, 1], 0.0625),
      ([0, 0, 1, 3], 0.0625),
      ([1, 1, 1, 1], 0.125),
      ([1, 0, 2, 1], 0.125),
      ([1, 0, 1, 2], 0.125),
      ([0, 1, 2, 1], 0.125),
      ([0, 1, 1, 2], 0.125),
      ([0, 0, 2, 2], 0.125),
    ]
  }
}

test "each scheme gives its own outcomes, as often as it should" {
  (scheme, call) = (each(Scheme.all), each(Call.all))
  filter = weighted([1.0, 1.0, 3.0, 3.0], scheme)
  var rng = random.new(1), seen = Map<List<Int>, Int>()
  for _ in 0..10_000 { seen.increment(children(filter, call, edit rng)) }

  expect seen.size == outcomes(scheme).size
  for (counts, chance) in outcomes(scheme) {
    // That's five standard errors, or more.
    expect (F64(seen.get(counts) else 0) / 10_000.0).is_near(chance, 0.025)
  }
}
