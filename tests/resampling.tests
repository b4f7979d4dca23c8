// Checks resampling as a user sees it: from `weights()` before a step to the `parents` in its
// report.

import particles { Candidate, Filter, Options, Scheme }
import random { Rng }
import ./helpers { numbered, states, weigh }

// Returns a filter with weights in these proportions, whose next step will resample.
fn about_to_resample(likelihoods: [F64], scheme: Scheme) -> Filter<Int> {
  var filter = numbered(likelihoods.size, Options { scheme, threshold: 1.0 })
  _ = weigh(edit filter, likelihoods)
  filter
}

type Call = step | predict

// Returns how many children each guess gets when a copy of the filter makes its next step.
fn children(filter: Filter<Int>, call: Call, edit rng: Rng) -> List<Int> {
  var next = copy filter
  report = match call {
    :step => next.step(edit rng, (state, _) => state, _ => 0.0)
    :predict => next.predict(edit rng, (state, _) => state)
  }

  var counts = List.filled(filter.size(), 0)
  for parent in report.parents { counts[parent else panic("the step didn't resample")] += 1 }
  counts
}

// Every way that a scheme can share out fair shares of 1/2, 1/2, 3/2 and 3/2, with its chance.
fn outcomes(scheme: Scheme) -> List<(List<Int>, F64)> {
  match scheme {
    // All the points are in the first halves of their strata, or all are in the second.
    :systematic => [([1, 0, 2, 1], 0.5), ([0, 1, 1, 2], 0.5)]

    // The first and third strata are each split between two guesses, and draw separately.
    :stratified => [
      ([1, 0, 2, 1], 0.25),
      ([1, 0, 1, 2], 0.25),
      ([0, 1, 2, 1], 0.25),
      ([0, 1, 1, 2], 0.25),
    ]

    // The last two guesses get one child each, and two more are drawn evenly among all four.
    :residual => [
      ([2, 0, 1, 1], 0.0625),
      ([0, 2, 1, 1], 0.0625),
      ([0, 0, 3, 1], 0.0625),
      ([0, 0, 1, 3], 0.0625),
      ([1, 1, 1, 1], 0.125),
      ([1, 0, 2, 1], 0.125),
      ([1, 0, 1, 2], 0.125),
      ([0, 1, 2, 1], 0.125),
      ([0, 1, 1, 2], 0.125),
      ([0, 0, 2, 2], 0.125),
    ]
  }
}

test "each scheme gives its own outcomes, as often as it should" {
  (scheme, call) = (each(Scheme.all), each(Call.all))
  filter = about_to_resample([1.0, 1.0, 3.0, 3.0], scheme)
  var rng = random.new(1), seen = Map<List<Int>, Int>()
  for _ in 0..10_000 { seen.increment(children(filter, call, edit rng)) }

  expect seen.size == outcomes(scheme).size
  for (counts, chance) in outcomes(scheme) {
    // That's five standard errors, or more.
    expect (F64(seen.get(counts) else 0) / 10_000.0).is_near(chance, 0.025)
  }
}

// A change in the draws would change the answers of every user who relies on a seed.
test "a seed always draws the same parents" {
  (scheme, expected) = each(
    (Scheme.systematic, [2, 3, 4, 5, 6, 6, 7, 7]),
    (Scheme.stratified, [2, 3, 4, 5, 5, 6, 7, 7]),
    (Scheme.residual, [2, 3, 4, 5, 5, 5, 6, 7]),
  )

  var filter = numbered(8, Options { scheme, threshold: 1.0 }), rng = random.new(1)
  _ = filter.step(edit rng, (x, _) => x, x => F64(x + 1).ln())
  parents = filter.predict(edit rng, (x, _) => x).parents
  for guess, parent in expected { expect parents[guess] == parent }
}

// The first and last guesses depend on the extremes of the random numbers.
test "on average, a guess gets as many children as its weight is worth, even a light one" {
  filter = about_to_resample([0.001, 0.07, 0.0, 0.41, 0.001, 0.147, 0.37, 0.001], each(Scheme.all))
  var rng = random.new(2), totals = [0; 8]
  for _ in 0..20_000 {
    for guess, count in children(filter, :step, edit rng) { totals[guess] += count }
  }

  for guess, weight in filter.weights() {
    // This bounds the variance. Chance only decides a guess's fractional part, or with stratified
    // resampling, the strata at its two ends.
    fair_share = 8.0 * weight
    variance = if filter.options.scheme == :stratified {
      min(fair_share, 0.5)
    } else {
      fair_share - fair_share.floor()
    }

    expect F64(totals[guess]).is_near(20_000.0 * fair_share, 5.0 * (20_000.0 * variance).sqrt())
  }
}

// Whether the scheme allows this many children. The fair share comes from floats, so it's given
// room for rounding.
fn is_allowed(scheme: Scheme, count: Int, fair_share: F64) -> Bool {
  excess = F64(count) - fair_share
  match scheme {
    :systematic => excess.abs() < 1.000001
    :stratified => excess.abs() < 2.000001
    :residual => excess > -1.000001
  }
}

// A bias grows with the population, but the schemes' bounds don't, so one step is enough to show
// it.
test "in a large population, every guess's children are within its scheme's bounds" {
  (scheme, size) = (each(Scheme.all), 50_000)
  var rng = random.new(3)
  var likelihoods = List.filled_by(size, _ => rng.float().powi(8))
  likelihoods[0] = 9000.0
  likelihoods[size / 2] = 3000.0
  likelihoods[size - 1] = 500.0

  filter = about_to_resample(likelihoods, scheme)
  for guess, count in children(filter, each(Call.all), edit rng) {
    expect is_allowed(scheme, count, F64(size) * filter.weights()[guess])
  }
}

test "resampling, each move and the caller all get their own numbers from the caller's generator" {
  var filter = about_to_resample([1.0, 1.0, 3.0, 3.0], each(Scheme.all)), rng = random.new(4)
  var source = copy rng
  numbers = List.filled_by(100, _ => source.next())

  // Each state becomes the position of the number that its move was given.
  _ = match each(Call.all) {
    :step => filter.step(edit rng, (_, edit noise) => next_position(edit noise, numbers), _ => 0.0)
    :predict => filter.predict(edit rng, (_, edit noise) => next_position(edit noise, numbers))
  }

  // Resampling takes the first numbers, and the caller carries on after the last move.
  moves = states(filter)
  expect moves.all(position => position > 0) and Set.of(moves).size == 4
  callers = next_position(edit rng, numbers)
  expect moves.all(position => position < callers)
}

fn next_position(edit rng: Rng, numbers: [u64]) -> Int {
  numbers.find(rng.next()) else panic("this isn't the caller's generator")
}

// Makes a step with no move, whose reading favors one explanation by 0.7 to 0.1.
fn favor(edit filter: Filter<Int>, edit rng: Rng, favorite: Int) {
  _ = filter.step(edit rng, (x, _) => x, x => if x == favorite { 0.7.ln() } else { 0.1.ln() })
}

// Returns the guesses 0, 1, 2, 3, 0, 1 and so on, after a reading that favors 0 and a resampling.
fn resampled_cycle(options: Options, edit rng: Rng) -> Filter<Int> {
  var filter = Filter.new(List.filled_by(100_000, i => i % 4), options)
  favor(edit filter, edit rng, 0)
  expect filter.predict(edit rng, (x, _) => x).resampled
  filter
}

test "by default, no explanation is lost from guesses in a repeating order" {
  var rng = random.new(each(0..100))
  var filter = resampled_cycle(Options {}, edit rng)
  for explanation, chance in [0.7, 0.1, 0.1, 0.1] {
    expect filter.probability(x => x == explanation).is_near(chance, 0.01)
  }

  for _ in 0..5 { favor(edit filter, edit rng, 1) }
  expect filter.probability(x => x == 1) > 0.99
}

test "systematic resampling falls into step with a repeating order, as the README warns" {
  var rng = random.new(1)
  filter = resampled_cycle(Options { scheme: :systematic }, edit rng)
  for explanation, chance in [0.75, 0.0, 0.0, 0.25] {
    expect filter.probability(x => x == explanation) == chance
  }
}

type Explanation = Int where 0 <= it < 4
type Period = Int where 2 <= it <= 12
type Penalty = Int where 0 <= it <= 5
type Order = repeating | sorted | shuffled

test "by default, resampling keeps each explanation's probability, in any order" (
  pattern: [Explanation; 12],
  period: Period,
  penalties: [Penalty; 4],
  is_refresh: Bool,
  seed: u16,
) {
  size = each(400, 10_000)
  var rng = random.new(seed), guesses = List<Explanation>.filled_by(size, i => pattern[i % period])
  match each(Order.all) {
    :repeating => {}
    :sorted => guesses.sort()
    :shuffled => rng.shuffle(edit guesses)
  }

  var filter = Filter.new(guesses)
  _ = filter.step(edit rng, (x, _) => x, x => -F64(penalties[x]))
  chances = List.filled_by(4, explanation => filter.probability(x => x == explanation))
  if is_refresh {
    _ = filter.refresh(edit rng, 0, (x, _) => Candidate { state: x }, (_, _) => 0.0)
  } else {
    _ = filter.predict(edit rng, (x, _) => x)
  }

  // That's six standard errors of independent draws, or more.
  noise = 3.0 / F64(size).sqrt()
  for explanation, chance in chances {
    expect filter.probability(x => x == explanation).is_near(chance, noise)
  }
}
