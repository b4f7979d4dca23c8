// Checks the rules in NOTES.md from outside, as a user would see them.

import math
import particles { Candidate, Filter, History, Options, Scheme, TooOld, impossible }
import random { Rng }

// A state that records its own history, as the position that each of its ancestors had.
type Trail = List<Int>

type Population = Int where 1 <= it <= 6
type Quarters = Int where 0 <= it <= 4
type Seed = u16

type Call = step(Reading) | predict | refresh(Refresh) | late(Late)

// Six likelihoods, of which a state's last number picks one. A step numbers its children in order,
// so it gives them to the first guess that it advances, to the second, and so on.
type Reading = [Quarters; 6]

// `fits` says whether the first candidate that's proposed is possible, whether the second is, and
// so on. `bad` picks one whose fit is NaN instead.
data Refresh { rounds: Rounds, fits: [Bool; 18], bad: Attempt? }

type Rounds = Int where 0 <= it <= 3
type Attempt = Int where 0 <= it < 18

data Late { age: Age, reading: Reading, takes_current: Bool }

type Age = Int where 0 <= it <= 5

test "any run keeps the rules" (
  size: Population,
  scheme: Scheme,
  threshold: Quarters,
  history: History,
  seed: Seed,
  calls: List<Call>,
) {
  options = Options { scheme, threshold: F64(threshold) / 4.0, history }
  var filter = Filter<Trail>.new(List.filled_by(size, i => [i]), options), rng = random.new(seed)
  var most_needed: Int = size, steps_made = 0
  for at, call in calls {
    match call {
      :step(reading) => check_step(edit filter, edit rng, reading, edit steps_made)
      :predict => check_step(edit filter, edit rng, none, edit steps_made)
      :refresh(plan) => check_refresh(edit filter, edit rng, plan, 100 * (at + 1))
      :late(late) => check_late(edit filter, late, steps_made)
    }

    expect filter.size() == size and filter.options == options
    check_memory(filter, edit most_needed)
  }
}

// Makes a step, by `predict` if it has no reading, and compares it with a plain model.
fn check_step(edit filter: Filter<Trail>, edit rng: Rng, reading: Reading?, edit steps_made: Int) {
  before = copy filter
  size = before.size()
  var born = 0
  report = match reading {
    none => filter.predict(edit rng, (trail, _) => next_child(trail, edit born))
    some(quarters) => filter.step(
      edit rng,
      (trail, _) => next_child(trail, edit born),
      trail => likelihood(trail, quarters).ln(),
    ) catch e {
      expect e == :ruled_out and quarters[..born].sum() == 0 and filter == before
      return
    }
  }

  steps_made += 1
  expect filter.size() == size and filter.weights().size == size

  effective_size = 1.0 / math.dot(before.weights(), before.weights())
  limit = before.options.threshold * F64(size)
  expect report.resampled == (effective_size < limit) or effective_size.is_near(limit, 1e-9)
  expect report.resampled == before.needs_resampling()

  var joint = List.filled(size, 0.0)
  for guess, origin in report.parents {
    trail = filter.state(guess)
    if origin is some(parent) {
      expect before.weights()[parent] > 0.0 and trail[..trail.size - 1] == before.state(parent)
      joint[guess] = if report.resampled { 1.0 / F64(size) } else { before.weights()[parent] }
      if reading is some(quarters) { joint[guess] *= likelihood(trail, quarters) }
    } else {
      expect before.weights()[guess] == 0.0 and trail == before.state(guess)
    }

    expect filter.path(guess) == expected_path(trail, before.options.history)
  }

  evidence = math.sum(joint)
  expect report.surprise.is_near(-evidence.ln(), 1e-9)
  expect filter.total_surprise == before.total_surprise + report.surprise
  for guess, weight in filter.weights() { expect weight.is_near(joint[guess] / evidence, 1e-9) }
}

// Makes a refresh, and compares it with a plain model. A candidate is a trail with a new last
// entry, and those are numbered from `first_label`.
fn check_refresh(edit filter: Filter<Trail>, edit rng: Rng, plan: Refresh, first_label: Int) {
  before = copy filter
  var proposed_from = List<Trail>()
  report = filter.refresh(
    edit rng,
    plan.rounds,
    (trail, _) => {
      proposed_from.push(trail)
      Candidate { state: relabeled(trail, first_label + proposed_from.size - 1) }
    },
    (trail, earlier) => {
      path = expected_path(trail, :whole)
      expect earlier == path.get(path.size - 2)
      attempt = trail[trail.size - 1] - first_label
      if attempt < 0 { return 0.0 }
      if plan.bad == attempt { F64.nan() } else if plan.fits[attempt] { 0.0 } else { impossible }
    },
  ) catch e {
    expect e == :bad_score and plan.bad == proposed_from.size - 1 and filter == before
    return
  }

  expect filter.size() == before.size() and filter.total_surprise == before.total_surprise
  expect report.resampled == before.needs_resampling() and not filter.needs_resampling()
  for guess, weight in before.weights() {
    if report.resampled {
      expect report.parents[guess] is some(parent) and before.weights()[parent] > 0.0
      expect filter.weights()[guess] == 1.0 / F64(before.size())
    } else {
      expect report.parents[guess] == if weight > 0.0 { some(guess) } else { none }
      expect filter.weights()[guess] == weight
    }
  }

  var trails =
    List<Trail>.filled_by(before.size(), guess => before.state(report.parents[guess] else guess))
  var tried = 0
  for _ in 0..plan.rounds {
    for guess, origin in report.parents {
      if origin is none { continue }
      expect proposed_from[tried] == trails[guess] and plan.bad != tried
      if plan.fits[tried] {
        trails[guess] = relabeled(trails[guess], first_label + tried)
      }

      tried += 1
    }
  }

  expect report.tried == tried and proposed_from.size == tried
  expect report.taken == plan.fits[..tried].count(fits => fits)
  for guess, trail in trails {
    expect filter.path(guess) == expected_path(trail, before.options.history)
  }
}

// Takes in a late reading, and compares it with a plain model. That finds a guess's past in its own
// trail, and counts from the start.
fn check_late(edit filter: Filter<Trail>, late: Late, steps_made: Int) {
  before = copy filter
  taken_at = steps_made - late.age
  var given = List<Trail>()
  if taken_at < 0 or (before.options.history is :last_steps(kept) and late.age > kept) {
    expect weigh_late(edit filter, late, edit given) fails TooOld {}
    expect filter == before and given.is_empty()
    return
  }

  var due = List<Trail>(), joint = List.filled(before.size(), 0.0)
  for guess, weight in before.weights() {
    if weight == 0.0 { continue }
    ancestor = copy before.state(guess)[..taken_at + 1]
    joint[guess] = weight * likelihood(ancestor, late.reading)
    due.push(ancestor)
    if late.takes_current { due.push(before.state(guess)) }
  }

  evidence = math.sum(joint)
  surprise = weigh_late(edit filter, late, edit given) catch :ruled_out {
    expect evidence == 0.0 and filter == before
    return
  }

  expect given == due and surprise.is_near(-evidence.ln(), 1e-9)
  expect filter.total_surprise == before.total_surprise + surprise
  expect filter.size() == before.size() and filter.stored_states() == before.stored_states()
  for guess, weight in filter.weights() {
    expect weight.is_near(joint[guess] / evidence, 1e-9)
    expect filter.path(guess) == before.path(guess)
  }
}

// Takes in a late reading by either call, and lists the states that its score is given.
fn weigh_late(edit filter: Filter<Trail>, late: Late, edit given: List<Trail>) -> F64 {
  if late.takes_current {
    filter.weigh_late_with_current(late.age, (past, current) => {
      given.push(past)
      given.push(current)
      likelihood(past, late.reading).ln()
    })
  } else {
    filter.weigh_late(late.age, past => {
      given.push(past)
      likelihood(past, late.reading).ln()
    })
  }
}

fn relabeled(trail: Trail, label: Int) -> Trail { trail[..trail.size - 1] + [label] }

fn check_memory(filter: Filter<Trail>, edit most_needed: Int) {
  // No trail is made twice, so this counts the states that are on a path, or that a fit needs.
  paths = List.filled_by(filter.size(), guess => {
    filter.path(guess) + expected_path(filter.state(guess), :last_steps(1))
  })

  needed = Set.of(paths.flat_map(path => path)).size
  most_needed = max(most_needed, needed)
  expect needed <= filter.stored_states() < 2 * most_needed
}

fn next_child(trail: Trail, edit born: Int) -> Trail {
  born += 1
  trail + [born - 1]
}

fn likelihood(trail: [Int], reading: Reading) -> F64 {
  F64(reading[trail[trail.size - 1] % 6]) / 4.0
}

fn expected_path(trail: Trail, history: History) -> List<Trail> {
  whole = List.filled_by(trail.size, i => copy trail[..i + 1])
  match history {
    :whole => whole
    :last_steps(steps) => copy whole.last_items(min(steps, whole.size) + 1)
  }
}

// Makes a call whose outcome depends on every state and random number that it's given.
fn make_call(edit filter: Filter<Int>, edit rng: Rng, call: Call) {
  match call {
    :step(reading) => _ = filter.step(edit rng, hop, x => likelihood([x], reading).ln())
    :predict => _ = filter.predict(edit rng, hop)
    :refresh(plan) => _ = filter.refresh(
      edit rng,
      plan.rounds,
      (x, edit noise) => Candidate { state: hop(x, edit noise) },
      (x, earlier) => if earlier is some(previous) { -F64((x + previous) % 3) } else { 0.0 },
    )
    :late(late) => _ = filter.weigh_late(late.age, x => likelihood([x], late.reading).ln())
  }
}

fn hop(x: Int, edit rng: Rng) -> Int { x + rng.below(100) }

test "how much history is kept changes no guess and no weight" (
  size: Population,
  scheme: Scheme,
  threshold: Quarters,
  seed: Seed,
  calls: List<Call>,
) {
  kept = each(0, 1, 3)
  options = Options { scheme, threshold: F64(threshold) / 4.0 }
  guesses = List.filled_by(size, i => i)
  var whole = Filter.new(guesses, options), whole_rng = random.new(seed)
  var short = Filter.new(guesses, Options { ..options, history: :last_steps(kept) })
  var short_rng = random.new(seed)
  for call in calls {
    // A reading that's too old for one filter is given to neither.
    if call is :late(late) and late.age >= short.path(short.heaviest()).size { continue }
    make_call(edit whole, edit whole_rng, call) catch :ruled_out {
      expect make_call(edit short, edit short_rng, call) fails :ruled_out
      continue
    }

    make_call(edit short, edit short_rng, call)
    expect short.weights() == whole.weights() and short.total_surprise == whole.total_surprise
    for guess in 0..size { expect short.state(guess) == whole.state(guess) }
  }
}
