// Runs a very wide filter and a very long one with each scheme, refreshes them, gives them late
// readings, and prints how long they take.

import particles { Candidate, Filter, Options, Scheme, normal_score }
import random

data WrongResult { problem: Text }

// Tracks a random walk whose readings are all 0, and resamples it at every step.
fn track(options: Options, size: Size, steps: Size) -> Filter<F64> {
  var filter = Filter.new(List.filled(size, 0.0), Options { ..options, threshold: 1.0 })
  var rng = random.new(1)
  start = Clock.monotonic()
  for _ in 0..steps {
    _ = filter.step(edit rng, (x, edit noise) => x + noise.normal(), x => normal_score(x, 1.0))
  }

  Console.print("{options.scheme}, {size} guesses, {steps} steps: {Clock.monotonic() - start}")
  filter
}

fn refresh(edit filter: Filter<F64>, times: Size, rounds: Size) {
  var rng = random.new(2)
  start = Clock.monotonic()
  for _ in 0..times {
    _ = filter.refresh(
      edit rng,
      rounds,
      (x, edit noise) => Candidate { state: x + noise.normal() },
      (x, earlier) => {
        previous = earlier else panic("there has been a step")
        normal_score(x - previous, 1.0) + normal_score(x, 1.0)
      },
    )
  }

  Console.print("  {times} refreshes of {rounds} rounds: {Clock.monotonic() - start}")
}

fn weigh_late(edit filter: Filter<F64>, times: Size, age: Size) {
  start = Clock.monotonic()
  for _ in 0..times { _ = filter.weigh_late(age, x => normal_score(x, 1.0)) }
  Console.print("  {times} readings of age {age}: {Clock.monotonic() - start}")
}

// Each of these readings says that the walk has gone nowhere since that age.
fn weigh_distance(edit filter: Filter<F64>, times: Size, age: Size) {
  start = Clock.monotonic()
  for _ in 0..times {
    _ = filter.weigh_late_with_current(age, (past, current) => normal_score(current - past, 1.0))
  }

  Console.print("  {times} readings of two states, of age {age}: {Clock.monotonic() - start}")
}

fn check(holds: Bool, problem: Str) {
  if not holds { fail WrongResult { problem } }
}

fn main() {
  for scheme in Scheme.all {
    // A Kalman filter's variance goes 1/2, 3/5, 8/13.
    var wide = track(Options { scheme }, 1_000_000, 3)
    check(wide.size() == 1_000_000, "the size changed")
    check(wide.variance(x => x).is_near(8.0 / 13.0, 0.005), "the variance is off")
    refresh(edit wide, 2, 5)
    check(wide.variance(x => x).is_near(8.0 / 13.0, 0.005), "refreshing bent the variance")
    weigh_late(edit wide, times: 1, age: 1)
    check(wide.variance(x => x).is_near(11.0 / 19.0, 0.005), "a late reading's variance is off")
    weigh_distance(edit wide, times: 1, age: 1)
    check(wide.variance(x => x).is_near(7.0 / 15.0, 0.005), "a distance's variance is off")

    var long = track(Options { scheme }, 10, 200_000)
    check(long.path(0).size == 200_001, "a path is cut short")
    check(long.stored_states() < 410_000, "dead branches piled up")
    refresh(edit long, 200_000, 2)
    check(long.path(0).size == 200_001, "refreshing changed a path's length")
    check(long.stored_states() < 410_000, "replaced states piled up")

    // If a recent reading cost as much as a whole path, these would visit 400 billion states.
    weigh_late(edit long, times: 200_000, age: 5)
    weigh_late(edit long, times: 1, age: 200_000)
    weigh_distance(edit long, times: 200_000, age: 5)
  }

  var forgetful = track(Options { history: :last_steps(0) }, 1_000_000, 3)
  refresh(edit forgetful, 2, 5)
  check(forgetful.variance(x => x).is_near(8.0 / 13.0, 0.005), "no history bent the variance")
  check(forgetful.stored_states() < 4_000_000, "earlier states piled up")
}
