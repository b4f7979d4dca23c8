// Runs a very wide filter and a very long one with each scheme, and prints how long they take.

import particles { Filter, Options, Scheme, normal_score }
import random

data WrongResult { problem: Text }

// Tracks a random walk whose readings are all 0, and resamples it at every step.
fn track(scheme: Scheme, size: Size, steps: Size) -> Filter<F64> {
  var filter = Filter.new(List.filled(size, 0.0), Options { scheme, threshold: 1.0 })
  var rng = random.new(1)
  start = Clock.monotonic()
  for _ in 0..steps {
    _ = filter.step(edit rng, (x, edit noise) => x + noise.normal(), x => normal_score(x, 1.0))
  }

  Console.print("{scheme}, {size} guesses, {steps} steps: {Clock.monotonic() - start}")
  filter
}

fn check(holds: Bool, problem: Str) {
  if not holds { fail WrongResult { problem } }
}

fn main() {
  for scheme in Scheme.all {
    // A Kalman filter's variance goes 1/2, 3/5, 8/13.
    wide = track(scheme, 1_000_000, 3)
    check(wide.size() == 1_000_000, "the size changed")
    check(wide.variance(x => x).is_near(8.0 / 13.0, 0.005), "the variance is off")

    long = track(scheme, 10, 200_000)
    check(long.path(0).size == 200_001, "a path is cut short")
    check(long.stored_states() < 410_000, "dead branches piled up")
  }
}
