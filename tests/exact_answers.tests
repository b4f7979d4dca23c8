// Compares the filter with two problems whose answers can be worked out exactly.

import math
import particles { Filter, Options, Scheme, normal_score }
import random

test "it follows a Kalman filter on a noisy random walk" {
  options = Options { scheme: each(Scheme.all), threshold: each(0.5, 1.0) }
  var rng = random.new(1)
  var filter = Filter.new(List.filled_by(5000, _ => 2.0 * rng.normal()), options)
  var mean = 0.0, variance = 4.0, resamplings = 0
  for reading in [0.8, 1.9, 1.1, 2.7, 3.5, 2.2, 4.1, 4.4, 3.0, 5.2] {
    report = filter.step(
      edit rng,
      (x, edit noise) => x + noise.normal(),
      x => normal_score(reading - x, 1.0),
    )

    resamplings += Int(report.resampled)
    predicted = variance + 1.0
    spread = predicted + 1.0
    surprise = 0.5 * ((math.tau * spread).ln() + (reading - mean).powi(2) / spread)
    mean += predicted / spread * (reading - mean)
    variance = predicted / spread

    // Each tolerance is about four standard errors.
    expect report.surprise.is_near(surprise, 0.1)
    expect filter.mean(x => x).is_near(mean, 0.07)
    expect filter.variance(x => x).is_near(variance, 0.08)
    expect filter.quantile(0.8413, x => x).is_near(mean + variance.sqrt(), 0.1)
  }

  expect resamplings >= 3
}

// A hidden Markov model. It never rains on a dry day, so a wet reading rules those guesses out.
table Weather | chance_of_wet: F64 {
  dry         | 0.0
  cloudy      | 0.3
  stormy      | 0.9
}

const changes: [[F64; 3]; 3] = [[0.7, 0.3, 0.0], [0.3, 0.4, 0.3], [0.1, 0.3, 0.6]]
const was_wet = [false, true, true, false, true]

fn likelihood(weather: Weather, is_wet: Bool) -> F64 {
  if is_wet { weather.chance_of_wet } else { 1.0 - weather.chance_of_wet }
}

// Lists every history, with its probability of happening and of giving the readings.
fn every_history() -> List<(List<Weather>, F64)> {
  var histories: List<(List<Weather>, F64)> = [([:cloudy], 1.0)]
  for is_wet in was_wet {
    histories = histories.flat_map(((days, chance)) => Weather.all.map(next => {
      change = changes[Int(days[days.size - 1])][Int(next)]
      (days + [next], chance * change * likelihood(next, is_wet))
    }))
  }

  histories
}

test "its paths and total surprise match a sum over every history of the weather" {
  options = Options { scheme: each(Scheme.all), threshold: each(0.0, 0.5, 1.0) }
  var filter = Filter.new(List.filled(10_000, Weather.cloudy), options), rng = random.new(2)
  for is_wet in was_wet {
    _ = filter.step(
      edit rng,
      (today, edit dice) => Weather.all[
        dice.weighted(changes[Int(today)]) else panic("no chances")
      ],
      today => likelihood(today, is_wet).ln(),
    )
  }

  histories = every_history()
  evidence = math.sum_of(histories, ((_, chance)) => chance)
  expect filter.total_surprise.is_near(-evidence.ln(), 0.08)

  // For each day, the chance in hindsight that it was stormy.
  var stormy = [0.0; 6]
  for guess, weight in filter.weights() {
    for day, weather in filter.path(guess) {
      if weather == :stormy { stormy[day] += weight }
    }
  }

  for day, estimate in stormy {
    exact =
      math.sum_of(histories, ((days, chance)) => if days[day] == :stormy { chance } else { 0.0 })
    expect estimate.is_near(exact / evidence, 0.04)
  }
}
