// Compares the filter with problems whose answers can be worked out exactly.

import math
import particles { Candidate, Filter, History, Options, Scheme, impossible, normal_score }
import random { Rng }

test "it follows a Kalman filter on a noisy random walk" {
  options = Options { scheme: each(Scheme.all), threshold: each(0.5, 1.0) }
  var rng = random.new(1)
  var filter = Filter.new(List.filled_by(5000, _ => 2.0 * rng.normal()), options)
  var mean = 0.0, variance = 4.0, resamplings = 0
  for reading in [0.8, 1.9, 1.1, 2.7, 3.5, 2.2, 4.1, 4.4, 3.0, 5.2] {
    report = filter.step(
      edit rng,
      (x, edit noise) => x + noise.normal(),
      x => normal_score(reading - x, 1.0),
    )

    resamplings += Int(report.resampled)
    predicted = variance + 1.0
    spread = predicted + 1.0
    surprise = 0.5 * ((math.tau * spread).ln() + (reading - mean).powi(2) / spread)
    mean += predicted / spread * (reading - mean)
    variance = predicted / spread

    // Each tolerance is about four standard errors.
    expect report.surprise.is_near(surprise, 0.1)
    expect filter.mean(x => x).is_near(mean, 0.07)
    expect filter.variance(x => x).is_near(variance, 0.08)
    expect filter.quantile(0.8413, x => x).is_near(mean + variance.sqrt(), 0.1)
  }

  expect resamplings >= 3
}

// A hidden Markov model. It never rains on a dry day, so a wet reading rules those guesses out.
table Weather | chance_of_wet: F64 {
  dry         | 0.0
  cloudy      | 0.3
  stormy      | 0.9
}

const changes: [[F64; 3]; 3] = [[0.7, 0.3, 0.0], [0.3, 0.4, 0.3], [0.1, 0.3, 0.6]]
const was_wet = [false, true, true, false, true]

fn next_day(today: Weather, edit rng: Rng) -> Weather {
  Weather.all[rng.weighted(changes[Int(today)]) else panic("no chances")]
}

fn likelihood(weather: Weather, is_wet: Bool) -> F64 {
  if is_wet { weather.chance_of_wet } else { 1.0 - weather.chance_of_wet }
}

// Lists every history, with its probability of happening and of giving the readings.
fn every_history() -> List<(List<Weather>, F64)> {
  var histories: List<(List<Weather>, F64)> = [([:cloudy], 1.0)]
  for is_wet in was_wet {
    histories = histories.flat_map(((days, chance)) => Weather.all.map(next => {
      change = changes[Int(days[days.size - 1])][Int(next)]
      (days + [next], chance * change * likelihood(next, is_wet))
    }))
  }

  histories
}

test "its paths and total surprise match a sum over every history of the weather" {
  options = Options { scheme: each(Scheme.all), threshold: each(0.0, 0.5, 1.0) }
  var filter = Filter.new(List.filled(10_000, Weather.cloudy), options), rng = random.new(2)
  for is_wet in was_wet {
    _ = filter.step(edit rng, next_day, today => likelihood(today, is_wet).ln())
  }

  histories = every_history()
  evidence = math.sum_of(histories, ((_, chance)) => chance)
  expect filter.total_surprise.is_near(-evidence.ln(), 0.08)

  // For each day, the chance in hindsight that it was stormy.
  var stormy = [0.0; 6]
  for guess, weight in filter.weights() {
    for day, weather in filter.path(guess) {
      if weather == :stormy { stormy[day] += weight }
    }
  }

  for day, estimate in stormy {
    exact =
      math.sum_of(histories, ((days, chance)) => if days[day] == :stormy { chance } else { 0.0 })
    expect estimate.is_near(exact / evidence, 0.04)
  }
}

// Whatever the state is, this proposes "dry" four times as often as "wet".
fn mostly_dry(day: Text, edit rng: Rng) -> Candidate<Text> {
  state = if rng.chance(0.8) { "dry" } else { "wet" }
  correction = if state == day { 0.0 } else if day == "dry" { 4.0.ln() } else { -(4.0.ln()) }
  Candidate { state, correction }
}

fn mostly_wet(day: Text, _earlier: read Text?) -> F64 {
  if day == "wet" { 3.0.ln() } else { 0.0 }
}

test "a correction makes up for a lopsided proposal" {
  var filter = Filter<Text>.new(List.filled(100_000, "dry")), rng = random.new(1)
  _ = filter.refresh(edit rng, 1, mostly_dry, mostly_wet)
  expect filter.probability(day => day == "wet").is_near(0.2, 0.01)
  _ = filter.refresh(edit rng, 30, mostly_dry, mostly_wet)
  expect filter.probability(day => day == "wet").is_near(0.75, 0.01)
}

// Goes around the three kinds of weather, forward nine times as often as back.
fn mostly_forward(today: Weather, edit rng: Rng) -> Candidate<Weather> {
  (turn, correction) = if rng.chance(0.9) { (1, -(9.0.ln())) } else { (2, 9.0.ln()) }
  Candidate { state: Weather.all[(Int(today) + turn) % 3], correction }
}

fn chance_of_wet_day(yesterday: Weather, today: Weather) -> F64 {
  changes[Int(yesterday)][Int(today)] * today.chance_of_wet
}

test "a refresh doesn't bend the belief about two days' weather, with or without resampling" {
  options = Options { threshold: each(0.0, 1.0) }
  var filter = Filter.new(List.filled_by(30_000, i => Weather.all[i % 3]), options)
  var rng = random.new(1)
  _ = filter.step(edit rng, next_day, today => today.chance_of_wet.ln())

  pairs = Weather.all.flat_map(yesterday => Weather.all.map(today => (yesterday, today)))
  evidence = math.sum_of(pairs, ((yesterday, today)) => chance_of_wet_day(yesterday, today))
  for rounds in [1, 10] {
    report = filter.refresh(edit rng, rounds, mostly_forward, (today, earlier) => {
      if earlier is some(yesterday) { chance_of_wet_day(yesterday, today).ln() } else { impossible }
    })

    // A refresh that moved nothing would pass the rest of this test.
    expect report.taken > report.tried / 20

    var belief = [[0.0; 3]; 3]
    for guess, weight in filter.weights() {
      days = filter.path(guess)
      belief[Int(days[0])][Int(days[1])] += weight
    }

    for (yesterday, today) in pairs {
      exact = chance_of_wet_day(yesterday, today) / evidence
      expect belief[Int(yesterday)][Int(today)].is_near(exact, 0.08 * exact)
    }
  }
}

test "refreshing keeps the estimate of a constant right, and its guesses apart" {
  var rng = random.new(1)
  var filter = Filter.new(List.filled_by(1000, _ => 2.0 * rng.normal())), sum = 0.0
  for count in 1..=1000 {
    reading = if count % 2 == 1 { 1.7 } else { -0.3 }
    sum += reading
    _ = filter.step(edit rng, (x, _) => x, x => normal_score(reading - x, 1.0))
    if not filter.needs_resampling() { continue }
    spread = filter.variance(x => x).sqrt()
    _ = filter.refresh(
      edit rng,
      10,
      (x, edit noise) => Candidate { state: x + spread * noise.normal() },
      (x, _) => -x * x / 8.0 - F64(count) * x * x / 2.0 + sum * x,
    )
  }

  expect filter.mean(x => x).is_near(0.6998, 0.005)
  expect filter.variance(x => x).sqrt().is_near(0.0316, 0.15 * 0.0316)
  expect Set.of(List.filled_by(1000, guess => filter.state(guess).bits())).size > 900
}

test "a refresh recovers the spread after a sharp reading" {
  var filter = Filter.new(List.filled(1000, 0.0)), rng = random.new(1)
  _ = filter.step(
    edit rng,
    (x, edit noise) => x + noise.normal(),
    x => normal_score(0.5 - x, 0.001),
  )
  _ = filter.refresh(
    edit rng,
    100,
    (x, edit noise) => Candidate { state: x + 0.002 * noise.normal() },
    (x, earlier) => {
      start = earlier else panic("there has been a step")
      normal_score(x - start, 1.0) + normal_score(0.5 - x, 0.001)
    },
  )

  expect filter.mean(x => x).is_near(0.5, 0.0002)
  expect filter.variance(x => x).sqrt().is_near(0.001, 0.15 * 0.001)
}

fn wander(x: F64, edit rng: Rng) -> F64 { x + rng.normal() }

// This follows the README's advice. No filter could do better than the sensor's own noise. A
// rare jump lands far from every guess, and it takes more than 30 rounds to reach that.
test "with some larger moves mixed in, refreshes keep up with a sharp sensor" {
  set_time_limit(120s)
  (rounds, longest_jump) = each((Size(30), 2.5), (Size(100), F64.infinity()))
  var filter = Filter.new(List.filled(1000, 0.0)), rng = random.new(1), world = random.new(2)
  var truth = 0.0, errors = List<F64>()
  for _ in 0..200 {
    jump = world.normal()
    truth += jump
    reading = truth + 0.001 * world.normal()
    _ = filter.step(edit rng, wander, x => normal_score(reading - x, 0.001))
    _ = filter.refresh(
      edit rng,
      rounds,
      (x, edit noise) => {
        size = if noise.chance(0.5) { 0.1 } else { 0.001 }
        Candidate { state: x + size * noise.normal() }
      },
      (x, earlier) => {
        previous = earlier else panic("there has been a step")
        normal_score(x - previous, 1.0) + normal_score(reading - x, 0.001)
      },
    )

    if jump.abs() < longest_jump { errors.push(filter.mean(x => x) - truth) }
  }

  expect (math.dot(errors, errors) / F64(errors.size)).sqrt() < 0.0013
}

// Makes ten steps that each add 1 and unit noise, and then a refresh.
fn drifted_and_refreshed(history: History) -> Filter<F64> {
  var rng = random.new(1)
  var filter = Filter.new(List.filled_by(100_000, _ => rng.normal()), Options { history })
  for _ in 0..10 {
    _ = filter.predict(edit rng, (x, edit noise) => wander(x + 1.0, edit noise))
  }

  _ = filter.refresh(
    edit rng,
    10,
    (x, edit noise) => Candidate { state: wander(x, edit noise) },
    (x, earlier) => normal_score(
      if earlier is some(previous) { x - previous - 1.0 } else { x },
      1.0,
    ),
  )

  filter
}

test "a refresh with no history keeps the belief, and gives the same guesses as with some" {
  filter = drifted_and_refreshed(:last_steps(0))
  expect filter.mean(x => x).is_near(10.0, 0.1) and filter.variance(x => x).is_near(11.0, 0.3)

  other = drifted_and_refreshed(each(History.last_steps(1), History.whole))
  for guess in 0..filter.size() { expect filter.state(guess) == other.state(guess) }
}

data Moving { position: F64, speed: F64 }

// This follows the README's advice. The position is the total of the twenty moves.
test "a total in the state lets a fit keep all that's known of a constant inside it" {
  var rng = random.new(1)
  var filter =
    Filter.new(List.filled_by(100_000, _ => Moving { position: 0.0, speed: rng.normal() }))
  for reading in 1..=20 {
    _ = filter.step(
      edit rng,
      (x, edit noise) => Moving { ..x, position: wander(x.position + x.speed, edit noise) },
      x => normal_score(F64(reading) - x.position, 1.0),
    )
  }

  report = filter.refresh(
    edit rng,
    10,
    (x, edit noise) => Candidate { state: Moving { ..x, speed: wander(x.speed, edit noise) } },
    (x, _) => normal_score(x.speed, 1.0) + x.position * x.speed - 10.0 * x.speed * x.speed,
  )

  expect report.taken > report.tried / 10
  expect filter.mean(x => x.speed).is_near(0.951, 0.01)
  expect filter.variance(x => x.speed).sqrt().is_near(0.222, 0.01)
}

// Dropping the late reading would give a mean of 2.25, and treating it as current 0.18.
test "a reading that's three steps late gives the exact answer for a random walk" {
  var filter = Filter.new(List.filled(100_000, 0.0)), rng = random.new(1)
  for _ in 0..2 { _ = filter.predict(edit rng, wander) }
  _ = filter.step(edit rng, wander, x => normal_score(3.0 - x, 1.0))
  _ = filter.predict(edit rng, wander)
  _ = filter.weigh_late(age: 3, x => normal_score(-1.0 - x, 1.0))

  expect filter.mean(x => x).is_near(2.0, 0.05)
  expect filter.variance(x => x).is_near(12.0 / 7.0, 0.07)
  expect filter.total_surprise.is_near(4.811, 0.04)
}

// This test and the next follow the README's advice on what a fit includes.
test "a moving state's fit includes a late reading only if it's of the latest step" {
  (age, mean, variance) = each((0, 2.0, 2.0 / 3.0), (1, 1.5, 1.5))
  var filter = Filter.new(List.filled(30_000, 0.0)), rng = random.new(1)
  for _ in 0..2 { _ = filter.predict(edit rng, wander) }
  _ = filter.weigh_late(age, x => normal_score(3.0 - x, 1.0))
  report = filter.refresh(
    edit rng,
    10,
    (x, edit noise) => Candidate { state: wander(x, edit noise) },
    (x, earlier) => {
      previous = earlier else panic("there has been a step")
      normal_score(x - previous, 1.0) + if age == 0 { normal_score(3.0 - x, 1.0) } else { 0.0 }
    },
  )

  expect report.taken > report.tried / 2
  expect filter.mean(x => x).is_near(mean, 0.06) and filter.variance(x => x).is_near(variance, 0.1)
}

test "a refreshed constant takes its late readings at age 0, and its fit includes them" {
  var rng = random.new(1)
  var filter = Filter.new(List.filled_by(10_000, _ => rng.normal())), readings = List<F64>()
  for reading in [1.0, 2.0, 1.0] {
    _ = filter.weigh_late(age: 0, x => normal_score(reading - x, 1.0))
    readings.push(reading)
    _ = filter.predict(edit rng, (x, _) => x)
    _ = filter.refresh(
      edit rng,
      10,
      (x, edit noise) => Candidate { state: wander(x, edit noise) },
      (x, _) => normal_score(x, 1.0) + math.sum_of(readings, seen => normal_score(seen - x, 1.0)),
    )
  }

  _ = filter.weigh_late(age: 0, x => normal_score(2.0 - x, 1.0))
  expect filter.mean(x => x).is_near(1.2, 0.03) and filter.variance(x => x).is_near(0.2, 0.02)
}

data Biased { position: F64, bias: F64 }

fn nudge_bias(state: Biased, edit rng: Rng) -> Candidate<Biased> {
  Candidate { state: Biased { ..state, bias: wander(state.bias, edit rng) } }
}

test "a late reading teaches a sensor's bias that a refresh has moved" {
  var rng = random.new(1)
  var filter =
    Filter.new(List.filled_by(100_000, _ => Biased { position: 0.0, bias: rng.normal() }))
  for _ in 0..2 {
    _ = filter.predict(edit rng, (x, edit noise) => {
      Biased { ..x, position: wander(x.position, edit noise) }
    })
  }

  _ = filter.refresh(edit rng, 10, nudge_bias, (x, _) => normal_score(x.bias, 1.0))
  surprise = filter.weigh_late_with_current(age: 1, (past, current) => {
    normal_score(3.0 - past.position - current.bias, 1.0)
  })

  expect filter.mean(x => x.position).is_near(1.0, 0.05)
  expect filter.mean(x => x.bias).is_near(1.0, 0.05) and surprise.is_near(2.968, 0.04)

  // The next refresh includes the reading in its fit, as the README advises.
  report = filter.refresh(edit rng, 10, nudge_bias, (x, earlier) => {
    previous = earlier else panic("there has been a step")
    normal_score(x.bias, 1.0) + normal_score(3.0 - previous.position - x.bias, 1.0)
  })

  expect report.taken > report.tried / 2 and filter.mean(x => x.bias).is_near(1.0, 0.05)
  expect filter.variance(x => x.bias).is_near(2.0 / 3.0, 0.05)
}
