// What the total surprise adds up, and where it stops being useful.

import particles { Filter, impossible }
import random
import ./helpers { numbered, weigh }

test "the total surprise is that of all the readings together" {
  var filter = numbered(2)
  _ = weigh(edit filter, [0.1, 0.3])
  _ = weigh(edit filter, [0.8, 0.4])
  expect filter.total_surprise.is_near(10.0.ln(), 1e-12)
}

test "a likelihood above 1 lowers the total surprise" {
  var filter = numbered(2)
  _ = weigh(edit filter, [0.1, 0.3])
  expect weigh(edit filter, [40.0, 20.0]).surprise.is_near(0.04.ln(), 1e-12)
  expect filter.total_surprise.is_near(0.2.ln(), 1e-12)
}

test "a refused reading adds nothing to the total, so a model that explains none totals 0" {
  (speed, total) = each((1.0, 70.2), (3.0, 0.0))
  var filter = Filter.new(List.filled(10_000, 0.0)), rng = random.new(1)
  for reading in 1..=100 {
    _ = filter.step(
      edit rng,
      (x, edit noise) => x + speed + 0.1 * noise.normal(),
      x => if (F64(reading) - x).abs() <= 1.0 { 0.5.ln() } else { impossible },
    ) catch :ruled_out {
      filter.predict(edit rng, (x, edit noise) => x + speed + 0.1 * noise.normal())
    }
  }

  expect filter.total_surprise.is_near(total, 0.001 * total)
}

// Returns the total surprise after readings that each give two guesses these scores.
fn total_after(readings: [[F64; 2]]) -> F64 {
  var filter = numbered(2), rng = random.new(1)
  for scores in readings {
    _ = filter.step(edit rng, (state, _) => state, state => scores[state])
  }

  filter.total_surprise
}

test "a huge surprise can swamp the total, or leave it infinite or NaN" {
  (low, high, lowest) = ([-1.7e308; 2], [1.7e308; 2], F64.min_value())
  expect total_after([[-1e75; 2], [-4500.0; 2]]) == 1e75
  expect total_after([low, low, high, high]) == F64.infinity()
  expect total_after([high, high, [0.0, lowest], [impossible, lowest]]).is_nan()
}
