// A boat drifts east along a channel in fog, with only a chart and a depth sounder. The channel has
// three sandbanks that look alike, so for a while there are several places where it could be.

import particles { Filter, impossible, normal_score }
import random { Rng }

const channel_length = 60
const sounder_noise = 0.5
const faulty_minute = 14

// Positions and depths are in the chart's units, and speeds are per minute.
data Boat { position: F64, speed: F64 }

fn charted_depth(position: F64) -> F64 {
  var depth = 10.0
  for bank in [10.0, 26.0, 50.0] { depth -= 6.0 * (-((position - bank) / 2.5).powi(2)).exp() }
  depth
}

fn drift(boat: Boat, edit rng: Rng) -> Boat {
  Boat {
    position: boat.position + boat.speed + 0.1 * rng.normal(),
    speed: boat.speed + 0.02 * rng.normal(),
  }
}

fn score(boat: Boat, sounding: F64) -> F64 {
  error = sounding - charted_depth(boat.position)
  is_in_channel = 0.0 <= boat.position < F64(channel_length)
  if is_in_channel and error.abs() < 5.0 { normal_score(error, sounder_noise) } else { impossible }
}

// Draws the channel, with darker marks where the boat is likelier to be.
fn draw_belief(filter: Filter<Boat>) -> Text {
  List
    .filled_by(channel_length, cell => {
      chance = filter.probability(boat => boat.position.floor() == F64(cell))
      if chance > 0.15 {
        "#"
      } else if chance > 0.04 {
        "+"
      } else if chance > 0.005 {
        "."
      } else {
        " "
      }
    })
    .join("")
}

fn main() {
  var world = random.new(1), rng = random.new(2), truth = Boat { position: 3.0, speed: 1.5 }
  var filter = Filter.new(List.filled_by(5000, _ => {
    Boat { position: F64(channel_length) * rng.float(), speed: 1.3 + 0.4 * rng.float() }
  }))

  banks = List.filled_by(channel_length, cell => if charted_depth(F64(cell) + 0.5) < 8.0 {
    "^"
  } else {
    "_"
  })

  Console.print("minute |{banks.join("")}| surprise")
  for minute in 1..=20 {
    truth = drift(truth, edit world)
    sounding = if minute == faulty_minute {
      40.0
    } else {
      charted_depth(truth.position) + sounder_noise * world.normal()
    }

    label = "{minute}".pad_start(6)
    report = filter.step(edit rng, drift, boat => score(boat, sounding)) catch :ruled_out {
      // The filter is unchanged, but the boat has still moved.
      _ = filter.predict(edit rng, drift)
      Console.print("{label} |{draw_belief(filter)}| no guess fits a depth of {sounding}")
      continue
    }

    note = if report.resampled { ", resampled" } else { "" }
    Console.print("{label} |{draw_belief(filter)}| {report.surprise.to_fixed(1)}{note}")
  }

  mean = filter.mean(boat => boat.position)
  spread = filter.variance(boat => boat.position).sqrt()
  start = filter.path(filter.heaviest())[0].position
  Console.print(
    "The boat is at {mean.to_fixed(1)} ± {spread.to_fixed(1)} (really {truth.position.to_fixed(1)})."
  )
  Console.print("The best guess's path starts at {start.to_fixed(1)} (really 3.0).")
}
