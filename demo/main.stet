// Finds the shape of a pump's operating states, from made-up readings in no particular order.

import mapper { Feature, Scores }
import math { tau }
import random

data Reading { load: F64, temperature: F64, vibration: F64 }

// Each sensor is divided by about its range, so that none drowns out the others.
fn distance(a: Reading, b: Reading) -> F64 {
  load = (a.load - b.load) / 100.0
  temperature = (a.temperature - b.temperature) / 100.0
  vibration = (a.vibration - b.vibration) / 10.0
  (load * load + temperature * temperature + vibration * vibration).sqrt()
}

fn main() {
  readings = pump_readings(3000)
  scores = Scores.one(readings.map(reading => reading.temperature))
  shape = mapper.summarize(readings, scores, distance)

  view = shape.clearest()
  Console.print("{view.graph.nodes.size} nodes, {view.graph.links.size} links")
  Console.print("{view.graph.noise.size.with_noun("reading", "readings")} left out as noise")
  for found in view.loops { Console.print("loop: {describe(found, readings)}") }
  for branch in view.branches { Console.print("branch: {describe(branch, readings)}") }
}

fn describe(feature: Feature, readings: [Reading]) -> Text {
  temperatures = feature.members.map(item => readings[item].temperature).sorted_by(each => each)
  range = "{temperatures[0].round()} to {temperatures[temperatures.size - 1].round()} °C"
  verdict = if feature.is_stable { "stable" } else { "unstable" }
  "{feature.members.size} readings at {range}, {verdict} with {feature.matches.size} matches"
}

// The pump warms up from cold, and then goes round a duty cycle. Sometimes it overheats, either
// because it's overloaded or because a bearing shakes. The last reading is a sensor's glitch.
fn pump_readings(count: Size) -> List<Reading> {
  var rng = random.new(1)
  readings = List.filled_by(count, _ => {
    t = rng.float()
    (load, temperature, vibration) = match rng.below(20) {
      0..=2 => (50.0 * t, 10.0 + 35.0 * t, 2.0)
      3..=5 => (50.0 + 50.0 * t, 75.0 + 40.0 * t, 2.0)
      6..=8 => (50.0, 75.0 + 40.0 * t, 2.0 + 6.0 * t)
      else => (50.0 + 30.0 * (t * tau).cos(), 60.0 + 15.0 * (t * tau).sin(), 2.0)
    }

    Reading {
      load: load + 0.5 * rng.normal(),
      temperature: temperature + 0.5 * rng.normal(),
      vibration: vibration + 0.05 * rng.normal(),
    }
  })

  readings + [Reading { load: 0.0, temperature: 60.0, vibration: 9.0 }]
}
