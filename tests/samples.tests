// Makes up windows for comparing the package with its plain version.

import racksensors { Series }
import random { Rng }

// Draws a window whose sensors each mix two of a few signals, so that they match in every degree.
// It may have glitches, jumps, flat sensors, exact twins, and readings of any size or around zero.
pub fn any_window(
  seed: Int,
  max_sensors: Size,
  max_samples: Size,
  min_samples: Size = 0,
) -> List<Series> {
  var rng = random.new(seed), signals = List<List<Int>>(), sensors = List<Series>()
  samples = min_samples + rng.below(max_samples - min_samples + 1)
  for _ in 0..=rng.below(6) { signals.push(walk(edit rng, samples)) }

  unit = pick(edit rng, [1, 1, 1, 10, 300, 5000, 1 << 20])
  usual_tolerance = pick(edit rng, [0, 1, 7, 25, 25, 60])
  for _ in 0..rng.below(max_sensors + 1) {
    if rng.below(12) == 0 and not sensors.is_empty() {
      sensors.push(sensors[rng.below(sensors.size)])
      continue
    }

    tolerance = if rng.below(8) == 0 { rng.below(100) } else { usual_tolerance }
    readings = mix(edit rng, signals).map(value => i32.wrap(value * unit))
    sensors.push(Series { tolerance: u32(tolerance * unit), readings })
  }

  sensors
}

// Gives most of the sensors lost polls or outages of any length, and leaves junk in their places.
pub fn with_gaps(sensors: [Series], seed: Int) -> List<Series> {
  var rng = random.new(seed), marked = copy sensors
  for edit series in marked {
    samples = series.readings.size
    if samples == 0 { break }
    for _ in 0..pick(edit rng, [0, 0, 1, 1, 2, 5]) {
      start = pick(edit rng, [0, rng.below(samples), rng.below(samples), rng.below(samples)])
      length = pick(edit rng, [1, 1, 1, 3, 12, samples / 10, rng.below(samples), samples])
      for at in start..min(start + length, samples) {
        series.missing.push(at)
        series.readings[at] = i32.wrap(rng.below(1 << 32))
      }
    }
  }

  marked
}

// Has some or all of the sensors name leaders, among a few or many, so there may be chains and
// rings.
pub fn with_names(sensors: [Series], seed: Int) -> List<Series> {
  var rng = random.new(seed), named = copy sensors
  (one_in, leaders) = (pick(edit rng, [1, 2, 8]), pick(edit rng, [1, 3, sensors.size]))
  for sensor, edit series in named {
    leader = rng.below(min(leaders, sensors.size))
    if leader != sensor and rng.below(one_in) == 0 { series.leader = leader }
  }

  named
}

fn pick(edit rng: Rng, choices: [Int]) -> Int { choices[rng.below(choices.size)] }

fn walk(edit rng: Rng, samples: Size) -> List<Int> {
  var values = List<Int>(), value = 0
  stride = pick(edit rng, [10, 40, 200])
  for _ in 0..samples {
    value += rng.below(2 * stride + 1) - stride - value / 16
    values.push(value)
  }

  values
}

fn mix(edit rng: Rng, signals: [List<Int>]) -> List<Int> {
  (first, second) = (signals[rng.below(signals.size)], signals[rng.below(signals.size)])
  gain = pick(edit rng, [-9, 0, 5, 6, 7, 8, 8, 9, 10, 11, 12, 40])
  other_gain = pick(edit rng, [0, 0, 0, 0, 1, 3, 8])
  offset = pick(edit rng, [0, -500, 2000, 2300, 2700])
  noise = pick(edit rng, [0, 4, 12, 50])

  var values = List<Int>()
  for at, x in first {
    values.push((gain * x + other_gain * second[at]) / 8 + offset + rng.below(noise + 1))
  }

  if values.is_empty() { return values }
  at = rng.below(values.size)
  match rng.below(12) {
    0 => values[at] = pick(edit rng, [-12_700, 0, i32.min_value(), i32.max_value()])
    1 => for edit value in values[at..] { value += 500 }
    else => {}
  }

  values
}
