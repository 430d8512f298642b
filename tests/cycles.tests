// Copies have to find a leader, whatever the length of the cycle that they share.

import racksensors { Series }
import random

import ./helpers { roles_in }

fn copies(count: Size, signal: [Int]) -> List<Series> {
  List.filled_by(count, sensor => {
    readings = signal.map(value => i32(2000 + 10 * sensor + (40 + sensor) * value))
    Series { tolerance: 25, readings }
  })
}

fn followers_in(bytes: [u8]) -> Int {
  roles_in(racksensors.decode(bytes)).count(role => role is :follower(_))
}

test "copies of a short cycle find a leader" {
  (cycle, samples) = each((8, 256), (4, 256), (3, 120))
  bytes = racksensors.encode(copies(96, List.filled_by(samples, at => at % cycle)))
  expect followers_in(bytes) >= 90 and bytes.size < 1500
}

test "so do copies of a pulse that falls between the points of a long window" {
  bytes = racksensors.encode(copies(96, List.filled_by(512, at => 4 * Int(at % 68 == 34))))
  expect followers_in(bytes) >= 90 and bytes.size < 1500
}

test "copies find a leader though any leader has a gap where the others have readings" {
  var sensors = copies(96, List.filled_by(256, at => at % 8))
  for sensor, edit series in sensors {
    series.missing = List<Size>.filled_by(8, i => 2 * sensor + i)
  }

  bytes = racksensors.encode(sensors)
  expect followers_in(bytes) >= 85
  for sensor, shown in racksensors.decode(bytes).all_readings_with_gaps() {
    for at, each in shown {
      expect (each is none) == (2 * sensor <= at <= 2 * sensor + 7)
      if each is some(reading) { expect (reading - sensors[sensor].readings[at]).abs() <= 25 }
    }
  }
}

test "so do copies of a short cycle, in a window that starts with an outage" {
  var sensors = copies(32, List.filled_by(256, at => at % 8))
  for edit series in sensors { series.missing = List<Size>.filled_by(50, at => at) }
  expect followers_in(racksensors.encode(sensors)) == 31
}

// A cycle is at one level for part of its length, and at another for the rest. It comes round often
// enough for a leader to pay.
data Cycle {
  length: Int where 2 <= it <= 200,
  high_for: Int where it > 0,
  phase: u8,
  repeats: Int where 8 <= it <= 40,
  extra_samples: u8,
} where high_for < length

test "copies of any cycle find a leader" (cycle: Cycle) {
  samples = cycle.repeats * cycle.length + cycle.extra_samples
  signal =
    List.filled_by(samples, at => 4 * Int((at + cycle.phase) % cycle.length < cycle.high_for))
  expect followers_in(racksensors.encode(copies(8, signal))) == 7
}

test "copies of every short cycle find a leader in a window of any length, even with noise" {
  set_time_limit(120s)
  var rng = random.new(1)
  noise = each(0, 12)
  for cycle in 2..=9 {
    for samples in 60..=300 {
      var sensors = copies(8, List.filled_by(samples, at => 4 * (at % cycle)))
      for edit series in sensors {
        for edit reading in series.readings { reading += i32(rng.below(noise + 1)) }
      }

      // Where a cycle is only half hidden, noise can tip some copies to each lag, and so to a
      // leader of their own.
      roles = roles_in(racksensors.decode(racksensors.encode(sensors)))
      expect not roles.has(:alone)
      expect roles.count(role => role is :leader) <= if noise == 0 { 1 } else { 2 }
    }
  }
}
