// The package's rules, in terms of its public calls. Nothing has to call these functions. Each one
// makes the calls that a user would, and its claims are proved for every window.

part src/proofs/rules

import ./racksensors { Series, Window, decode, encode }
import ./src/encoding { describes }
import ./src/format { Contents }
import ./src/record
import ./src/window

// `decode` accepts what `encode` writes, if it's allowed that many readings.
pub fn round_trip(sensors: [Series], max_readings: Size) -> Window {
  claim succeeds == every each in sensors {
    each.readings.size == sensors[0].readings.size
      and sensors.size * each.readings.size <= max_readings
  }

  claim if succeeds { is_made_from(result, sensors) }

  bytes = encode(sensors)
  prove every all: Contents {
    if describes(all, sensors) { window.are_linked_well(all.records) }
  }

  decode(bytes, max_readings)
}

// Every reading comes back within its sensor's tolerance, and a leader's come back exactly.
pub fn readings(sensors: [Series], max_readings: Size, sensor: Size) -> List<i32> {
  require sensor < sensors.size
  claim if succeeds {
    are_within(result, sensors[sensor].readings, sensors[sensor].tolerance)
  }

  stored = round_trip(sensors, max_readings)
  proof rebuilt_is_near(stored, sensors, sensor)
  stored.readings(sensor)
}

pub fn all_readings(sensors: [Series], max_readings: Size) -> List<List<i32>> {
  claim if succeeds {
    result.size == sensors.size
      and every sensor, own in sensors { are_within(result[sensor], own.readings, own.tolerance) }
  }

  stored = round_trip(sensors, max_readings)
  prove every sensor, own in sensors {
    are_within(stored.rebuilt(sensor), own.readings, own.tolerance)
  } by {
    rebuilt_is_near(stored, sensors, sensor)
  }

  stored.all_readings()
}

pub spec fn are_within(rebuilt: [i32], readings: [i32], tolerance: Int) -> Bool {
  rebuilt.size == readings.size
    and every at in 0..readings.size { (Int(rebuilt[at]) - readings[at]).abs() <= tolerance }
}
