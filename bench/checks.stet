// What the benchmarks share, to check their own answers.

import racksensors { Series }

pub data WrongAnswer { case: Text, problem: Text }

pub fn is_within_tolerance(sensors: [Series], rebuilt: [List<i32>]) -> Bool {
  sensors.size.all_below(sensor => {
    Series { tolerance, readings, .. } = sensors[sensor]
    readings.size.all_below(at => (Int(rebuilt[sensor][at]) - readings[at]).abs() <= tolerance)
  })
}

// Exactly the readings that were marked are missing, and the others are within their tolerances.
pub fn shows_gaps(sensors: [Series], rebuilt: [List<i32?>]) -> Bool {
  sensors.size.all_below(sensor => {
    Series { tolerance, readings, missing, .. } = sensors[sensor]
    shown = rebuilt[sensor]
    shown.count(each => each is none) == missing.size
      and missing.all(at => shown[at] is none)
      and readings.size.all_below(at => {
        reading = shown[at] else return true
        (Int(reading) - readings[at]).abs() <= tolerance
      })
  })
}
