// What the benchmarks share, to check their own answers.

import racksensors { Series }

pub data WrongAnswer { case: Text, problem: Text }

pub fn is_within_tolerance(sensors: [Series], rebuilt: [List<i32>]) -> Bool {
  sensors.size.all_below(sensor => {
    Series { tolerance, readings, missing: _ } = sensors[sensor]
    readings.size.all_below(at => (Int(rebuilt[sensor][at]) - readings[at]).abs() <= tolerance)
  })
}
