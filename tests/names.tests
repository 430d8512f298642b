// Sensors that name their leaders.

import racksensors { InvalidLeader, NoSuchSample, Uneven }

import ./row { Row }

test "the first sensor that names itself, or nobody in the window, has the window refused" {
  var sensors = Row().sensors
  (sensors[4].leader, sensors[6].leader) = (16, 6)
  expect racksensors.encode(sensors) fails InvalidLeader { sensor: 4, leader: 16 }
  sensors[4].leader = none
  expect racksensors.encode(sensors) fails InvalidLeader { sensor: 6, leader: 6 }

  // The other refusals come first.
  sensors[14].missing = [240]
  expect racksensors.encode(sensors) fails NoSuchSample { sensor: 14, sample: 240 }
  sensors[14].missing = []
  sensors[15].readings.truncate(239)
  expect racksensors.encode(sensors) fails Uneven { sensor: 15, readings: 239, expected: 240 }
}
