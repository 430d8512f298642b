import ./demo/hall { Hall, Layout }

fn expect_within_tolerance(sensors: [Series], stored: Window) {
  expect stored.sensors() == sensors.size
  for sensor, each in sensors {
    rebuilt = stored.readings(sensor)
    expect rebuilt.size == each.readings.size
    expect stored.tolerance(sensor) <= each.tolerance
    for at, reading in each.readings {
      expect (Int(rebuilt[at]) - reading).abs() <= stored.tolerance(sensor)
    }
  }
}

test "any readings come back within their tolerances" (rows: List<(u32, [i32; 12])>) {
  sensors = rows.map(((tolerance, readings)) => Series { tolerance, readings: copy readings[..] })
  expect_within_tolerance(sensors, decode(encode(sensors)))
}

test "a window can have no sensors, no samples or one sample" {
  expect decode(encode([])).sensors() == 0
  for readings in [List<i32>(), [2150]] {
    sensors = List.filled(3, Series { tolerance: 5, readings })
    expect_within_tolerance(sensors, decode(encode(sensors)))
  }
}

test "sensors with different numbers of readings are refused" {
  sensors = [Series { tolerance: 0, readings: [1, 2] }, Series { tolerance: 0, readings: [1] }]
  expect encode(sensors) fails Uneven { sensor: 1, readings: 1, expected: 2 }
}

test "a hall comes back within its tolerances, even as a fan fails" {
  var room = Hall(Layout { zones: 2, racks: 8, tolerance: each(u32(0), 5, 25) })
  room.break_fan(3, 200)
  sensors = room.next_window(300)
  expect_within_tolerance(sensors, decode(encode(sensors)))
}
