import ./demo/hall { Hall, Layout }
import ./tests/helpers { roles_in }

// The proofs say nothing about a call that panics, and some say nothing unless there's a follower.
test "the rules' calls return for a hall that has every role, and corrections" {
  var room = Hall(Layout { zones: 1, racks: 4, wander: 10.0 })
  room.break_fan(3, 200)
  var sensors = room.next_window(300)
  sensors.push(Series { tolerance: 5, readings: List.filled(300, i32(2200)) })
  limit = sensors.size * 300

  stored = round_trip(sensors, limit)
  roles = roles_in(stored)
  expect roles.has(:leader) and roles.has(:alone) and roles[12] is :follower(_)
  expect not corrected(sensors, limit, 12).corrections(12).is_empty()
  expect window_pays(sensors)

  rebuilt = all_readings(sensors, limit)
  for sensor in 0..sensors.size {
    expect readings(sensors, limit, sensor) == rebuilt[sensor]
    expect leader_is_exact(sensors, limit, sensor) and follows_a_leader(stored, sensor)
    expect following_pays(sensors, limit, sensor)
  }

  bytes = encode(sensors)
  expect change_is_refused(bytes, limit, 9, ~bytes[9])

  var watch = Watch(List.filled(sensors.size, 0), margin: 100)
  read_everything(bytes, limit, 12, edit watch)
  manage_watch([0, 1], 100, 10, 0, edit watch)
  expect round_trip(sensors, limit - 1) fails _

  sensors[2].leader = 7
  expect role(sensors, limit, 2) == :follower(7)
}

test "so do the calls about gaps, when a leader and a follower both have some" {
  var room = Hall(Layout { zones: 1, racks: 4, wander: 10.0 })
  var sensors = room.next_window(300)
  for sensor, edit each in sensors { each.missing = [9 * sensor, 200] }
  limit = sensors.size * 300

  shown = all_readings_with_gaps(sensors, limit)
  for sensor, each in sensors {
    expect readings_with_gaps(sensors, limit, sensor) == shown[sensor]
    expect missing(sensors, limit, sensor) == each.missing
    expect leader_is_exact(sensors, limit, sensor) and following_pays(sensors, limit, sensor)
  }

  expect corrected(sensors, limit, 12).role(12) is :follower(_)
  expect window_pays(sensors) and placeholders_are_ignored(sensors, sensors)
  expect all_readings(sensors, limit) fails _
}
