// What tests do with any window's sensors. row.tests, site.tests and samples.tests make those up.

import racksensors { Breakaway, Role, Series, Watch, Window, decode, encode }

// Encodes and decodes a window, and checks every rule from the outside.
pub fn checked_round_trip(sensors: [Series]) -> Window {
  stored = decode(encode(sensors))
  expect stored.sensors() == sensors.size
  shown = stored.all_readings_with_gaps()
  expect shown == List.filled_by(sensors.size, sensor => stored.readings_with_gaps(sensor))
  if sensors.all(each => each.missing.is_empty()) {
    expect stored.all_readings() == List.filled_by(sensors.size, sensor => stored.readings(sensor))
  }

  roles = roles_in(stored)
  var total = 0, total_alone = 0
  for sensor, each in sensors {
    rebuilt = shown[sensor]
    expect rebuilt.size == each.readings.size and stored.tolerance(sensor) <= each.tolerance
    expect rebuilt.size.all_below(at => match rebuilt[at] {
      none => each.missing.has(at)
      some(reading) => not each.missing.has(at)
        and (Int(reading) - each.readings[at]).abs() <= stored.tolerance(sensor)
    })

    if each.missing.is_empty() {
      expect stored.readings(sensor).map(reading => some(reading)) == rebuilt
    }

    expect stored.corrections(sensor).all(correction => not each.missing.has(correction.start))

    size_alone = decode(encode([Series { ..each, leader: none }])).stored_size(0)
    match roles[sensor] {
      :leader => expect stored.tolerance(sensor) == 0 and roles.has(:follower(sensor))
      :follower(leader) =>
        expect roles[leader] is :leader and stored.stored_size(sensor) < size_alone
      :alone => expect stored.stored_size(sensor) == size_alone
    }

    if each.leader is some(named) and roles[sensor] is :follower(leader) { expect leader == named }

    total += stored.stored_size(sensor)
    total_alone += size_alone
  }

  expect total <= total_alone
  stored
}

pub fn roles_in(stored: Window) -> List<Role> {
  List.filled_by(stored.sensors(), sensor => stored.role(sensor))
}

// Has every other sensor name this leader.
pub fn all_naming(sensors: [Series], leader: Size) -> List<Series> {
  var named = sensors.map(each => Series { ..each, leader })
  named[leader].leader = none
  named
}

pub fn observe(edit watch: Watch, sensors: [Series]) -> List<Breakaway> {
  watch.observe(decode(encode(sensors)))
}
