// Sensors that name their leaders.

import racksensors { Correction, InvalidLeader, NoSuchSample, Role, Series, Uneven }
import random { Rng }

import ./helpers { all_naming, checked_round_trip, roles_in }
import ./row { Row, new_watch }

fn led_by(leader: Size, sensors: Size = 16) -> List<Role> {
  var roles = List.filled(sensors, Role.follower(leader))
  roles[leader] = :leader
  roles
}

test "the first sensor that names itself, or nobody in the window, has the window refused" {
  var sensors = Row().sensors
  (sensors[4].leader, sensors[6].leader) = (16, 6)
  expect racksensors.encode(sensors) fails InvalidLeader { sensor: 4, leader: 16 }
  sensors[4].leader = none
  expect racksensors.encode(sensors) fails InvalidLeader { sensor: 6, leader: 6 }

  // The other refusals come first.
  sensors[14].missing = [240]
  expect racksensors.encode(sensors) fails NoSuchSample { sensor: 14, sample: 240 }
  sensors[14].missing = []
  sensors[15].readings.truncate(239)
  expect racksensors.encode(sensors) fails Uneven { sensor: 15, readings: 239, expected: 240 }
}

test "with no names, the row is stored as it was before there were any" {
  expect racksensors.encode(Row().sensors).size == 318
  expect roles_in(checked_round_trip(Row().sensors)) == led_by(0)
}

test "sensors follow the leader that they name" {
  window = checked_round_trip(all_naming(Row().sensors, 9))
  expect roles_in(window) == led_by(9)
  expect window.sensors().all_below(sensor => window.corrections(sensor).is_empty())
}

test "those that name nobody may follow it too" {
  var sensors = Row().sensors
  sensors[3].leader = 9
  expect roles_in(checked_round_trip(sensors)) == led_by(9)
}

test "a sensor is corrected just where it left the leader that it names" {
  window = checked_round_trip(all_naming(Row().warmed(3, 100, 129).sensors, 9))
  expect roles_in(window) == led_by(9)
  expect window.corrections(3) == [Correction { start: 100, end: 130, amount: 400 }]
  expect window.sensors().all_below(sensor => sensor == 3 or window.corrections(sensor).is_empty())
}

test "a follower with no corrections may be hot throughout, or move opposite to its leader" {
  var opposite = Row().sensors
  for edit reading in opposite[3].readings { reading = 4000 - reading }
  for sensors in [Row().warmed(3).sensors, opposite] {
    window = checked_round_trip(all_naming(sensors, 9))
    expect window.role(3) == :follower(9) and window.corrections(3) == []
  }
}

test "one that's hot for over half of the window is corrected where it was sound" {
  window = checked_round_trip(all_naming(Row().warmed(3, 100, 239).sensors, 9))
  expect window.role(3) == :follower(9)
  expect window.corrections(3) == [Correction { start: 0, end: 100, amount: -400 }]
}

test "a leader's missing readings show as corrections on a sound follower" {
  window = checked_round_trip(all_naming(Row().without(9, 50, 59).sensors, 9))
  expect window.role(3) == :follower(9)
  expect window.corrections(3)
    == List.filled_by(10, i => Correction { start: 50 + i, end: 51 + i, amount: -10 * (i + 1) })
}

test "a named leader and its follower can both have gaps" {
  sensors = all_naming(Row().without(9, 50, 59).without(3, 100, 119).sensors, 9)
  expect roles_in(checked_round_trip(sensors)) == led_by(9)
}

test "a named leader is stored exactly, whatever its tolerance" {
  sensors = List.filled_by(96, sensor => Series {
    tolerance: 25,
    readings: List.filled_by(256, at => i32(2000 + 10 * sensor + (40 + sensor) * (at % 8))),
  })

  window = checked_round_trip(all_naming(sensors, 50))
  expect roles_in(window) == led_by(50, 96) and window.readings(50) == sensors[50].readings
}

test "the watch finds a rack's companions in its named group" {
  var sensors = Row().sensors
  for sensor in 1..8 {
    (sensors[sensor].leader, sensors[8 + sensor].leader) = (0, 8)
  }

  window = checked_round_trip(sensors)
  expect roles_in(window) == led_by(0)[..8] + led_by(8)[8..]

  var watch = new_watch()
  for _ in 0..2 { expect watch.observe(window) == [] }
  expect watch.companions(1).size == 5 and watch.companions(1).all(rack => rack < 8)
  expect watch.companions(9).size == 5 and watch.companions(9).all(rack => rack >= 8)
}

// It moves like nothing in the row.
fn stranger() -> Series {
  Series { tolerance: 0, readings: List.filled_by(240, at => i32(2000 + at * at * 37 % 1009)) }
}

test "a sensor that wouldn't shrink under its named leader is alone, though another would suit it" {
  var sensors = Row().sensors + [stranger(), Series { ..stranger(), leader: 16 }]
  sensors[3].leader = 16
  roles = roles_in(checked_round_trip(sensors))
  expect roles[2..5] == [:follower(0), :alone, :follower(0)]
  expect roles[16..] == [:leader, :follower(16)]
}

// Its noise is within its tolerance, so it's far larger as a leader than it is alone.
fn noisy_step() -> Series {
  readings = List.filled_by(240, at => i32(2000 + 300 * (at / 40 % 2) + at * at * 37 % 19))
  Series { tolerance: 25, readings }
}

test "a named group that loses bytes is kept only if the rest of the window saves as many" {
  pair = all_naming([noisy_step(), noisy_step()], 0)
  expect roles_in(checked_round_trip(pair)) == [:alone, :alone]
  expect roles_in(checked_round_trip(pair + Row().sensors))[..3] == [:leader, :follower(0), :leader]
}

test "if a named group is broken up, those in it that name nobody find a leader of their own" {
  step = Series {
    tolerance: 25,
    readings: List.filled_by(240, at => i32(300 * (at / 40 % 2) + 2000)),
  }

  var sensors = [noisy_step()] + List.filled(5, step)
  sensors[1].leader = 0
  expect roles_in(checked_round_trip(sensors)) == [Role.follower(2), :alone] + led_by(2, 6)[2..]
}

test "a sensor that's named and names another leads" {
  var sensors = Row().sensors
  (sensors[5].leader, sensors[3].leader) = (3, 9)
  window = checked_round_trip(sensors)
  expect window.role(5) == :follower(3) and window.role(3) is :leader
}

test "but it follows if the one that names it wouldn't shrink" {
  var sensors = Row().sensors + [Series { ..stranger(), leader: 3 }]
  sensors[3].leader = 9
  expect roles_in(checked_round_trip(sensors)) == led_by(9) + [:alone]
}

test "every other name is followed in a long chain, or a ring" {
  var sensors = copy Row().sensors[..4]
  for sensor in 0..each(3, 4) { sensors[sensor].leader = (sensor + 1) % 4 }
  expect roles_in(checked_round_trip(sensors)) == [:follower(1), :leader, :follower(3), :leader]
}

test "a steady leader can be named, but one with no readings gives no line" {
  steady = Series { tolerance: 0, readings: List.filled(240, i32(1800)) }
  readings = List.filled_by(240, at => i32(if at % 80 >= 70 { 2400 } else { 2000 }))
  rack = Series { tolerance: 0, readings, leader: 0 }
  expect checked_round_trip([steady, rack]).corrections(1)
    == [70, 150, 230].map(start => Correction { start, end: start + 10, amount: 400 })

  silent = Series { ..steady, missing: List<Size>.filled_by(240, at => at) }
  expect roles_in(checked_round_trip([silent, rack])) == [:alone, :alone]
}

test "four stray readings in a named leader cost its followers four corrections" {
  (stray, amount) = each((i32(8500), -6410), (0, 2090))
  places = [30, 90, 150, 210]
  var sensors = all_naming(Row().sensors, 9)
  for at in places { sensors[9].readings[at] = stray }

  window = checked_round_trip(sensors)
  expect roles_in(window) == led_by(9)
  expected = places.map(start => Correction { start, end: start + 1, amount })
  expect window.sensors().all_below(sensor => sensor == 9 or window.corrections(sensor) == expected)
}

// A cooler's air may cycle, wander, switch between two levels, or be steady but for short pulses.
type Air = cycling | wandering | switching | pulsing

fn Air.levels(self, samples: Size, edit rng: Rng) -> List<Int> {
  var levels = List<Int>()
  for at in 0..samples {
    levels.push(match self {
      :cycling => 20 * (at % 40 - 20).abs()
      :wandering => (levels.last() else 0) * 7 / 8 + rng.below(301)
      :switching => 300 * (at / 2 % 2)
      :pulsing => if at % 10 == 3 { 2000 } else { 0 }
    })
  }

  levels
}

data Strays { air: Air, count: Int where 1 <= it <= 9, is_noisy: Bool, seed: u32 }

fn expect_a_correction_each(strays: Strays) {
  var rng = random.new(strays.seed), sensors = List<Series>()
  samples = [240, 240, 300, 1440][rng.below(4)]
  levels = strays.air.levels(samples, edit rng)
  (tolerance, noise) = if strays.is_noisy { (u32(25), 5) } else { (u32(0), 1) }
  for gain in [1, 1, 2, -1] {
    var readings = List<i32>()
    for level in levels { readings.push(i32(2000 + gain * level + rng.below(noise))) }
    sensors.push(Series { tolerance, readings })
  }

  // They're spread through the window, and are wild or look like ordinary readings.
  var places = List<Int>()
  for i in 0..strays.count {
    at = i * samples / strays.count + rng.below(samples / strays.count)
    near = sensors[0].readings[at] + [-2, 1, 60, 400][rng.below(4)]
    sensors[0].readings[at] = i32([8500, 0, -12_700, i32.max_value(), near, near][rng.below(6)])
    places.push(at)
  }

  // The row saves enough to pay for the leader's exact record.
  padding = Row().sensors.map(each => {
    Series { ..each, readings: List.filled_by(samples, at => each.readings[at % 240]) }
  })

  window = checked_round_trip(all_naming(sensors, 0) + padding)
  expect roles_in(window)[..4] == led_by(0, 4)
  for sensor in 1..4 {
    expect window.corrections(sensor).all(correction => places.has(correction.start))
  }
}

test "a few stray readings in a named leader only cost a correction each, wherever they fall" (
  strays: Strays,
) {
  expect_a_correction_each(strays)
}

test "nor do they tilt a line off the readings that it wasn't fitted to" {
  expect_a_correction_each(Strays { air: :wandering, count: 7, is_noisy: true, seed: 10 })
}

test "nor does a flat line win because they're far larger than the air's own changes" {
  readings = List.filled_by(240, at => i32(if at % 10 == 3 { 4000 } else { 2000 }))
  var sensors = all_naming(List.filled(2, Series { tolerance: 25, readings }), 0) + Row().sensors
  places = [8, 38, 70, 104, 107, 175, 191]
  for at in places { sensors[0].readings[at] = i32.max_value() }
  expect checked_round_trip(sensors).corrections(1).map(correction => correction.start) == places
}

test "with no names, a leader is found though every sensor has a stray reading in each quarter" {
  var sensors = Row().sensors
  for sensor, edit series in sensors {
    for at in 30 + sensor..240 by 60 { series.readings[at] = 8500 }
  }

  window = checked_round_trip(sensors)
  expect roles_in(window).count(role => role is :follower(_)) == 15
  expect window.sensors().all_below(sensor => window.corrections(sensor).size <= 8)
}
