import random
import ./demo/hall { Hall, Layout }
import ./tests/helpers { checked_round_trip, roles_in }
import ./tests/samples as drawn

test "any readings come back within their tolerances" (rows: List<(u32, [i32; 12])>) {
  sensors = rows.map(((tolerance, readings)) => Series { tolerance, readings: copy readings[..] })
  _ = checked_round_trip(sensors)
}

test "a window can have no sensors, no samples or one sample" {
  expect decode(encode([])).sensors() == 0
  for readings in [List<i32>(), [2150]] {
    sensors = List.filled(3, Series { tolerance: 5, readings })
    _ = checked_round_trip(sensors)
  }
}

test "a sensor with no readings counts as one against max_readings" {
  bytes = encode(List.filled(3, Series { tolerance: 25, readings: [] }))
  expect decode(bytes, max_readings: 3).sensors() == 3
  expect decode(bytes, max_readings: 2) fails :too_many_readings(2)
}

test "sensors with different numbers of readings are refused" {
  sensors = [Series { tolerance: 0, readings: [1, 2] }, Series { tolerance: 0, readings: [1] }]
  expect encode(sensors) fails Uneven { sensor: 1, readings: 1, expected: 2 }
}

fn refusal_of<E: Shown>(call: fn() fails E) -> Text {
  call() catch e { return "{e}" }
  panic("it's refused")
}

test "refusals say what was wrong" {
  three = Series { tolerance: 0, readings: [1, 2, 3] }
  expect refusal_of(() => { _ = encode([three, Series { ..three, readings: [1, 2] }]) })
    == "sensor 1 has 2 readings, but sensor 0 has 3"
  expect refusal_of(() => { _ = encode([three, Series { ..three, leader: 1 }]) })
    == "sensor 1 names 1 as its leader, which isn't another sensor in the window"
  expect refusal_of(() => {
    _ = decode(encode([Series { ..three, missing: [1] }])).readings(0)
  }) == "sensor 0 has missing readings, which only readings_with_gaps can show"

  var watch = Watch([0, 1, 2], margin: 100)
  expect refusal_of(() => { _ = watch.observe(decode(encode([three, three]))) })
    == "the window has 2 sensors, but the watch has 3"
}

test "a hall keeps every rule, even as a fan fails" {
  var room = Hall(Layout { zones: 2, racks: 8, tolerance: each(u32(0), 5, 25) })
  room.break_fan(3, 200)
  roles = roles_in(checked_round_trip(room.next_window(300)))

  // The broken rack's sensors still move together, so they may have a leader of their own.
  expect (roles[..12] + roles[16..]).count(role => role is :leader) == 2
}

// A sensor that copies one of three signals. Its reading at the glitch's position is replaced.
data Echo {
  signal: Int where 0 <= it < 3,
  gain: i8,
  offset: i32,
  noise: u8,
  tolerance: u8,
  glitch: (u8, i32)?,
}

type Echoes = List<Echo> where it.size <= 24

test "noisy and glitchy copies keep every rule" (echoes: Echoes, seed: u8, samples: u8) {
  var rng = random.new(seed), signals = List<List<Int>>(), sensors = List<Series>()
  for _ in 0..3 {
    signals.push(List.filled_by(samples / 2, _ => rng.below(5000)))
  }

  for each in echoes {
    var readings = List<i32>()
    for at, x in signals[each.signal] {
      value = x * each.gain / 8 + each.offset + rng.below(Int(each.noise) + 1)
      readings.push(
        if each.glitch is some((position, glitch)) and position == at {
          glitch
        } else {
          i32.wrap(value)
        }
      )
    }

    sensors.push(Series { tolerance: each.tolerance, readings })
  }

  _ = checked_round_trip(sensors)
}

test "each zone gets one leader, and the history is much smaller" {
  var room = Hall(Layout { zones: 4, racks: 32 })
  sensors = room.next_window(400)
  roles = roles_in(decode(encode(sensors)))
  expect roles.count(role => role is :leader) == 4 and not roles.has(:alone)
  for sensor, role in roles {
    if role is :follower(leader) { expect room.zone_of(leader / 4) == room.zone_of(sensor / 4) }
  }

  expect encode(sensors).size * 3 < sensors.sum(each => decode(encode([each])).stored_size(0))
}

test "only the rack that breaks away is corrected, and only from then on" {
  var room = Hall(Layout { zones: 1, racks: 8, noise: 1.0 })
  broken = each(0..8)
  room.break_fan(broken, 300)
  stored = decode(encode(room.next_window(400)))
  for sensor in 0..stored.sensors() {
    corrections = stored.corrections(sensor)
    expect corrections.is_empty() == (sensor / 4 != broken)
    expect corrections.all(correction => correction.start >= 300)
  }
}

test "unrelated and steady sensors stay alone" {
  var rng = random.new(1)
  var sensors = List.filled(8, Series { tolerance: 2, readings: List.filled(100, i32(2200)) })
  for _ in 0..8 {
    sensors.push(Series { tolerance: 2, readings: List.filled_by(100, _ => i32(rng.below(999))) })
  }

  expect roles_in(checked_round_trip(sensors)).all(role => role is :alone)
}

test "a sensor that swings wildly for a third of the window still follows for the rest" {
  var room = Hall(Layout { zones: 2, racks: 16 })
  var sensors = room.next_window(600)
  for at in 400..600 {
    sensors[5].readings[at] = if at / 20 % 2 == 0 { 0 } else { 6000 }
  }

  stored = checked_round_trip(sensors)
  expect stored.role(5) is :follower(leader) and leader < 32
  expect stored.corrections(5).all(correction => correction.start >= 400)
}

test "a watch can be told that every reading has to be off, however long the window" {
  var watch = Watch([0, 1], margin: 100, min_readings: Int.max_value())
  series = Series { tolerance: 0, readings: List.filled_by(60, at => i32(2100 + 100 * (at % 2))) }
  expect watch.observe(decode(encode([series, series]))) == []
}

test "windows with gaps keep every rule" (seed: u32) {
  _ = checked_round_trip(drawn.with_gaps(drawn.any_window(seed, 24, 200), seed))
}

test "so do windows with names" (seed: u32) {
  set_time_limit(120s)
  sensors = drawn.with_names(drawn.any_window(seed, 24, 200), seed)
  _ = checked_round_trip(drawn.with_gaps(sensors, seed))
}

test "a follower's own gaps need no corrections, however much of it is missing" {
  var room = Hall(Layout { zones: 1, racks: 8, noise: 1.0 })
  var sensors = room.next_window(600)
  (start, end) = each((0, 120), (200, 320), (100, 600), (30, 570))
  sensors[5].missing = List<Size>.filled_by(end - start, i => start + i)

  stored = checked_round_trip(sensors)
  expect stored.role(5) is :follower(_) and stored.corrections(5) == []
}
