// The encoder has to write the very bytes that the plain one does.

import racksensors { Series }

import /demo/hall { Hall, Layout }
import /src/series
import /src/window

import ./plain/search
import ./samples

fn expect_plain_bytes(sensors: [Series]) {
  size = sensors.first()?.readings.size else 0
  expect racksensors.encode(sensors)
    == window.write(size, search.choose(sensors).map(each => each[..]), series.table_of(sensors))
}

test "a few long series get the plain encoder's bytes" (seed: u32) {
  set_time_limit(120s)
  expect_plain_bytes(samples.any_window(seed, 24, 400))
}

test "many short series get the plain encoder's bytes" (seed: u32) {
  set_time_limit(120s)
  expect_plain_bytes(samples.any_window(seed, 200, 48))
}

test "series with gaps get the plain encoder's bytes" (seed: u32) {
  set_time_limit(120s)
  expect_plain_bytes(samples.with_gaps(samples.any_window(seed, 24, 400), seed))
}

test "series that name leaders get the plain encoder's bytes" (seed: u32, has_gaps: Bool) {
  set_time_limit(120s)
  sensors = samples.with_names(samples.any_window(seed, 24, 400), seed)
  expect_plain_bytes(if has_gaps { samples.with_gaps(sensors, seed) } else { sensors })
}

test "a hall whose racks wander and fail gets the plain encoder's bytes" {
  set_time_limit(120s)
  var room = Hall(Layout { zones: 7, racks: 100, wander: 10.0, tolerance: each(u32(0), 25) })
  room.break_fan(3, 200)
  expect_plain_bytes(room.next_window(500))
}

test "so do series that are too long to be measured in lanes" {
  set_time_limit(120s)
  var room = Hall(Layout { zones: 1, racks: 2, wander: 10.0 })
  expect_plain_bytes(room.next_window(70_000))
}
