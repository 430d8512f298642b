// Nearly steady air can't show how two sensors move together, so it mustn't teach the watch.

import racksensors { Series, Watch }

import ./row { Row, new_watch, show, wave }

// Each sensor has noise of up to 8. The air swings with this gain, and rises halfway through.
fn noisy_row(width: Size, window: Int, gain: Int, rise: Int = 0) -> Row {
  sensors = List.filled_by(width, sensor => {
    readings = List.filled_by(240, at => {
      n = 240 * window + at
      air = gain * wave(at) + if at >= 120 { rise } else { 0 }
      i32(2000 + 10 * sensor + n * n * (sensor + 1) % 251 % 17 - 8 + air)
    })

    Series { tolerance: 10, readings }
  })

  Row { sensors }
}

// The last sensor is the cooler's.
fn named(take row: Row) -> Row {
  var sensors = take row.sensors
  cooler = sensors.size - 1
  for edit series in sensors[..cooler] { series.leader = cooler }
  Row { sensors }
}

fn watch_after_steady_air() -> Watch {
  var watch = new_watch(17)
  for window in 0..2 {
    expect show(edit watch, named(noisy_row(17, window, 0))) == []
  }

  watch
}

test "steady air under a named cooler leaves every rack unchecked, and none listed" {
  var watch = watch_after_steady_air()
  expect show(edit watch, named(noisy_row(17, 2, 0, rise: 300))) == []
  expect watch.unchecked() == row.unchecked(List.filled_by(17, rack => rack), :no_companion)
}

test "lively air then teaches the watch as usual" {
  var watch = watch_after_steady_air()
  for window in 2..=11 {
    expect show(edit watch, named(noisy_row(17, window, 8))) == []
  }

  expect show(edit watch, named(noisy_row(17, 12, 0, rise: 300))) == [] and watch.unchecked() == []

  listed = show(edit watch, named(noisy_row(17, 13, 8).warmed(5)))
  expect listed.map(found => (found.rack, found.first_sample)) == [(5, 0)]
}

test "calm air with no names gets no rack listed when the zone warms" {
  var watch = new_watch(64)
  for window in 0..3 { expect show(edit watch, noisy_row(64, window, 2)) == [] }
  expect show(edit watch, noisy_row(64, 3, 2, rise: 1000)) == []
}
