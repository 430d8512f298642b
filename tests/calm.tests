// Nearly steady air can't show how two sensors move together, so it mustn't teach the watch.

import racksensors { Series, Watch }
import random

import /demo/hall { Hall, Layout }

import ./helpers { all_naming, observe }
import ./row { Row, first_racks, new_watch, show, watch_after, wave }

// Each sensor has noise of up to 8. The air swings with this gain, and rises halfway through.
fn noisy_row(width: Size, window: Int, gain: Int, rise: Int = 0) -> List<Series> {
  List.filled_by(width, sensor => {
    readings = List.filled_by(240, at => {
      n = 240 * window + at
      air = gain * wave(at) + if at >= 120 { rise } else { 0 }
      i32(2000 + 10 * sensor + n * n * (sensor + 1) % 251 % 17 - 8 + air)
    })

    Series { tolerance: 10, readings }
  })
}

// The last sensor is the cooler's.
fn cooled_row(window: Int, gain: Int, rise: Int = 0) -> List<Series> {
  all_naming(noisy_row(17, window, gain, rise), 16)
}

fn watch_after_steady_air() -> Watch {
  var watch = new_watch(17)
  for window in 0..2 { expect observe(edit watch, cooled_row(window, 0)) == [] }

  watch
}

test "steady air under a named cooler leaves every rack unchecked, and none listed" {
  var watch = watch_after_steady_air()
  expect observe(edit watch, cooled_row(2, 0, rise: 300)) == []
  expect watch.unchecked() == row.unchecked(first_racks(17), :no_companion)
}

test "lively air then teaches the watch as usual" {
  var watch = watch_after_steady_air()
  for window in 2..=11 { expect observe(edit watch, cooled_row(window, 8)) == [] }

  expect observe(edit watch, cooled_row(12, 0, rise: 300)) == [] and watch.unchecked() == []

  var sensors = cooled_row(13, 8)
  for edit reading in sensors[5].readings { reading += 400 }
  listed = observe(edit watch, sensors)
  expect listed.map(found => (found.rack, found.first_sample)) == [(5, 0)]
}

test "calm air with no names gets no rack listed when the zone warms" {
  var watch = new_watch(64)
  for window in 0..3 { expect observe(edit watch, noisy_row(64, window, 2)) == [] }
  expect observe(edit watch, noisy_row(64, 3, 2, rise: 1000)) == []
}

// How far the air moves while the watch learns, and the noise that comes with it.
data Spell {
  swing: Int where 0 <= it <= 150,
  shape: Shape,
  tolerance: u32 where it <= 15,
  noise: Int where 0 <= it <= 8,
  is_named: Bool,
  seed: u32,
}

type Shape = cycle | ramp | step | pulse

fn Spell.air(self, at: Int, samples: Size) -> Int {
  match @shape {
    :cycle => @swing * wave(at) / 20
    :ramp => @swing * at / samples
    :step => if 2 * at >= samples { @swing } else { 0 }
    :pulse => if at % 50 < 4 { @swing } else { 0 }
  }
}

// The margin of 100 is what README.md advises for the most noise and the widest tolerance here.
test "whatever air it learned from, a rise of three margins gets no rack listed" (spell: Spell) {
  set_time_limit(120s)
  var rng = random.new(spell.seed), watch = new_watch(12), gains = List<Int>()
  for _ in 0..12 { gains.push(6 + rng.below(9)) }
  samples = [100, 240][rng.below(2)]
  for window in 0..4 {
    var sensors = List<Series>()
    for gain in gains {
      var readings = List<i32>()
      for at in 0..samples {
        air = if window < 3 { spell.air(at, samples) } else { 300 * at / samples }
        readings.push(i32(2000 + gain * air / 10 + rng.below(2 * spell.noise + 1)))
      }

      sensors.push(Series { tolerance: spell.tolerance, readings })
    }

    if spell.is_named { sensors = all_naming(sensors, 11) }
    expect observe(edit watch, sensors) == []
  }
}

test "an ordinary hall is checked from its third window on" {
  set_time_limit(120s)
  (minutes, seed) = (each(100, 240, 1440), each(1, 2, 3))
  var room = Hall(Layout { zones: 4, racks: 32, seed })
  var watch = Watch(room.rack_of_each_sensor(), margin: 150)
  for _ in 0..3 { expect observe(edit watch, room.next_window(minutes)) == [] }

  expect watch.unchecked() == []
}

test "so is a hall whose noise leaves little room within half the margin" {
  set_time_limit(120s)
  var room = Hall(Layout { zones: 8, racks: 256, noise: 10.0 })
  var watch = Watch(room.rack_of_each_sensor(), margin: 100)
  for _ in 0..3 { _ = observe(edit watch, room.next_window(1440)) }

  expect watch.unchecked() == []
}

// The middle two thirds of these readings span 42.
test "a window is too calm if most of a sensor's readings span under a third of the margin" {
  margin = each(u32(126), 127)
  var watch = Watch(first_racks(16), margin), sensors = Row(gain: 3).sensors
  sensors[4].missing = copy each(List<Size>(), [13, 33])
  for _ in 0..2 { expect observe(edit watch, sensors) == [] }
  expect 16.all_below(rack => watch.companions(rack).is_empty() == (margin == 127))
}

test "a calm window neither confirms a new companion nor rules it out" {
  var watch = new_watch()
  usual = watch_after(2)
  calm = Row(gain: 2).warmed(3).without(3, first: each(240, 200))
  expect show(edit watch, Row()) == [] and show(edit watch, calm) == []
  expect 16.all_below(rack => watch.companions(rack).is_empty())
  expect show(edit watch, Row()) == []
  expect 16.all_below(rack => watch.companions(rack) == usual.companions(rack))

  // Usual companions are still checked in one.
  expect show(edit watch, calm) == [row.listing(3, 0)]
}
